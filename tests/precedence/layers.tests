// Examples of grammars whose layers have already settled some groupings.

import ./groupings { groupings, level }

test "levels don't overrule a grammar that has already chosen" {
  grammar = "+: E -> E+T; E -> T; *: T -> T*n; T -> n"
  expect groupings(grammar, "n*n+n", [level(:right, "*"), level(:right, "+")]) == ["[[n*n]+n]"]
}

test "levels don't overrule layers, even if the innermost leads back to the outermost" {
  grammar = "+: E -> E+T; E -> T; *: T -> T*F; T -> F; ~: F -> ~E; F -> n"
  levels = [level(:right, "~"), level(:left, "+*")]
  expect groupings(grammar, "n+n*n", levels) == ["[n+[n*n]]"]
  expect groupings(grammar, "n*~n+n*n", levels) == ["[n*[~[n+[n*n]]]]"]
  expect groupings(grammar, "n+n+n", [level(:right, "~+*")]) == ["[[n+n]+n]"]
}

test "layers that end in a name for identifiers still overrule the levels" {
  grammar = "+: E -> E+T; E -> T; *: T -> T*N; T -> N; N -> n; N -> <E>"
  expect groupings(grammar, "n+n*n", [level(:left, "*"), level(:left, "+")]) == ["[n+[n*n]]"]
}

test "a layer with an infix rule of its own isn't a name for the next layer" {
  grammar = "+: E -> E+T; E -> T; *: T -> T*F; T -> F; ~: F -> ~E; F -> n"
  expect groupings(grammar, "~n*n", [level(:left, "*"), level(:right, "~")]).size == 2
}

test "in a layered grammar, levels can reject a sentence's only reading" {
  grammar = "+: E -> E+T; E -> T; E -> E!; *: T -> T*F; T -> F; ~: F -> ~E; F -> n"
  expect groupings(grammar, "~n!*n", []) == ["[[~[n!]]*n]"]
  expect groupings(grammar, "~n!*n", [level(:right, "~"), level(:left, "*")]).is_empty()
  expect groupings(grammar, "~n!*n", [level(:left, "*"), level(:right, "~")]) == ["[[~[n!]]*n]"]
}
