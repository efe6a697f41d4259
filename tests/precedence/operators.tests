// Examples of infix, prefix and postfix operators, and of what levels do to them.

import ../notation { forest_of }
import ./groupings { grouping, groupings, level, operators }

fn usual_groupings(input: Str) -> Text {
  levels = [
    level(:right, "~"),
    level(:neither, "<"),
    level(:left, "+"),
    level(:left, "*"),
    level(:right, "-"),
    level(:right, "^"),
    level(:left, "!"),
  ]

  groupings(operators, input, levels).join(" or ")
}

test usual_groupings {
  "n+n*n"   => "[n+[n*n]]"
  "n+n+n"   => "[[n+n]+n]"
  "n^n^n"   => "[n^[n^n]]"
  "(n+n)*n" => "[[([n+n])]*n]"
  "n<n<n"   => ""
  "n<n+n"   => "[n<[n+n]]"
  "-n^n"    => "[-[n^n]]"
  "n^-n"    => "[n^[-n]]"
  "n^-n*n"  => "[[n^[-n]]*n]"
  "n*~n+n"  => "[n*[~[n+n]]]"
  "-n!"     => "[-[n!]]"
}

test "an operator that isn't listed stays ambiguous" {
  expect groupings(operators, "n+n*n", [level(:left, "+")]) == ["[[n+n]*n]", "[n+[n*n]]"]
}

test "precedence applied twice keeps just the trees that both sets of levels allow" {
  input = "n+n*n+n"
  forest = forest_of("+: E -> E+E; *: E -> E*E; E -> n", input)
  expect "{forest.count()}" == "5"

  once = try forest.filter_by_precedence([level(:left, "+")])
  expect once.trees().map(tree => grouping(tree, input)).sorted()
    == ["[[[n+n]*n]+n]", "[[n+[n*n]]+n]", "[[n+n]*[n+n]]", "[n+[n*[n+n]]]"]

  twice = try once.filter_by_precedence([level(:left, "+"), level(:left, "*")])
  expect grouping(try twice.only_tree(), input) == "[[n+[n*n]]+n]"
}

test "an operator can be a nonterminal, or have several parts" {
  grammar = "-: E -> ME; *: E -> E*E; c: E -> EqE,E; M -> -; E -> n"
  levels = [level(:right, "c"), level(:right, "-"), level(:left, "*")]
  expect groupings(grammar, "n*-n", levels) == ["[n*[-n]]"]
  expect groupings(grammar, "nqn,nqn,n", levels) == ["[nqn,[nqn,n]]"]
  expect groupings(grammar, "nqnqn,n,n*n", levels) == ["[nq[nqn,n],[n*n]]"]
}

test "an operator can be spread over two rules" {
  grammar = "~: E -> ~E; E -> C); c: C -> E(E; E -> n"
  expect groupings(grammar, "~n(n)", [level(:right, "~"), level(:left, "c")]) == ["[~[[n(n])]]"]
  expect groupings(grammar, "~n(n)", [level(:left, "c"), level(:right, "~")]) == ["[[[~n](n])]"]
}

test "levels can be applied to a forest with cycles" {
  grammar = "<: E -> E<E; E -> E; E -> n"
  expect groupings(grammar, "n<n", [level(:neither, "<")]) == ["infinitely many"]
  expect groupings(grammar, "n<n<n", [level(:neither, "<")]).is_empty()
}
