// Examples of which ends of a rule are operands, and of which operators compete for them.

import ./groupings { groupings, level }

test "an end of a rule is only an operand if it leads back to the rule's head" {
  grammar = "~: E -> ~P; E -> n; +: P -> E+E; P -> n"
  expect groupings(grammar, "~~n+n", [level(:left, "+"), level(:right, "~")]) == ["[~[[~n]+n]]"]
}

test "an operator is no rival for an operand that could never hold it" {
  assignments = "=: E -> V=E; +: E -> E+E; E -> n; V -> n; V -> E.n"
  expect groupings(assignments, "n+n=n", [level(:right, "="), level(:left, "+")]) == ["[n+[n=n]]"]

  sums = "+: E -> E+T; E -> n; T -> ~E; T -> n"
  expect groupings(sums, "n+n+n", [level(:right, "+")]) == ["[[n+n]+n]"]
}

test "a rule that can never be used doesn't make an operand of a symbol" {
  grammar = "=: E -> V=E; +: E -> E+E; E -> n; V -> n; V -> EXE"
  expect groupings(grammar, "n+n=n", [level(:right, "="), level(:left, "+")]) == ["[n+[n=n]]"]
}
