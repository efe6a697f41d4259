// Examples of names for operands and for identifiers, which precedence sees through.

import ./groupings { groupings, level }

test "precedence is seen through rules that only rename" {
  grammar = "E -> S; E -> P; E -> n; +: S -> E+E; *: P -> E*E"
  expect groupings(grammar, "n+n*n+n", [level(:left, "+"), level(:left, "*")]) == ["[[n+[n*n]]+n]"]
}

test "a rule of one symbol takes no rank from a label that it shares" {
  grammar = "+: E -> E+E; r: E -> R; *: R -> E*E; r: E -> E^E; E -> n"
  for levels in [[level(:left, "r"), level(:left, "+")], [level(:left, "+"), level(:left, "r")]] {
    expect groupings(grammar, "n+n*n", levels) == ["[[n+n]*n]", "[n+[n*n]]"]
  }
}

test "an infix operator's operands can have names of their own" {
  grammar = "+: E -> L+R; *: E -> L*R; E -> n; L -> E; R -> E"
  levels = [level(:left, "+"), level(:left, "*")]
  expect groupings(grammar, "n+n*n", levels) == ["[n+[n*n]]"]
  expect groupings(grammar, "n+n+n", levels) == ["[[n+n]+n]"]
  expect groupings(grammar, "n+n+n", [level(:neither, "+"), level(:left, "*")]).is_empty()
}

test "a prefix or a postfix operator's operand can have a chain of names" {
  grammar = "-: E -> -O; !: E -> T!; +: E -> E+E; E -> n; O -> E; T -> V; V -> E"
  levels = [level(:left, "+"), level(:right, "-"), level(:left, "!")]
  expect groupings(grammar, "-n+n!", levels) == ["[[-n]+[n!]]"]
  expect groupings(grammar, "-n!", levels) == ["[-[n!]]"]
}

test "an operand's name can have other rules too" {
  grammar = "+: E -> L+R; *: E -> L*R; E -> n; L -> E; L -> E!; R -> E; R -> -R; R -> m"
  levels = [level(:left, "+"), level(:left, "*")]
  expect groupings(grammar, "n+n*n+m", levels) == ["[[n+[n*n]]+m]"]
}

// A call's C is an identifier or a field, and isn't an E.
const calls = "+: E -> E+E; c: E -> C(); .: C -> E.n; "

fn call_groupings(rules: Str) -> List<Text> {
  groupings(calls + rules, "n+n.n()", [level(:left, "+"), level(:left, ".c")])
}

test "rules that are never reached don't link a call's head with an expression" {
  unreached = each("", "; U -> E; U -> C")
  expect call_groupings("E -> n; C -> n" + unreached) == ["[n+[[n.n]()]]"]
}

test "a shared name for identifiers doesn't link a call's head with an expression" {
  more = each("", "; N -> <E>", "; N -> N/n")
  expect call_groupings("E -> N; C -> N; N -> n" + more) == ["[n+[[n.n]()]]"]
}

test "a name for identifiers doesn't make a layer of a rule that ends with it" {
  grammar = "E -> E.N; E -> N; E -> P; N -> n; ~: P -> ~E; *: P -> P*n"
  expect groupings(grammar, "~~n*n", [level(:left, "*"), level(:right, "~")]) == ["[[~[~n]]*n]"]
}
