// Checks which levels are accepted, and which label the others are refused for.

import earley { BadLevels, Level, Rule }
import random
import ../notation { forest_of, rules_of }
import ../samples { pick }
import ./groupings { groupings, level, operators }

test "a label has to exist, and be listed once" {
  sums = forest_of(operators, "n")
  expect sums.filter_by_precedence([level(:left, "+/")]) fails :unknown_label("/")
  expect sums.filter_by_precedence([level(:left, "+"), level(:left, "+")]) fails :ranked_twice("+")
  expect sums.filter_by_precedence([level(:left, "+/+")]) fails :ranked_twice("+")
  expect "{BadLevels.unknown_label("/")}" == `no rule has the label "/"`
  expect "{BadLevels.ranked_twice("+")}" == `the label "+" is ranked twice`
}

// Returns the message that the levels are refused with.
fn refusal(grammar: Str, levels: [Level], input: Str = "n") -> Text? {
  _ = forest_of(grammar, input).filter_by_precedence(levels) catch e { return "{e}" }
  none
}

test "a label on an operator's own sign is refused, whatever the sentence" {
  grammar = "E -> EOE; E -> n; +: O -> +; i: O -> ~i"
  advice = "is on no rule with an operand, so label the rule that has the operands"
  expect refusal(grammar, [level(:left, "i"), level(:left, "+")]) == `the label "i" ` + advice
  expect refusal(grammar, [level(:left, "+")]) == `the label "+" ` + advice
}

test "a label is accepted on a rule whose operands don't lead back" {
  grammar = "<: C -> S<S; C -> S; +: S -> S+S; S -> n"
  levels = [level(:neither, "<"), level(:left, "+")]
  expect groupings(grammar, "n<n+n+n", levels) == ["[n<[[n+n]+n]]"]
}

test "a label is accepted on a rule that's never reached" {
  grammar = "+: E -> E+E; E -> n; *: U -> E*E"
  expect groupings(grammar, "n+n+n", [level(:left, "+"), level(:left, "*")]) == ["[[n+n]+n]"]
}

test "labels on a left-factored tail are accepted, and leave both readings" {
  grammar = "E -> ET; E -> n; +: T -> +E; *: T -> *E"
  expect groupings(grammar, "n+n*n", [level(:left, "+"), level(:left, "*")])
    == ["[[n[+n]][*n]]", "[n[+[n[*n]]]]"]
}

test "a label on a sign that has an optional word is accepted, and leaves both readings" {
  grammar = "E -> EOE; E -> n; l: O -> Nl; N ->; N -> ~"
  expect groupings(grammar, "nlnln", [level(:left, "l")]) == ["[[nln]ln]", "[nl[nln]]"]
}

fn can_be_ranked(rule: Rule<Char>) -> Bool {
  rule.body is [:nonterminal(_), _, ..] or rule.body is [_, .., :nonterminal(_)]
}

test "levels are refused for the first label that's repeated or has no rule to rank" (seed: u32) {
  var rng = random.new(seed)

  // X has no rules, O can be empty, and no rule has the label z.
  var grammar = "E -> n; E -> mm; O ->"
  for _ in 0..6 {
    (label, head) = (pick(edit rng, "pqrs"), pick(edit rng, "EEO"))
    size = rng.below(4)
    grammar.add("; {label}: {head} -> {pick(edit rng, "EEOX++", size)}")
  }

  levels = List.filled_by(rng.below(4), _ => {
    size = rng.below(3)
    level(:left, pick(edit rng, "ppqqrrssz", size))
  })

  listed = levels.flat_map(each => each.labels)
  wanted = listed.first_where(label => {
    listed.count(each => each == label) > 1
      or not rules_of(grammar).any(rule => rule.label == label and can_be_ranked(rule))
  })

  for input in ["n", "mm"] {
    named = refusal(grammar, levels, input).map(message => {
      "{message.split('"').get(1) else panic("the message names a label")}"
    })

    expect named == wanted
  }
}
