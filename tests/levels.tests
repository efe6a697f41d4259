// Checks which levels are refused, and for which label, on random rules and labels.

import earley { Level, Rule }
import random
import ./groupings { level }
import ./notation { forest_of, rules_of }

fn letters(edit rng: random.Rng, choices: Str, size: Size) -> Text {
  List.filled_by(size, _ => "{Char(choices[rng.below(choices.size)])}").join("")
}

fn can_be_ranked(rule: Rule<Char>) -> Bool {
  rule.body is [:nonterminal(_), _, ..] or rule.body is [_, .., :nonterminal(_)]
}

// Returns the label that's named when the levels are refused.
fn refused_label(grammar: Str, input: Str, levels: [Level]) -> Text? {
  _ = forest_of(grammar, input).filter_by_precedence(levels) catch e {
    return "{e}".split('"').get(1).map(label => "{label}") else panic("the message names a label")
  }

  none
}

test "levels are refused for the first label that's repeated or has no rule to rank" (seed: u32) {
  var rng = random.new(seed)

  // X has no rules, O can be empty, and no rule has the label z.
  var grammar = "E -> n; E -> mm; O ->"
  for _ in 0..6 {
    (label, head) = (letters(edit rng, "pqrs", 1), letters(edit rng, "EEO", 1))
    size = rng.below(4)
    grammar.add("; {label}: {head} -> {letters(edit rng, "EEOX++", size)}")
  }

  levels = List.filled_by(rng.below(4), _ => {
    size = rng.below(3)
    level(:left, letters(edit rng, "ppqqrrssz", size))
  })

  listed = levels.flat_map(each => each.labels)
  wanted = listed.first_where(label => {
    listed.count(each => each == label) > 1
      or not rules_of(grammar).any(rule => rule.label == label and can_be_ranked(rule))
  })

  for input in ["n", "mm"] { expect refused_label(grammar, input, levels) == wanted }
}
