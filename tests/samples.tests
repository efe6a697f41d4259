// Grammars and inputs for comparing the package with its models.

import random

// Each of these has tripped some Earley parser, or some way of building its forest.
pub const awkward_grammars: List<Text> = [
  "S -> SS; S -> a",
  "S -> SSS; S -> SS; S -> b",
  "S -> SS; S -> a; S ->",
  "S -> S; S -> a",
  "S -> AAAA; A -> a; A -> B; B ->",
  "S -> ASb; S -> a; A ->; A -> a",
  "S -> aSA; S ->; A ->; A -> b",
  "S -> aSa; S -> bSb; S -> a; S -> b; S ->",
  "S -> AT; S -> aT; A -> a; A -> BA; B ->; T -> bbb",
  "S -> A; A -> B; B -> A; B -> b; S -> a",
  "S -> ab; S -> aaL; L -> aL; S -> bX",
  "S -> a; S -> a; other: S -> a; S -> Sb",
  "S -> aa; S -> Ab; A -> A; A -> a",
]

// Returns two to seven rules over the nonterminals S, A and B and the terminals a and b.
pub fn random_grammar(seed: Int) -> Text {
  var rng = random.new(seed)
  rules = List.filled_by(2 + rng.below(6), index => {
    head = if index == 0 { "S" } else { pick(edit rng, "SSAB") }
    body = List.filled_by(rng.below(4), _ => pick(edit rng, "SABaab"))
    "{head} -> {body.join("")}"
  })

  rules.join("; ")
}

fn pick(edit rng: random.Rng, letters: Str) -> Text { "{Char(letters[rng.below(letters.size)])}" }

// Returns every string of these letters that's no longer than `longest`.
pub fn all_inputs(letters: Str, longest: Size) -> List<Text> {
  var inputs: List<Text> = [""]
  if longest == 0 { return inputs }
  for rest in all_inputs(letters, longest - 1) {
    for letter in letters.chars { inputs.push("{letter}{rest}") }
  }

  inputs
}
