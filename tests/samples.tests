// Grammars and inputs for comparing the package with its models.

import earley { Rule, Symbol }
import random
import ./notation { rules_of }

// Each of these has tripped some Earley parser, or some way of building its forest.
pub const awkward_grammars: List<Text> = [
  "S -> SS; S -> a",
  "S -> SSS; S -> SS; S -> b",
  "S -> SS; S -> a; S ->",
  "S -> S; S -> a",
  "S -> AAAA; A -> a; A -> B; B ->",
  "S -> ASb; S -> a; A ->; A -> a",
  "S -> aSA; S ->; A ->; A -> b",
  "S -> aSa; S -> bSb; S -> a; S -> b; S ->",
  "S -> AT; S -> aT; A -> a; A -> BA; B ->; T -> bbb",
  "S -> A; A -> B; B -> A; B -> b; S -> a",
  "S -> ab; S -> aaL; L -> aL; S -> bX",
  "S -> a; S -> a; other: S -> a; S -> Sb",
  "S -> aa; S -> Ab; A -> A; A -> a",
]

// Returns two to seven rules over the nonterminals S, A and B and the terminals a and b.
pub fn random_grammar(seed: Int) -> Text {
  var rng = random.new(seed)
  rules = List.filled_by(2 + rng.below(6), index => {
    head = if index == 0 { "S" } else { pick(edit rng, "SSAB") }
    size = rng.below(4)
    "{head} -> {pick(edit rng, "SABaab", size)}"
  })

  rules.join("; ")
}

// Returns a large grammar, and one of its sentences that has 15 to 30 tokens and needs none of the
// terminals in `off`.
pub fn large_sample(edit rng: random.Rng, off: Str = "") -> (Text, Text) {
  loop {
    grammar = large_grammar(edit rng)
    sentence = long_sentence(edit rng, grammar, off)
    if sentence.size >= 15 { return (grammar, sentence) }
  }
}

// Returns 6 to 16 rules over six nonterminals and four terminals, with bodies of up to six symbols.
fn large_grammar(edit rng: random.Rng) -> Text {
  rules = List.filled_by(rng.between(6, 16), index => {
    head = if index == 0 { "S" } else { pick(edit rng, "SSABCDE") }
    size = [0, 1, 1, 1, 2, 2, 2, 3, 3, 4, 5, 6][rng.below(12)]
    "{head} -> {pick(edit rng, "SSABCDEaabbcd", size)}"
  })

  rules.join("; ")
}

const longest_sentence = 30

// Returns the longest of several random sentences, with a ? for some of its tokens. It's empty if
// none was found.
pub fn long_sentence(edit rng: random.Rng, grammar: Str, off: Str = "") -> Text {
  rules = rules_of(grammar)
  allowed =
    rules.filter(rule => not off.char_list().any(letter => rule.body.has(:terminal(letter))))
  var best = ""
  for _ in 0..40 {
    sentence = random_sentence(edit rng, rules[0].head, allowed) else continue
    if sentence.size > best.size { best = sentence }
  }

  best
}

fn random_sentence(edit rng: random.Rng, start: Str, rules: [Rule<Char>]) -> Text? {
  var sentence = "", pending: List<Symbol<Char>> = [:nonterminal(start)]
  for _ in 0..10 * longest_sentence {
    match pending.pop() else return sentence {
      :terminal(letter) => sentence.push_char(if rng.chance(0.3) { '?' } else { letter })
      :nonterminal(name) => {
        rule = try rng.choice(rules.filter(each => each.head == name))
        pending.append(rule.body.reversed())
      }
    }

    if sentence.size > longest_sentence { break }
  }

  none
}

// Returns so many of these letters, each drawn at random.
pub fn pick(edit rng: random.Rng, letters: Str, count: Size = 1) -> Text {
  List.filled_by(count, _ => "{Char(letters[rng.below(letters.size)])}").join("")
}

// Returns every string of these letters that's no longer than `longest`.
pub fn all_inputs(letters: Str, longest: Size) -> List<Text> {
  var inputs: List<Text> = [""]
  if longest == 0 { return inputs }
  for rest in all_inputs(letters, longest - 1) {
    for letter in letters.chars { inputs.push("{letter}{rest}") }
  }

  inputs
}
