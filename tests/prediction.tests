// Compares the parser with two models that know nothing of Earley's algorithm. One writes out the
// grammar's sentences, cut off at a fixed length. The other, for long inputs, is in spans.tests.

import earley { Parser, Refused, Rule }
import random
import ./notation { fits, grammar_of, rules_of }
import ./samples { awkward_grammars, large_sample, long_sentence, random_grammar }
import ./spans { Spans }

const longest_input = 4

// Returns the first few terminals of every sentence: one more than any input has.
fn sentence_beginnings(rules: [Rule<Char>], off: [Char]) -> Set<Text> {
  var known = Map<Text, Set<Text>>(), has_grown = true
  while has_grown {
    has_grown = false
    for rule in rules {
      var strings = Set<Text>.of([""])
      for symbol in rule.body {
        strings = joined(strings, match symbol {
          :terminal(letter) if off.has(letter) => Set<Text>()
          :terminal(letter) => Set.of(["{letter}"])
          :nonterminal(name) => known.get(name) else Set<Text>()
        })
      }

      for string in strings {
        if known.get_or_insert(rule.head, Set()).add(string) { has_grown = true }
      }
    }
  }

  known.get(rules[0].head) else Set<Text>()
}

fn joined(firsts: Set<Text>, seconds: Set<Text>) -> Set<Text> {
  var both = Set<Text>()
  for first in firsts {
    for second in seconds { both.add((first + second).first_bytes(longest_input + 1)) }
  }

  both
}

// Checks the parser, and then every way to go on from it. `candidates` are the sentences that begin
// with what it has been fed.
fn check_from(parser: Parser<Char, Char>, candidates: [Text]) {
  fed = parser.token_count()
  next = candidates.filter_map(sentence => sentence.get(fed)).map(byte => Char(byte))
  expect parser.expected().sorted() == Set.of(next).into_list().sorted()
  expect parser.is_complete() == candidates.any(sentence => sentence.size == fed)
  if fed == longest_input { return }

  for token in "ab?z".chars {
    remaining = candidates.filter(each => each.size > fed and fits(token, Char(each[fed])))
    var after = copy parser
    if remaining.is_empty() {
      expect after.feed(token) fails Refused { position: fed }
      expect after == parser
    } else {
      after.feed(token)
      check_from(after, remaining)
    }
  }
}

fn check_grammar(grammar: Str, off: Str = "") {
  sentences = sentence_beginnings(rules_of(grammar), off.char_list()).into_list()
  check_from(Parser.new(grammar_of(grammar), fits, off.char_list()), sentences)
}

test "awkward grammars predict what their sentences go on with" {
  for grammar in awkward_grammars { check_grammar(grammar) }
}

test "random grammars predict what their sentences go on with" (seed: u32) {
  for variation in 0..8 { check_grammar(random_grammar(Int(seed) * 8 + variation)) }
}

test "awkward grammars' dialects predict what their sentences go on with" {
  for grammar in awkward_grammars {
    for off in ["a", "b", "ab"] { check_grammar(grammar, off) }
  }
}

test "random grammars' dialects predict what their sentences go on with" (seed: u32) {
  for variation in 0..8 {
    for off in ["a", "b", "bzab"] {
      check_grammar(random_grammar(Int(seed) * 8 + variation), off)
    }
  }
}

// Feeds a sentence, with stray tokens among its own, and checks the parser at each one.
fn check_long_input(grammar: Str, sentence: Str, off: Str = "") {
  rules = rules_of(grammar)
  mentions = rules
    .flat_map(rule => rule.body)
    .filter_map(symbol => if symbol is :terminal(letter) { letter } else { none })
  as_mentioned = Set<Char>.of(mentions).into_list()
  var parser = Parser.new(grammar_of(grammar), fits, off.char_list()), fed = ""
  for token in sentence.chars {
    wanted = as_mentioned.filter(next => Spans.new(rules, "{fed}{next}", off).begins_sentence())
    expect parser.expected() == wanted

    for stray in "abcd".char_list().filter(letter => not wanted.has(letter)) {
      expect parser.feed(stray) fails Refused { position: fed.size }
    }

    parser.feed(token)
    fed.push_char(token)
    expect parser.is_complete() == Spans.new(rules, fed, off).is_sentence()
  }
}

test "awkward grammars predict exactly, all through a long input" {
  var rng = random.new(1)
  grammar = awkward_grammars[each(0..awkward_grammars.size)]
  sentence = long_sentence(edit rng, grammar)
  check_long_input(grammar, sentence)
}

test "large grammars predict exactly, all through a long input" (seed: u32) {
  var rng = random.new(seed)
  (grammar, sentence) = large_sample(edit rng)
  check_long_input(grammar, sentence)
}

test "large grammars' dialects predict exactly, all through a long input" (seed: u32) {
  var rng = random.new(seed)
  off = ["a", "b", "c", "db"][rng.below(4)]
  (grammar, sentence) = large_sample(edit rng, off)
  check_long_input(grammar, sentence, off)
}
