// Draws random grammars of operators, with their levels and sentences, and writes them in other
// ways that should mean the same.

import earley { Associativity, Level }
import random
import ../notation { parser_after }
import ../samples { pick }
import ./groupings { level }

// Its levels have one label each, and so do its operators.
pub data Sample { grammar: Text, levels: List<Level> }

// Returns an infix, prefix or postfix rule for the sign, over E, T and F.
fn random_operator(edit rng: random.Rng, sign: Str) -> Text {
  names = List.filled_by(3, _ => ["E", "E", "E", "T", "T", "F"][rng.below(6)])
  (head, left, right) = (names[0], names[1], names[2])
  infix = "{left}{sign}{right}"
  "{head} -> {[infix, infix, "{sign}{right}", "{left}{sign}"][rng.below(4)]}"
}

// Returns a grammar of four operators and three atoms. Most of the operators are ranked.
pub fn plain_sample(edit rng: random.Rng) -> Sample {
  var grammar = "E -> n; T -> n; F -> n", levels = List<Level>()
  for sign in ["+", "*", "~", "!"] {
    grammar.add("; {sign}: {random_operator(edit rng, sign)}")
    if rng.chance(0.9) { levels.push(level(Associativity.all[rng.below(3)], sign)) }
  }

  Sample { grammar, levels }
}

// Returns a grammar that may have layers and names.
pub fn named_sample(edit rng: random.Rng) -> Sample {
  sample = plain_sample(edit rng).layered(edit rng)
  if rng.chance(0.3) { sample.with_names(edit rng) } else { sample }
}

// Returns a grammar that may have layers and names, in which E can sometimes be empty.
pub fn mixed_sample(edit rng: random.Rng) -> Sample {
  var sample = named_sample(edit rng)
  if rng.chance(0.2) { sample.grammar.add("; E ->") }
  sample
}

// Returns a grammar in which E can be missing. It keeps to README.md's limits: E recurses at both
// ends, and no name for it has a name in turn.
pub fn sample_with_missing(edit rng: random.Rng) -> Sample {
  var sample = plain_sample(edit rng)
  sample.grammar.add("; E ->; +: E -> E+E" + ["", "; T -> E", "; E -> T; T -> F"][rng.below(3)])
  sample
}

// Returns a few of the grammar's sentences, of up to nine tokens.
pub fn Sample.sentences(self, edit rng: random.Rng) -> Set<Text> {
  var sentences = Set<Text>()
  for _ in 0..4 {
    var parser = parser_after(@grammar, ""), input = ""
    while input.size < 9 and rng.choice(parser.expected().flat_map(weighted)) is some(token) {
      parser.feed(token)
      input.push_char(token)
      if parser.is_complete() { sentences.add(input) }
    }
  }

  sentences
}

// Atoms and operators are the likeliest tokens, since they make a sentence ambiguous.
fn weighted(token: Char) -> List<Char> {
  List.filled(if token == 'n' { 16 } else if token is 'a'..='d' { 1 } else { 6 }, token)
}

// Adds up to two rules of one symbol, which make layers but no cycle.
pub fn Sample.layered(self, edit rng: random.Rng) -> Sample {
  renames = ["", "; E -> T", "; E -> T; T -> F", "; E -> T; E -> F", "; T -> E", "; F -> T; T -> E"]
  Sample { ..self, grammar: @grammar + renames[rng.below(renames.size)] }
}

// Gives about half of the uses of E, T and F in the rules' bodies a name, or a name for a name.
pub fn Sample.with_names(self, edit rng: random.Rng) -> Sample {
  var grammar = "", is_in_body = false
  for letter in @grammar.chars {
    if letter is '>' | ';' { is_in_body = letter == '>' }
    choices = match letter {
      'E' if is_in_body => "EEEGHI"
      'T' if is_in_body => "TTJK"
      'F' if is_in_body => "FL"
      else => "{letter}"
    }

    grammar.add(pick(edit rng, choices))
  }

  Sample { ..self, grammar: grammar + "; G -> E; H -> E; I -> H; J -> T; K -> J; L -> F" }
}

// Writes N, or a name for it, in place of most of the atoms. N has these rules too.
pub fn Sample.with_named_atoms(self, edit rng: random.Rng, more: Str) -> Sample {
  rules = @grammar.split(';').map(rule => rule.replace("n", ["n", "M", "N", "N"][rng.below(4)]))
  Sample { ..self, grammar: rules.join(";") + "; M -> N; N -> n" + more }
}

// Adds a few rules of any shape for U and V, which the other rules never lead to.
pub fn Sample.with_unreached_rules(self, edit rng: random.Rng) -> Sample {
  var grammar = copy @grammar
  for _ in 0..6 {
    size = [0, 1, 1, 1, 1, 2, 3][rng.below(7)]
    body = List.filled_by(size, _ => ["E", "E", "T", "T", "F", "U", "V", "+"][rng.below(8)])
    grammar.add("; {["", "+: "][rng.below(2)]}{["U", "U", "V"][rng.below(3)]} -> {body.join("")}")
  }

  Sample { ..self, grammar }
}

// Adds four operators whose sign is X, which has no rules.
pub fn Sample.with_unfinished_rules(self, edit rng: random.Rng) -> Sample {
  rules = List.filled_by(4, _ => "; {random_operator(edit rng, "X")}")
  Sample { ..self, grammar: @grammar + rules.join("") }
}

// Puts optional symbols at the ends of the rules, and ranks some of those that had one symbol.
// Returns that, and the same with its rules written out.
pub fn Sample.with_optional_symbols(
  self,
  edit rng: random.Rng,
  before: Str = "AABD",
  after: Str = "AABC",
) -> (Sample, Sample) {
  var short = List<Text>(), long = List<Text>()
  for rule in @grammar.split(';') {
    (head, rest) = rule.cut_text("->")
    core = (rest else panic("a rule has an arrow")).trim()
    if core is "n" | "" {
      short.push(rule)
      long.push(rule)
      continue
    }

    label = if core.size == 1 and rng.chance(0.3) { "+:" } else { "" }
    body = some_of(edit rng, before) + core + some_of(edit rng, after)
    short.push("{label}{head}-> {body}")
    long.append(written_out(body).map(each => "{label}{head}-> {each}"))
  }

  (
    Sample { ..self, grammar: short.join(";") + optional_rules },
    Sample { ..self, grammar: long.join(";") + optional_rules },
  )
}

// A, B, C and D can be empty, and are otherwise the same as W, X, Y and Z. B is a list, and C and D
// are clauses with an operand of their own, which share an operator's rank.
const optional_rules = "; A ->; A -> a; W -> a; B ->; B -> Bb; X -> b; X -> Xb"
  + "; C ->; +: C -> cE; +: Y -> cE; D ->; *: D -> Ed; *: Z -> Ed"

// Returns none, one or two of these optional symbols.
fn some_of(edit rng: random.Rng, symbols: Str) -> Text {
  count = [0, 0, 0, 1, 1, 2][rng.below(6)]
  pick(edit rng, symbols, count)
}

// Returns the body with and without each optional symbol.
fn written_out(body: Str) -> List<Text> {
  if body.is_empty() { return [""] }
  rests = written_out(body[1..])
  at = "ABCDO".find(body[0]) else return rests.map(rest => body[..1] + rest)
  rests + rests.map(rest => "WXYZP"[at..at + 1] + rest)
}

// Returns rules for an optional list or clause O, and for P, which is the same but never left out.
// Each item is an expression with or without other words, or else just a word.
pub fn list_or_clause(edit rng: random.Rng) -> Text {
  items = ["E", "E", "T", ",E", "E,", "E,E", ",T", "Q,E", "EC", "DE"]
  (item, label) = (items[rng.below(items.size)], ["", "+: "][rng.below(2)])
  other = [",E", "E,", "a", "Q"][rng.below(4)]
  (optional, present) = match rng.below(9) {
    0 => ("O -> O{item}", "P -> {item}; P -> P{item}")
    1 => ("O -> {item}O", "P -> {item}; P -> {item}P")
    2 => ("O -> P", "P -> {item}; P -> P,{item}")
    3 => ("O -> P", "P -> {item}; P -> {item},P")
    4 => ("O -> P", "P -> {item}R; R ->; R -> ,{item}R")
    5 => ("O -> P", "P -> {item}; P -> R; R -> P,{item}")
    6 => ("O -> OR", "P -> R; P -> PR; R -> ,{item}; R -> {other}")
    7 => ("O -> P", "P -> ,{item}; P -> {other}; P -> P,{item}; P -> P{other}")
    else => ("O -> {item},; O -> {other}", "P -> {item},; P -> {other}")
  }

  rules = "{optional}; {present}".split(';').map(rule => "; {label}{rule.trim()}")
  "; O ->; Q -> a; Q -> Qb" + rules.join("")
}
