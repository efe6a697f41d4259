// Checks which symbols precedence takes for operands, on random grammars of operators.
//
// A slow model judges the trees of plain grammars, whose only rules are operators and atoms.
// Other ways to write a grammar are compared with the simpler way that they stand for.

import earley { Associativity, Forest, Level, Rule, Tree }
import random
import ./compare { derivation_of, described, parse, walk }
import ./precedence/groupings { distinct_groupings, groupings, level }
import ./model { Derivation }
import ./notation { forest_of, parser_after, rules_of }

// Its levels have one label each, and so do its operators.
data Sample { grammar: Text, levels: List<Level> }

// Returns four operators over E, T and F, each infix, prefix or postfix. Most are ranked.
fn plain_sample(edit rng: random.Rng) -> Sample {
  var grammar = "E -> n; T -> n; F -> n", levels = List<Level>()
  for sign in ["+", "*", "~", "!"] {
    names = List.filled_by(3, _ => ["E", "E", "E", "T", "T", "F"][rng.below(6)])
    (head, left, right) = (names[0], names[1], names[2])
    infix = "{left}{sign}{right}"
    grammar.add(
      "; {sign}: {head} -> {[infix, infix, "{sign}{right}", "{left}{sign}"][rng.below(4)]}"
    )
    if rng.chance(0.9) { levels.push(level(Associativity.all[rng.below(3)], sign)) }
  }

  Sample { grammar, levels }
}

// Returns the trees that precedence keeps, apart from very large ones.
fn Sample.kept(self, input: Str) -> List<Derivation> {
  forest = parse(@grammar, input) else return []
  walk(forest.filter_by_precedence(@levels), 100)
}

type Side = first | last

fn Side.opposite(self) -> Side {
  if self == :first { :last } else { :first }
}

fn Side.name_in(self, rule: Rule<Char>) -> Text? {
  symbol = try if self == :first { rule.body.first() } else { rule.body.last() }
  if symbol is :nonterminal(name) { name } else { none }
}

// Judges one tree at a time, and calls nothing in the package.
data Judge { rules: List<Rule<Char>>, levels: List<Level> }

// Says whether a phrase of `outer` can have one of `inner` at this side, or be one.
fn Judge.leads_to(self, side: Side, outer: Str, inner: Str) -> Bool {
  var found: List<Text> = [outer]
  for _ in @rules {
    for rule in @rules {
      if found.has(rule.head) and side.name_in(rule) is some(name) { found.push_unique(name) }
    }
  }

  found.has("{inner}")
}

fn Judge.operand(self, side: Side, rule: Rule<Char>) -> Text? {
  name = try side.name_in(rule)
  if @leads_to(side, name, rule.head) { name } else { none }
}

// Says whether the operator gives up its operand at this side to a phrase inside that operand, when
// it should have had what lies between them.
fn Judge.is_robbed(self, side: Side, outer: Derivation) -> Bool {
  if @operand(side, @rules[outer.rule]) is none { return false }

  facing = side.opposite()
  var inner = child_at(side, outer)
  while @operand(facing, @rules[inner.rule]) is some(name) {
    is_rival = @leads_to(side, name, @rules[outer.rule].head)
    if is_rival and not @may_hold(side, outer.rule, inner.rule) { return true }
    inner = child_at(facing, inner)
  }

  false
}

fn child_at(side: Side, tree: Derivation) -> Derivation {
  position = if side == :first { 0 } else { tree.children.size - 1 }
  tree.children[position] else panic("an operand is a phrase")
}

fn Judge.may_hold(self, side: Side, outer: Int, inner: Int) -> Bool {
  outer_level = @levels.find_where(each => each.labels.has(@rules[outer].label)) else return true
  inner_level = @levels.find_where(each => each.labels.has(@rules[inner].label)) else return true
  if inner_level != outer_level { return inner_level > outer_level }
  @levels[outer_level].associativity == if side == :first { :left } else { :right }
}

fn Judge.keeps(self, tree: Derivation) -> Bool {
  not Side.all.any(side => @is_robbed(side, tree))
    and tree.children.all(child => child.map(each => @keeps(each)) != false)
}

test "in a plain grammar, precedence keeps just the trees that the model does" (seed: u32) {
  var rng = random.new(seed)
  for _ in 0..3 {
    sample = plain_sample(edit rng)
    judge = Judge { rules: rules_of(sample.grammar), levels: sample.levels }
    for input in ["???", "????", "?????"] {
      wanted = walk(parse(sample.grammar, input), 100).filter(tree => judge.keeps(tree))
      expect described(sample.kept(input)) == described(wanted)
    }
  }
}

// Returns the same with up to two rules of one symbol, which make layers but no cycle.
fn Sample.layered(self, edit rng: random.Rng) -> Sample {
  renames = ["", "; E -> T", "; E -> T; T -> F", "; E -> T; E -> F", "; T -> E", "; F -> T; T -> E"]
  Sample { ..self, grammar: @grammar + renames[rng.below(renames.size)] }
}

// Atoms and operators are the likeliest tokens, since they make a sentence ambiguous.
fn weighted(token: Char) -> List<Char> {
  List.filled(if token == 'n' { 16 } else if token is 'a'..='d' { 1 } else { 6 }, token)
}

// Returns a few of the grammar's sentences, of up to nine tokens.
fn Sample.sentences(self, edit rng: random.Rng) -> Set<Text> {
  var sentences = Set<Text>()
  for _ in 0..4 {
    var parser = parser_after(@grammar, ""), input = ""
    while input.size < 9 and rng.choice(parser.expected().flat_map(weighted)) is some(token) {
      parser.feed(token)
      input.push_char(token)
      if parser.is_complete() { sentences.add(input) }
    }
  }

  sentences
}

// Gives about half of the uses of E, T and F in the rules' bodies a name, or a name for a name.
fn Sample.with_names(self, edit rng: random.Rng) -> Sample {
  var grammar = "", is_in_body = false
  for letter in @grammar.chars {
    if letter is '>' | ';' { is_in_body = letter == '>' }
    choices = match letter {
      'E' if is_in_body => "EEEGHI"
      'T' if is_in_body => "TTJK"
      'F' if is_in_body => "FL"
      else => "{letter}"
    }

    grammar.push_char(Char(choices[rng.below(choices.size)]))
  }

  Sample { ..self, grammar: grammar + "; G -> E; H -> E; I -> H; J -> T; K -> J; L -> F" }
}

fn Sample.groupings_of(self, input: Str) -> List<Text> { groupings(@grammar, input, @levels) }

test "naming operands never changes the groupings that are kept" (seed: u32) {
  var rng = random.new(seed)
  for _ in 0..3 {
    sample = plain_sample(edit rng).layered(edit rng)
    named = sample.with_names(edit rng)
    for input in sample.sentences(edit rng) {
      expect named.groupings_of(input) == sample.groupings_of(input)
    }
  }
}

// Writes N, or a name for it, in place of most of the atoms. N has these rules too.
fn Sample.with_named_atoms(self, edit rng: random.Rng, more: Str) -> Sample {
  rules = @grammar.split(';').map(rule => rule.replace("n", ["n", "M", "N", "N"][rng.below(4)]))
  Sample { ..self, grammar: rules.join(";") + "; M -> N; N -> n" + more }
}

test "a name for identifiers never changes the groupings, even if it has brackets" (seed: u32) {
  var rng = random.new(seed)
  for more in ["", "; N -> <E>", "; N -> <T>; N -> m"] {
    sample = mixed_sample(edit rng)
    named = sample.with_named_atoms(edit rng, more)
    for input in sample.sentences(edit rng) {
      expect named.groupings_of(input) == sample.groupings_of(input)
    }
  }
}

// A dotted name has the shape of a layer, so these grammars have no other rules of one symbol.
test "nor does sharing a dotted name" (seed: u32) {
  var rng = random.new(seed)
  for more in ["; N -> N.n", "; N -> n.N"] {
    sample = plain_sample(edit rng)
    named = sample.with_named_atoms(edit rng, more)
    for input in sample.sentences(edit rng) {
      expect named.groupings_of(input) == sample.groupings_of(input)
    }
  }
}

// Adds a few rules of any shape for U and V, which the other rules never lead to.
fn Sample.with_unreached_rules(self, edit rng: random.Rng) -> Sample {
  var grammar = copy @grammar
  for _ in 0..6 {
    size = [0, 1, 1, 1, 1, 2, 3][rng.below(7)]
    body = List.filled_by(size, _ => ["E", "E", "T", "T", "F", "U", "V", "+"][rng.below(8)])
    grammar.add("; {["", "+: "][rng.below(2)]}{["U", "U", "V"][rng.below(3)]} -> {body.join("")}")
  }

  Sample { ..self, grammar }
}

test "rules that the start symbol never reaches never change the groupings" (seed: u32) {
  var rng = random.new(seed)
  for _ in 0..3 {
    sample = mixed_sample(edit rng)
    padded = sample.with_unreached_rules(edit rng)
    for input in sample.sentences(edit rng) {
      expect padded.groupings_of(input) == sample.groupings_of(input)
    }
  }
}

// A, B, C and D can be empty, and are otherwise the same as W, X, Y and Z. B is a list, and C and D
// are clauses with an operand of their own, which share an operator's rank.
const optional_rules = "; A ->; A -> a; W -> a; B ->; B -> Bb; X -> b; X -> Xb"
  + "; C ->; +: C -> cE; +: Y -> cE; D ->; *: D -> Ed; *: Z -> Ed"

// Returns none, one or two of these optional symbols.
fn some_of(edit rng: random.Rng, symbols: Str) -> Text {
  List
    .filled_by([0, 0, 0, 1, 1, 2][rng.below(6)], _ => {
      "{Char(symbols[rng.below(symbols.size)])}"
    })
    .join("")
}

// Returns the body with and without each optional symbol.
fn written_out(body: Str) -> List<Text> {
  if body.is_empty() { return [""] }
  rests = written_out(body[1..])
  at = "ABCDO".find(body[0]) else return rests.map(rest => body[..1] + rest)
  rests + rests.map(rest => "WXYZP"[at..at + 1] + rest)
}

// Puts optional symbols at the ends of the rules, and ranks some of those that had one symbol.
// Returns that, and the same with its rules written out.
fn Sample.with_optional_symbols(
  self,
  edit rng: random.Rng,
  before: Str = "AABD",
  after: Str = "AABC",
) -> (Sample, Sample) {
  var short = List<Text>(), long = List<Text>()
  for rule in @grammar.split(';') {
    (head, rest) = rule.cut_text("->")
    core = (rest else panic("a rule has an arrow")).trim()
    if core is "n" | "" {
      short.push(rule)
      long.push(rule)
      continue
    }

    label = if core.size == 1 and rng.chance(0.3) { "+:" } else { "" }
    body = some_of(edit rng, before) + core + some_of(edit rng, after)
    short.push("{label}{head}-> {body}")
    long.append(written_out(body).map(each => "{label}{head}-> {each}"))
  }

  (
    Sample { ..self, grammar: short.join(";") + optional_rules },
    Sample { ..self, grammar: long.join(";") + optional_rules },
  )
}

// Returns a grammar that may have layers and names.
fn named_sample(edit rng: random.Rng) -> Sample {
  sample = plain_sample(edit rng).layered(edit rng)
  if rng.chance(0.3) { sample.with_names(edit rng) } else { sample }
}

// Returns any of the grammars above, in which E can sometimes be empty.
fn mixed_sample(edit rng: random.Rng) -> Sample {
  var sample = named_sample(edit rng)
  if rng.chance(0.2) { sample.grammar.add("; E ->") }
  sample
}

test "optional symbols keep the groupings that the rules would if written out" (seed: u32) {
  var rng = random.new(seed)
  (short, long) = mixed_sample(edit rng).with_optional_symbols(edit rng)
  for input in long.sentences(edit rng) {
    // Two optional symbols that are alike can give one grouping in two ways.
    expect Set.of(short.groupings_of(input)) == Set.of(long.groupings_of(input))
  }
}

// Returns rules for an optional list or clause O, and for P, which is the same but never left out.
// Each item is an expression with or without other words, or else just a word.
fn list_or_clause(edit rng: random.Rng) -> Text {
  items = ["E", "E", "T", ",E", "E,", "E,E", ",T", "Q,E", "EC", "DE"]
  (item, label) = (items[rng.below(items.size)], ["", "+: "][rng.below(2)])
  other = [",E", "E,", "a", "Q"][rng.below(4)]
  (optional, present) = match rng.below(9) {
    0 => ("O -> O{item}", "P -> {item}; P -> P{item}")
    1 => ("O -> {item}O", "P -> {item}; P -> {item}P")
    2 => ("O -> P", "P -> {item}; P -> P,{item}")
    3 => ("O -> P", "P -> {item}; P -> {item},P")
    4 => ("O -> P", "P -> {item}R; R ->; R -> ,{item}R")
    5 => ("O -> P", "P -> {item}; P -> R; R -> P,{item}")
    6 => ("O -> OR", "P -> R; P -> PR; R -> ,{item}; R -> {other}")
    7 => ("O -> P", "P -> ,{item}; P -> {other}; P -> P,{item}; P -> P{other}")
    else => ("O -> {item},; O -> {other}", "P -> {item},; P -> {other}")
  }

  rules = "{optional}; {present}".split(';').map(rule => "; {label}{rule.trim()}")
  "; O ->; Q -> a; Q -> Qb" + rules.join("")
}

// Returns a grammar in which E can be missing. It keeps to README.md's limits: E recurses at both
// ends, and no name for it has a name in turn.
fn sample_with_missing(edit rng: random.Rng) -> Sample {
  var sample = plain_sample(edit rng)
  sample.grammar.add("; E ->; +: E -> E+E" + ["", "; T -> E", "; E -> T; T -> F"][rng.below(3)])
  sample
}

test "an optional list or clause keeps the groupings that writing its rule twice does" (seed: u32) {
  var rng = random.new(seed)
  sample = if rng.chance(0.3) { sample_with_missing(edit rng) } else { named_sample(edit rng) }
  var (short, long) = sample.with_optional_symbols(edit rng, before: "AO", after: "AOO")
  rules = list_or_clause(edit rng)
  short.grammar.add(rules)
  long.grammar.add(rules)
  for input in long.sentences(edit rng) {
    if input.size > 5 { continue }
    expect distinct_groupings(short.grammar, input, sample.levels)
      == distinct_groupings(long.grammar, input, sample.levels)
  }
}

// Keeps the trees that are made of this tree's phrases, which is mostly just that one.
fn narrowed_to(found: Forest?, tree: Tree) -> Forest? {
  phrases = tree.phrases()
  (try found).filter(phrase => phrases.has(phrase))
}

fn has_tree(found: Forest?, tree: Tree) -> Bool {
  wanted = derivation_of(tree)
  described(walk(narrowed_to(found, tree), wanted.weight())).has(wanted.describe())
}

test "whether a tree is kept doesn't depend on the forest's other trees" (seed: u32) {
  var rng = random.new(seed)
  (sample, _) = mixed_sample(edit rng).with_optional_symbols(edit rng)
  for input in sample.sentences(edit rng) {
    forest = forest_of(sample.grammar, input)
    kept = forest.filter_by_precedence(sample.levels)
    for index in 0..5 {
      tree = forest.trees().get(index) else break
      alone = (try narrowed_to(forest, tree)).filter_by_precedence(sample.levels)
      expect has_tree(alone, tree) == has_tree(kept, tree)
    }
  }
}

test "switching off the terminals that a sentence lacks never changes its groupings" (seed: u32) {
  var rng = random.new(seed)
  var sample = mixed_sample(edit rng)
  if rng.chance(0.5) { sample = sample.with_optional_symbols(edit rng).0 }
  for input in sample.sentences(edit rng) {
    off = ["+", "*", "~", "!", "a", "b", "c", "d"].filter(sign => not input.contains(sign)).join("")
    expect groupings(sample.grammar, input, sample.levels, off) == sample.groupings_of(input)
  }
}
