// Checks which symbols precedence takes for operands, on random grammars of operators.
//
// A slow model judges the trees of plain grammars, whose only rules are operators and atoms.
// Other ways to write a grammar are compared with the simpler way that they stand for.

import earley { Associativity, Level, Rule }
import random
import ./compare { described, parse, walk }
import ./groupings { groupings, level }
import ./model { Derivation }
import ./notation { parser_after, rules_of }

// Its levels have one label each, and so do its operators.
data Sample { grammar: Text, levels: List<Level> }

// Returns four operators over E, T and F, each infix, prefix or postfix. Most are ranked.
fn plain_sample(edit rng: random.Rng) -> Sample {
  var grammar = "E -> n; T -> n; F -> n", levels = List<Level>()
  for sign in ["+", "*", "~", "!"] {
    names = List.filled_by(3, _ => ["E", "E", "E", "T", "T", "F"][rng.below(6)])
    (head, left, right) = (names[0], names[1], names[2])
    infix = "{left}{sign}{right}"
    grammar.add(
      "; {sign}: {head} -> {[infix, infix, "{sign}{right}", "{left}{sign}"][rng.below(4)]}"
    )
    if rng.chance(0.9) { levels.push(level(Associativity.all[rng.below(3)], sign)) }
  }

  Sample { grammar, levels }
}

// Returns the trees that precedence keeps, apart from very large ones.
fn Sample.kept(self, input: Str) -> List<Derivation> {
  forest = parse(@grammar, input) else return []
  walk(forest.filter_by_precedence(@levels), 100)
}

type Side = first | last

fn Side.opposite(self) -> Side {
  if self == :first { :last } else { :first }
}

fn Side.name_in(self, rule: Rule<Char>) -> Text? {
  symbol = try if self == :first { rule.body.first() } else { rule.body.last() }
  if symbol is :nonterminal(name) { name } else { none }
}

// Judges one tree at a time, and calls nothing in the package.
data Judge { rules: List<Rule<Char>>, levels: List<Level> }

// Says whether a phrase of `outer` can have one of `inner` at this side, or be one.
fn Judge.leads_to(self, side: Side, outer: Str, inner: Str) -> Bool {
  var found: List<Text> = [outer]
  for _ in @rules {
    for rule in @rules {
      if found.has(rule.head) and side.name_in(rule) is some(name) { found.push_unique(name) }
    }
  }

  found.has("{inner}")
}

fn Judge.operand(self, side: Side, rule: Rule<Char>) -> Text? {
  name = try side.name_in(rule)
  if @leads_to(side, name, rule.head) { name } else { none }
}

// Says whether the operator gives up its operand at this side to a phrase inside that operand, when
// it should have had what lies between them.
fn Judge.is_robbed(self, side: Side, outer: Derivation) -> Bool {
  if @operand(side, @rules[outer.rule]) is none { return false }

  facing = side.opposite()
  var inner = child_at(side, outer)
  while @operand(facing, @rules[inner.rule]) is some(name) {
    is_rival = @leads_to(side, name, @rules[outer.rule].head)
    if is_rival and not @may_hold(side, outer.rule, inner.rule) { return true }
    inner = child_at(facing, inner)
  }

  false
}

fn child_at(side: Side, tree: Derivation) -> Derivation {
  position = if side == :first { 0 } else { tree.children.size - 1 }
  tree.children[position] else panic("an operand is a phrase")
}

fn Judge.may_hold(self, side: Side, outer: Int, inner: Int) -> Bool {
  outer_level = @levels.find_where(each => each.labels.has(@rules[outer].label)) else return true
  inner_level = @levels.find_where(each => each.labels.has(@rules[inner].label)) else return true
  if inner_level != outer_level { return inner_level > outer_level }
  @levels[outer_level].associativity == if side == :first { :left } else { :right }
}

fn Judge.keeps(self, tree: Derivation) -> Bool {
  not Side.all.any(side => @is_robbed(side, tree))
    and tree.children.all(child => child.map(each => @keeps(each)) != false)
}

test "in a plain grammar, precedence keeps just the trees that the model does" (seed: u32) {
  var rng = random.new(seed)
  for _ in 0..3 {
    sample = plain_sample(edit rng)
    judge = Judge { rules: rules_of(sample.grammar), levels: sample.levels }
    for input in ["???", "????", "?????"] {
      wanted = walk(parse(sample.grammar, input), 100).filter(tree => judge.keeps(tree))
      expect described(sample.kept(input)) == described(wanted)
    }
  }
}

// Returns the same with up to two rules of one symbol, which make layers but no cycle.
fn Sample.layered(self, edit rng: random.Rng) -> Sample {
  renames = ["", "; E -> T", "; E -> T; T -> F", "; E -> T; E -> F", "; T -> E", "; F -> T; T -> E"]
  Sample { ..self, grammar: @grammar + renames[rng.below(renames.size)] }
}

// Returns a few of the grammar's sentences, of up to nine tokens.
fn Sample.sentences(self, edit rng: random.Rng) -> Set<Text> {
  var sentences = Set<Text>()
  for _ in 0..4 {
    var parser = parser_after(@grammar, ""), input = ""
    while input.size < 9 and rng.choice(parser.expected()) is some(any_token) {
      token = if parser.expected().has('n') and rng.chance(0.5) { 'n' } else { any_token }
      parser.feed(token)
      input.push_char(token)
      if parser.is_complete() { sentences.add(input) }
    }
  }

  sentences
}

// Gives about half of the uses of E, T and F in the rules' bodies a name, or a name for a name.
fn Sample.with_names(self, edit rng: random.Rng) -> Sample {
  var grammar = "", is_in_body = false
  for letter in @grammar.chars {
    if letter is '>' | ';' { is_in_body = letter == '>' }
    choices = match letter {
      'E' if is_in_body => "EEEGHI"
      'T' if is_in_body => "TTJK"
      'F' if is_in_body => "FL"
      else => "{letter}"
    }

    grammar.push_char(Char(choices[rng.below(choices.size)]))
  }

  Sample { ..self, grammar: grammar + "; G -> E; H -> E; I -> H; J -> T; K -> J; L -> F" }
}

fn Sample.check_same_groupings(self, other: Sample, edit rng: random.Rng) {
  for input in @sentences(edit rng) {
    expect groupings(other.grammar, input, other.levels) == groupings(@grammar, input, @levels)
  }
}

test "naming operands never changes the groupings that are kept" (seed: u32) {
  var rng = random.new(seed)
  for _ in 0..3 {
    sample = plain_sample(edit rng).layered(edit rng)
    sample.check_same_groupings(sample.with_names(edit rng), edit rng)
  }
}
