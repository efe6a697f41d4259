import earley { Associativity, Level }
import random
import ./compare { parse }
import ./precedence/groupings { grouping, groupings, level, operators }

// The model is a shunting-yard parser, which settles its conflicts as yacc does.
type Yard { levels: List<Level>, operands: List<Text> = [], waiting: List<Char> = [] }

// Returns none if two operators that can't be chained are.
fn Yard.parse(edit self, input: Str) -> Text? {
  for token in input.chars {
    if token == 'n' {
      @operands.push("n")
      continue
    }

    while token is not '~' | '-' and @waiting.last() is some(top) {
      side = if @rank(top) == @rank(token) {
        @levels[@rank(top)].associativity
      } else if @rank(top) > @rank(token) {
        :left
      } else {
        :right
      }

      if side == :neither { return none }
      if side == :right { break }
      @reduce()
    }

    @waiting.push(token)
    if token == '!' { @reduce() }
  }

  while not @waiting.is_empty() { @reduce() }
  @operands.pop()
}

fn Yard.rank(self, operator: Char) -> Int {
  @levels.find_where(each => each.labels.has("{operator}")) else panic("all are ranked")
}

fn Yard.reduce(edit self) {
  operator = @waiting.remove(@waiting.size - 1)
  last = @operands.remove(@operands.size - 1)
  grouped = match operator {
    '!' => "[{last}!]"
    '~' | '-' => "[{operator}{last}]"
    else => "[{@operands.remove(@operands.size - 1)}{operator}{last}]"
  }

  @operands.push(grouped)
}

fn random_levels(edit rng: random.Rng) -> List<Level> {
  var levels = List.filled_by(
    4,
    _ => level([Associativity.left, :left, :right, :right, :neither][rng.below(5)], ""),
  )
  for operator in "+*^<~-!".chars { levels[rng.below(4)].labels.push("{operator}") }
  levels
}

fn random_expression(edit rng: random.Rng) -> Text {
  var input = ""
  for operand in 0..=rng.below(6) {
    if operand > 0 { input.add(["+", "*", "^", "<"][rng.below(4)]) }
    while rng.chance(0.3) { input.add(["~", "-"][rng.below(2)]) }
    input.add("n")
    while rng.chance(0.2) { input.add("!") }
  }

  input
}

test "any levels leave just the tree that a shunting yard builds" (seed: u32) {
  var rng = random.new(seed)
  for _ in 0..20 {
    levels = random_levels(edit rng)
    input = random_expression(edit rng)
    var yard = Yard { levels }
    wanted: List<Text> = if yard.parse(input) is some(tree) { [tree] } else { [] }
    expect groupings(operators, input, levels) == wanted
  }
}

// Writes a grammar that has a layer for each level's infix operators, from A to D. Its prefix and
// postfix operators are innermost and take a whole expression, so only they are ambiguous.
fn layered_grammar(edit rng: random.Rng, levels: [Level]) -> Text {
  var grammar = ""
  for at, Level { associativity, labels } in levels {
    (own, inner) = ("ABCDE"[at..at + 1], "ABCDE"[at + 1..at + 2])
    head = if rng.chance(0.5) { own } else { "PQRS"[at..at + 1] }
    grammar.add("{own} -> {inner}; ")
    if head != own { grammar.add("{own} -> {head}; ") }

    left = if associativity == :left { own } else { inner }
    right = if associativity == :right { own } else { inner }
    for label in labels.filter(is_infix) {
      grammar.add("{label}: {head} -> {left}{label}{right}; ")
    }
  }

  grammar + "~: E -> ~A; -: E -> -A; !: E -> A!; E -> n"
}

fn is_infix(label: Str) -> Bool { label is not "~" | "-" | "!" }

// Makes the prefix and postfix operators the loosest, and leaves the others as they are.
fn with_loose_affixes(levels: [Level]) -> List<Level> {
  [level(:right, "~-"), level(:left, "!")].list()
    + levels.map(each => Level { ..each, labels: each.labels.filter(is_infix) })
}

fn check_against_yard(grammar: Str, input: Str, given: [Level], meant: [Level]) {
  var yard = Yard { levels: meant }
  wanted: List<Text> = if yard.parse(input) is some(tree) { [tree] } else { [] }
  kept: List<Text> = if parse(grammar, input) is none {
    []
  } else {
    groupings(grammar, input, given)
  }

  expect kept == wanted
}

test "in a layered grammar, levels settle just what the layers leave open" (seed: u32) {
  var rng = random.new(seed)
  for _ in 0..10 {
    layers = random_levels(edit rng)
    grammar = layered_grammar(edit rng, layers)
    input = random_expression(edit rng)
    check_against_yard(grammar, input, layers, layers)

    // These levels disagree with the layers.
    others = random_levels(edit rng)
    check_against_yard(grammar, input, with_loose_affixes(others), with_loose_affixes(layers))

    // Whatever the levels are, they only choose between readings. But if < can't be chained, a
    // loose ~ has to refuse ~n<n<n, as the yard does above, though the grammar allows (~n<n)<n.
    can_chain = layers.all(each => each.associativity != :neither)
    if can_chain and parse(grammar, input)?.only_tree() is some(tree) {
      expect groupings(grammar, input, others) == [grouping(tree, input)]
    }
  }
}

// Returns a rule for the operator, which is infix, prefix or postfix.
fn random_operator(edit rng: random.Rng, operator: Str) -> Text {
  names = List.filled_by(3, _ => ["E", "E", "T", "F"][rng.below(4)])
  (head, left, right) = (names[0], names[1], names[2])
  body = ["{left}{operator}{right}", "{operator}{right}", "{left}{operator}"][rng.below(3)]
  "{head} -> {body}"
}

test "rules that can never be used change nothing that levels keep" (seed: u32) {
  var rng = random.new(seed)
  var grammar = "E -> n; T -> n; F -> n", levels = List<Level>()
  for operator in ["+", "*", "~"] {
    grammar.add("; {operator}: {random_operator(edit rng, operator)}")
    levels.push(level(Associativity.all[rng.below(3)], operator))
  }

  // X has no rules.
  padded = grammar + List.filled_by(4, _ => "; {random_operator(edit rng, "X")}").join("")
  for input in ["???", "????", "?????"] {
    if parse(grammar, input) is none { continue }
    expect groupings(padded, input, levels) == groupings(grammar, input, levels)
  }
}
