// Works out from the grammar alone which of a rule's symbols can be its operands.
//
// A rule's first symbol is an operand if it can itself begin with the rule's head, and its last is
// one if it can end with it. It's then said to lead back, and only there can another operator
// compete for the same tokens.

part of precedence

type End = first | last

// What leads to what in a grammar, given a core for each of its rules. `either_end` has the steps
// of both `first` and `last`.
type Outline { cores: List<Core>, first: Reach, last: Reach, either_end: Graph, layers: Layers }

fn Outline.new(used: Used, take cores: List<Core>) -> Outline {
  (first, last) = (Reach.new(used, cores, :first), Reach.new(used, cores, :last))
  either_end = used.graph((number, at) => End.all.any(end => cores[number].can_be_at(end, at)))
  layers = Layers.new(
    used.graph((number, at) => cores[number].can_be_alone(at)),
    either_end.ancestors(first.heads_with_operands()),
    either_end.ancestors(last.heads_with_operands()),
  )

  Outline { cores, first, last, either_end, layers }
}

fn Outline.reach(self, end: End) -> read Reach {
  if end == :first { @first } else { @last }
}

// Returns the positions of the symbols that lead back at either end.
fn Outline.recursive_positions(self, rule: Rule, core: Core) -> List<Size> {
  @first.recursive_positions(rule, core) + @last.recursive_positions(rule, core)
}

// For each end of a rule, the position of the outermost symbol that isn't looked past when it's
// empty. If there's none, `first` is past the rule's end, or `last` is before its start.
data Core { first: Int, last: Int }

fn Core.new(rule: Rule, is_looked_past: fn(End, Size) -> Bool) -> Core {
  var first = 0, last = rule.body.size - 1
  while first < rule.body.size and is_looked_past(:first, first) { first += 1 }
  while last >= 0 and is_looked_past(:last, last) { last -= 1 }
  Core { first, last }
}

fn Core.can_be_at(self, end: End, at: Int) -> Bool {
  if end == :first { at <= @first } else { at >= @last }
}

// Says whether the symbol at this position can be all that's left of its rule.
fn Core.can_be_alone(self, at: Int) -> Bool { @last <= at <= @first }

// `by_head` has the numbers of each nonterminal's rules, apart from those that no sentence can use,
// because they can never be finished or the start symbol never reaches them.
type Used { rules: [Rule], by_head: List<List<u32>> }

fn Used.new(grammar: Tables) -> Used {
  by_head = grammar.nonterminals.map(head => head.first_slots.map(slot => grammar.slots[slot].rule))
  var used = Used { rules: grammar.rules, by_head }

  // allow(slow-guard): the list that's checked has one item
  is_reached = used.graph((_, _) => true).reached([start_symbol])
  for head, edit numbers in used.by_head {
    if not is_reached[head] { numbers.clear() }
  }

  used
}

// Has an edge from each rule's head to the nonterminals that are picked, by their rule's number and
// their position in it.
fn Used.graph(self, pick: fn(u32, Int) -> Bool) -> Graph {
  Graph.of(@by_head, (edit edges, numbers) => {
    for number in numbers {
      for at, symbol in @rules[number].body {
        if pick(number, at) and symbol is :nonterminal(target) { edges.add(target) }
      }
    }
  })
}

// Says of each nonterminal whether one of its rules passes the test, which gets its number too.
fn Used.has_rule(self, passes: fn(u32, Rule) -> Bool) -> List<Bool> {
  @by_head.map(numbers => numbers.any(number => passes(number, @rules[number])))
}

// Returns the numbers of these heads' rules.
fn Used.rules_of(self, heads: [Bool]) -> List<u32> {
  var found = List<u32>()
  for head, numbers in @by_head {
    if heads[head] { found.extend(numbers) }
  }

  found
}

// Says which nonterminals each one can have at one of its ends. A step goes from a rule's head to
// a symbol that can be at that end of the rule.
type Reach { end: End, steps: Graph, components: Components }

fn Reach.new(used: Used, cores: [Core], end: End) -> Reach {
  steps = used.graph((number, at) => cores[number].can_be_at(end, at))
  Reach { end, components: steps.strongly_connected_components(), steps }
}

// Returns the symbol at this position, if it can be at this end and leads back to the rule's head.
fn Reach.recursive_symbol(self, rule: Rule, core: Core, at: Size) -> u32? {
  if not core.can_be_at(@end, at) { return none }
  :nonterminal(number) = rule.body[at] else return none
  if @components.labels[number] == @components.labels[rule.head] { number } else { none }
}

fn Reach.recursive_positions(self, rule: Rule, core: Core) -> List<Size> {
  List
    .filled_by(rule.body.size, at => Size(at))
    .filter(at => @recursive_symbol(rule, core, at) is not none)
}

// Says of each nonterminal whether one of its rules has an operand at this end.
fn Reach.heads_with_operands(self) -> List<Bool> {
  List.filled_by(@steps.node_count, head => @steps.is_on_cycle(@components, head))
}
