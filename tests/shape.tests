// Compares a whole forest with the model, node by node, so it covers every tree however many there
// are. It also finds any node that's part of no tree, which `count` and `is_ambiguous` rely on.

import big { Nat }
import earley { Alternative, Forest, Node, NodeId, Rule, Symbol }
import random
import ./arbitrary { Arbitrary }
import ./compare { parse }
import ./notation { fits, rules_of }
import ./samples { awkward_grammars, large_sample, long_sentence }

// The first `length` symbols of a rule, over some tokens, in a phrase that has this context.
data Goal { rule: Int, length: Int, start: Int, end: Int, context: Int }

// `met` has each goal that some tree meets, all of whose inner phrases pass the filter.
type Goals { rules: List<Rule<Char>>, input: List<Char>, filter: Arbitrary, met: Set<Goal> = Set() }

fn Goals.new(grammar: Str, input: Str, filter: Arbitrary) -> Goals {
  var goals = Goals { rules: rules_of(grammar), input: input.char_list(), filter }
  for start in reverse 0..=input.size {
    for end in start..=input.size {
      while goals.meet_more(start, end) {}
    }
  }

  goals
}

fn Goals.meet_more(edit self, start: Int, end: Int) -> Bool {
  known = @met.size
  for rule in 0..@rules.size {
    for context in 0..@filter.context_count() {
      @met.add(Goal { rule, length: 0, start, end: start, context })
      for length in 1..=@rules[rule].body.size {
        goal = Goal { rule, length, start, end, context }
        if not @met.has(goal) and not @splits(goal).is_empty() { @met.add(goal) }
      }
    }
  }

  @met.size > known
}

// Returns each position where the goal's last symbol can begin.
fn Goals.splits(self, goal: Goal) -> List<Int> {
  var found = List<Int>()
  for middle in goal.start..=goal.end {
    if not @met.has(goal.before(middle)) { continue }
    is_met = match @rules[goal.rule].body[goal.length - 1] {
      :terminal(letter) => middle + 1 == goal.end and fits(@input[middle], letter)
      :nonterminal(_) => not @last_phrases(goal, middle).is_empty()
    }

    if is_met { found.push(middle) }
  }

  found
}

fn Goal.before(self, middle: Int) -> Goal { Goal { ..self, length: @length - 1, end: middle } }

fn Goals.last_phrases(self, goal: Goal, middle: Int) -> List<Goal> {
  body = @rules[goal.rule].body
  :nonterminal(name) = body[goal.length - 1] else return []
  inner = @filter.inner(goal.context, goal.rule, goal.length - 1, is_last: goal.length == body.size)
  @phrases(name, middle, goal.end, inner)
}

// Returns a goal for each of a nonterminal's rules that covers these tokens and passes the filter.
fn Goals.phrases(self, name: Str, start: Int, end: Int, context: Int) -> List<Goal> {
  var found = List<Goal>()
  for number, rule in @rules {
    goal = Goal { rule: number, length: rule.body.size, start, end, context }
    if rule.head != name or not @met.has(goal) or @rules[..number].has(rule) { continue }
    if @filter.keeps(context, number, start, end) { found.push(goal) }
  }

  found
}

// A count is none if it's infinite, and also while it's being worked out, which finds a cycle.
type Comparison {
  goals: Goals,
  forest: Forest,
  counts: Map<(NodeId, List<Goal>), Nat?> = Map(),
  reached: Set<NodeId> = Set(),
}

// Checks that a node has an alternative for each way to meet these goals, and no other. Returns the
// number of trees that meet them.
fn Comparison.check(edit self, id: NodeId, wanted: List<Goal>) -> Nat? {
  if @counts.has((id, wanted)) { return @counts[(id, wanted)] }
  @counts[(id, wanted)] = none
  @reached.add(id)
  expect (@forest.node(id).start, @forest.node(id).end) == (wanted[0].start, wanted[0].end)

  alternatives = copy @forest.alternatives(id)
  expect alternatives.map(each => (Int(each.rule), @split_of(each))).sorted()
    == wanted.flat_map(goal => @ways_to_meet(goal))
  expect alternatives.chunks_by(each => each.rule).size == wanted.size

  var total: Nat? = Nat.zero()
  for alternative in alternatives {
    goal = wanted.first_where(each => each.rule == alternative.rule) else panic("just compared")
    count = @check_children(goal, alternative)
    total = if total is some(a) and count is some(b) { a.add(b) } else { none }
  }

  @counts[(id, wanted)] = total
  total
}

// An empty rule has one way, which is given the split -1.
fn Comparison.ways_to_meet(self, goal: Goal) -> List<(Int, Int)> {
  if goal.length == 0 { return [(goal.rule, -1)] }
  @goals.splits(goal).map(middle => (goal.rule, middle))
}

fn Comparison.split_of(self, alternative: Alternative) -> Int {
  Int(@forest.node(alternative.last else return -1).start)
}

fn Comparison.check_children(edit self, goal: Goal, alternative: Alternative) -> Nat? {
  expect (alternative.prefix is none) == (goal.length <= 1)
  var prefixes: Nat? = Nat.from_u64(1), lasts: Nat? = Nat.from_u64(1)
  middle = @split_of(alternative)
  if alternative.prefix is some(prefix) {
    expect @forest.node(prefix).kind == :prefix(u32(goal.length - 1))
    prefixes = @check(prefix, [goal.before(middle)])
  }

  if alternative.last is some(last) {
    phrases = @goals.last_phrases(goal, middle)
    if phrases.is_empty() {
      expect @forest.node(last) == Node { kind: :token, start: u32(middle), end: u32(middle + 1) }
      expect @forest.alternatives(last).is_empty()
      @reached.add(last)
    } else {
      expect @forest.node(last).kind == :nonterminal
      lasts = @check(last, phrases)
    }
  }

  (try prefixes).mul(try lasts)
}

fn check_shape(found: Forest?, grammar: Str, input: Str, filter: Arbitrary) {
  goals = Goals.new(grammar, input, filter)
  wanted = goals.phrases("S", 0, input.size, 0)
  expect (found is none) == wanted.is_empty()

  forest = found else return
  var comparison = Comparison { goals, forest }
  count = comparison.check(forest.root(), wanted)
  expect comparison.reached.size == forest.node_count()
  expect "{forest.count()}" == (count?.decimal() else "infinitely many")
  expect forest.is_ambiguous() == (count?.decimal() != "1")
}

fn check_sample(grammar: Str, input: Str, seed: u32) {
  found = parse(grammar, input)
  check_shape(found, grammar, input, Arbitrary { seed, odds: 0 })

  forest = found else return
  filter = Arbitrary { seed, odds: [4, 10, 40][seed % 3] }
  check_shape(filter.apply(forest), grammar, input, filter)
}

test "a long input's forest has exactly its derivations, in an awkward grammar" {
  number = each(0..awkward_grammars.size)
  var rng = random.new(number)
  grammar = awkward_grammars[number]
  check_sample(grammar, long_sentence(edit rng, grammar), u32(number))
}

test "a long input's forest has exactly its derivations, in a large grammar" (seed: u32) {
  var rng = random.new(seed)
  (grammar, sentence) = large_sample(edit rng)
  check_sample(grammar, sentence, seed)
}
