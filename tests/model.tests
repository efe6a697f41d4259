// A slow model of derivations, straight from their definition: try every rule, and every way to cut
// the input among its symbols. It calls nothing in the package.

import earley { Rule, Symbol }
import ./notation { fits, rules_of }

// A rule's use, with a child for each of its symbols. A token's is none.
pub data Derivation { rule: Int, start: Int, end: Int, children: List<Derivation?> }

// Returns the number of rules that it uses.
pub fn Derivation.weight(self) -> Int { 1 + @children.sum(child => child?.weight() else 0) }

// Two derivations are the same exactly when these texts are.
pub fn Derivation.describe(self) -> Text {
  inner = @children.map(child => child?.describe() else "t").join(" ")
  "{@rule}@{@start}-{@end}({inner})"
}

data Goal { name: Text, start: Int, end: Int }
data Way { rule: Int, parts: List<Goal?> }

pub type Model {
  rules: List<Rule<Char>>,
  input: List<Char>,
  off: List<Char>,
  ways: Map<Goal, List<Way>>,
}

pub fn Model.new(grammar: Str, input: Str, off: Str = "") -> Model {
  var model = Model {
    rules: rules_of(grammar),
    input: input.char_list(),
    off: off.char_list(),
    ways: Map(),
  }

  loop {
    ways = model.ways_from_known_goals()
    if ways == model.ways { return model }
    model.ways = ways
  }
}

fn Model.ways_from_known_goals(self) -> Map<Goal, List<Way>> {
  var ways = Map<Goal, List<Way>>()
  for number, rule in @rules {
    if @rules[..number].has(rule) { continue }
    for start in 0..=@input.size {
      for end in start..=@input.size {
        for parts in @cuts(rule.body, start, end) {
          ways.get_or_insert(Goal { name: rule.head, start, end }, [])
            .push(Way { rule: number, parts })
        }
      }
    }
  }

  ways
}

fn Model.cuts(self, symbols: [Symbol<Char>], start: Int, end: Int) -> List<List<Goal?>> {
  [first, ..] = symbols else return if start == end { [[]] } else { [] }
  var found = List<List<Goal?>>()
  for middle in start..=end {
    var part: Goal? = none
    match first {
      :terminal(letter) if @off.has(letter) => continue
      :terminal(letter) => if middle != start + 1 or not fits(@input[start], letter) { continue }
      :nonterminal(name) => part = Goal { name, start, end: middle }
    }

    if part is some(goal) and not @ways.has(goal) { continue }
    for rest in @cuts(symbols[1..], middle, end) { found.push([part].list() + rest) }
  }

  found
}

fn Model.whole(self) -> Goal { Goal { name: @rules[0].head, start: 0, end: @input.size } }

// Returns the number of derivations, or none if there are infinitely many.
pub fn Model.count(self) -> Int? {
  var counts = Map<Goal, Int?>()
  if @ways.has(@whole()) { @count_goal(@whole(), edit counts) } else { 0 }
}

fn Model.count_goal(self, goal: Goal, edit counts: Map<Goal, Int?>) -> Int? {
  if counts.has(goal) { return counts[goal] }
  counts[goal] = none  // A goal that needs itself finds this.

  var total = 0
  for way in @ways[goal] {
    var product = 1
    for part in way.parts {
      if part is some(inner) { product *= try @count_goal(inner, edit counts) }
    }

    total += product
  }

  counts[goal] = total
  total
}

// Returns every derivation that uses no more than `budget` rules.
pub fn Model.derivations(self, budget: Int) -> List<Derivation> {
  if @ways.has(@whole()) { @derive(@whole(), budget) } else { [] }
}

fn Model.derive(self, goal: Goal, budget: Int) -> List<Derivation> {
  if budget <= 0 { return [] }
  @ways[goal].flat_map(way => {
    var partial =
      [Derivation { rule: way.rule, start: goal.start, end: goal.end, children: [] }].list()
    for part in way.parts {
      partial = partial.flat_map(so_far => {
        inner = part else return [so_far.with_child(none)].list()
        @derive(inner, budget - so_far.weight()).map(child => so_far.with_child(child))
      })
    }

    partial
  })
}

pub fn Derivation.with_child(self, take child: Derivation?) -> Derivation {
  var longer = copy self
  longer.children.push(child)
  longer
}

// Returns a budget that covers every derivation, unless there are too many to write out.
pub fn Model.budget(self) -> Int {
  if @count() is some(count) and count <= 100 { 1000 } else { 7 }
}

pub fn Model.has(self, derivation: Derivation) -> Bool { @derives(@whole(), derivation) }

fn Model.derives(self, goal: Goal, derivation: Derivation) -> Bool {
  children = derivation.children
  parts = children.map(child => child.map(each => @goal_of(each)))
  @goal_of(derivation) == goal
    and @ways[goal].has(Way { rule: derivation.rule, parts })
    and children.all(child => child.map(each => @derives(@goal_of(each), each)) != false)
}

fn Model.goal_of(self, derivation: Derivation) -> Goal {
  Goal { name: @rules[derivation.rule].head, start: derivation.start, end: derivation.end }
}
