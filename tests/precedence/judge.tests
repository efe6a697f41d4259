// A model of precedence for plain grammars, whose only rules are operators and atoms. It judges one
// tree at a time, and calls nothing in the package.

import earley { Level, Rule }
import ../model { Derivation }

pub data Judge { rules: List<Rule<Char>>, levels: List<Level> }

pub fn Judge.keeps(self, tree: Derivation) -> Bool {
  not Side.all.any(side => @is_robbed(side, tree))
    and tree.children.all(child => child.map(each => @keeps(each)) != false)
}

type Side = first | last

fn Side.opposite(self) -> Side {
  if self == :first { :last } else { :first }
}

fn Side.name_in(self, rule: Rule<Char>) -> Text? {
  symbol = try if self == :first { rule.body.first() } else { rule.body.last() }
  if symbol is :nonterminal(name) { name } else { none }
}

// Says whether a phrase of `outer` can have one of `inner` at this side, or be one.
fn Judge.leads_to(self, side: Side, outer: Str, inner: Str) -> Bool {
  var found: List<Text> = [outer]
  for _ in @rules {
    for rule in @rules {
      if found.has(rule.head) and side.name_in(rule) is some(name) { found.push_unique(name) }
    }
  }

  found.has("{inner}")
}

fn Judge.operand(self, side: Side, rule: Rule<Char>) -> Text? {
  name = try side.name_in(rule)
  if @leads_to(side, name, rule.head) { name } else { none }
}

// Says whether the operator gives up its operand at this side to a phrase inside that operand, when
// it should have had what lies between them.
fn Judge.is_robbed(self, side: Side, outer: Derivation) -> Bool {
  if @operand(side, @rules[outer.rule]) is none { return false }

  facing = side.opposite()
  var inner = child_at(side, outer)
  while @operand(facing, @rules[inner.rule]) is some(name) {
    is_rival = @leads_to(side, name, @rules[outer.rule].head)
    if is_rival and not @may_hold(side, outer.rule, inner.rule) { return true }
    inner = child_at(facing, inner)
  }

  false
}

fn child_at(side: Side, tree: Derivation) -> Derivation {
  position = if side == :first { 0 } else { tree.children.size - 1 }
  tree.children[position] else panic("an operand is a phrase")
}

fn Judge.may_hold(self, side: Side, outer: Int, inner: Int) -> Bool {
  outer_level = @levels.find_where(each => each.labels.has(@rules[outer].label)) else return true
  inner_level = @levels.find_where(each => each.labels.has(@rules[inner].label)) else return true
  if inner_level != outer_level { return inner_level > outer_level }
  @levels[outer_level].associativity == if side == :first { :left } else { :right }
}
