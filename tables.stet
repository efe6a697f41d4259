// A grammar with its symbols numbered, and all that can be worked out before there's any input.

part proofs/dialects
part proofs/tables

import ./horn { Clause, Reason }
import ./language {
  Derivation, begins_sentence, begins_sentence_without, can_derive, is_rule, is_sentence,
  is_sentence_without,
}

// Nonterminals are numbered in the order that they're first mentioned, beginning with this one.
internal const start_symbol: u32 = 0

internal type Symbol = terminal(u32) | nonterminal(u32)

// A rule is off if one of its terminals is. It keeps its position, but no derivation uses it.
internal data Rule { head: u32, body: List<Symbol>, label: Text, is_off: Bool = false }

// A place in a rule, after `dot` of its symbols. A rule's slots are numbered one after another, so
// adding 1 to a slot's number moves it past `next`, which is none at the rule's end.
internal data Slot { rule: u32, dot: u32, next: Symbol? }

internal data Nonterminal {
  name: Text,
  is_nullable: Bool,

  // The first slot of each of its rules, apart from repeats and those that are off or can never be
  // finished. Leaving those out is what makes predictions exact: every item can then lead to a
  // sentence.
  first_slots: List<u32>,
}

internal type Tables {
  internal readonly nonterminals: List<Nonterminal>,
  internal readonly rules: List<Rule>,
  internal readonly slots: List<Slot>,
}
  claim are_numbered(@rules, @nonterminals.size),
    are_slots_of(@rules, @slots),
    @slots.size < 1 << 32
  claim every number, nonterminal in @nonterminals {
    nonterminal.is_nullable == can_derive(@rules, number, with_terminals: false)
  }
  claim every number, nonterminal in @nonterminals {
    are_first_slots(@rules, @slots, @slots.size, number, nonterminal.first_slots)
  }

internal fn Tables.new(names: [Text], take rules: List<Rule>) -> Tables {
  proved require are_numbered(rules, names.size)
  claim result.rules == rules, result.nonterminals.size == names.size
  claim every number, name in names { result.nonterminals[number].name == name }

  slots = slots_of(rules)
  productive = derivable(names.size, rules, slots, with_terminals: true)
  nullable = derivable(names.size, rules, slots, with_terminals: false)

  var nonterminals = List.filled_by(names.size, number => {
    Nonterminal { name: names[number], is_nullable: nullable[number], first_slots: [] }
  })

  var seen = Set<Rule>()
  for number, slot in slots {
    invariant nonterminals.size == names.size
    invariant every at, nonterminal in nonterminals {
      nonterminal.name == names[at] and nonterminal.is_nullable == nullable[at]
    }

    invariant every at, nonterminal in nonterminals {
      are_first_slots(rules, slots, number, at, nonterminal.first_slots)
    }

    invariant every rule: Rule {
      seen.has(rule) == any at in 0..rules.size {
        rules[at] == rule
          and not rule.is_off
          and first_slot(rules, at) < number
          and rest_derives(rules, at, 0, true)
      }
    }

    proof slot_neighbors(rules, slots, number)
    rule = rules[slot.rule]
    if slot.dot == 0 and not rule.is_off and can_finish(rule, productive) and seen.add(rule) {
      nonterminals[rule.head].first_slots.push(u32(number))
    }
  }

  Tables { nonterminals, rules, slots }
}

// Returns the tables for a dialect that lacks these terminals. They're worked out afresh, since a
// rule that has none of them may still need one in order to finish.
internal fn Tables.without(self, off: Set<u32>) -> Tables {
  proved require has_nothing_off(@rules)
  claim is_dialect(@rules, off, result.rules)

  rules = @rules.map(rule => {
    Rule {
      ..rule,
      is_off: rule.body.any(symbol => symbol is :terminal(number) and off.has(number)),
    }
  })

  Tables.new(@nonterminals.map(each => each.name), rules)
}

fn slots_of(rules: [Rule]) -> List<Slot> {
  claim are_slots_of(rules, result)

  var slots = List<Slot>()
  for number, rule in rules {
    invariant slots.size == first_slot(rules, number)

    for dot in 0..rule.body.size + 1 {
      invariant every at, slot in slots { is_slot(rules, at, slot) }

      slots.push(Slot { rule: u32(number), dot: u32(dot), next: rule.body.get(dot) })
    }
  }

  slots
}

fn can_finish(rule: Rule, productive: [Bool]) -> Bool {
  rule.body.all(symbol => match symbol {
    :terminal(_) => true
    :nonterminal(number) => productive[number]
  })
}

// Says whether each nonterminal derives some string. Without terminals, that's the empty string.
fn derivable(count: Size, rules: [Rule], slots: [Slot], with_terminals: Bool) -> List<Bool> {
  require count + slots.size < 1 << 32
  proved require are_numbered(rules, count), are_slots_of(rules, slots)
  claim result.size == count
  claim every number in 0..count { result[number] == can_derive(rules, number, with_terminals) }

  clauses = clauses_of(count, rules, slots, with_terminals)
  reasons = horn.solve(count + slots.size, clauses)
  proof finds_what_derives(count, rules, slots, with_terminals, clauses, reasons)
  reasons[..count].map(reason => reason is not none)
}

// After the nonterminals' facts there's one for each slot: that the rest of its rule derives one.
fn clauses_of(count: Size, rules: [Rule], slots: [Slot], with_terminals: Bool) -> List<Clause> {
  proved require are_numbered(rules, count)
  claim are_clauses_for(count, rules, slots, with_terminals, slots.size, result)

  var clauses = List<Clause>()
  for number, slot in slots {
    rest = u32(count + number)
    if slot.dot == 0 and not rules[slot.rule].is_off {
      clauses.push(Clause { conclusion: rules[slot.rule].head, first: rest })
    }

    match slot.next {
      none => clauses.push(Clause { conclusion: rest })
      some(:terminal(_)) => if with_terminals {
        clauses.push(Clause { conclusion: rest, first: rest + 1 })
      }
      some(:nonterminal(next)) => {
        clauses.push(Clause { conclusion: rest, first: rest + 1, second: next })
      }
    }
  }

  clauses
}

// Whether every nonterminal in the rules has a number below `count`.
internal spec fn are_numbered(rules: [Rule], count: Int) -> Bool {
  every rule in rules {
    rule.head < count and every symbol in rule.body {
      if symbol is :nonterminal(number) { number < count }
    }
  }
}

internal spec fn has_nothing_off(rules: [Rule]) -> Bool {
  every rule in rules { not rule.is_off }
}

// Whether these are the whole grammar's rules, and just those with a terminal in `off` are off.
internal spec fn is_dialect(whole: [Rule], off: Set<u32>, rules: [Rule]) -> Bool {
  has_nothing_off(whole) and rules.size == whole.size and every at, rule in whole {
    rules[at] == Rule { ..rule, is_off: not rest_avoids(rule, 0, off) }
  }
}

// Whether none of a rule's symbols from `dot` on is one of these terminals.
spec fn rest_avoids(rule: Rule, dot: Int, off: Set<u32>) -> Bool {
  every at in max(dot, 0)..rule.body.size {
    if rule.body[at] is :terminal(number) { not off.has(number) }
  }
}

internal spec fn first_slot(rules: [Rule], rule: Int) -> Int {
  claim result >= 0

  if rule <= 0 { return 0 }
  first_slot(rules, rule - 1) + (rules.get(rule - 1)?.body.size else 0) + 1
}

internal spec fn slot_of(rules: [Rule], derivation: Derivation) -> Int {
  first_slot(rules, derivation.rule()) + derivation.dot()
}

internal spec fn are_slots_of(rules: [Rule], slots: [Slot]) -> Bool {
  opaque
  (every number, slot in slots { is_slot(rules, number, slot) }) and every rule in 0..rules.size {
    every dot in 0..=rules[rule].body.size { has_slot(rules, slots, rule, dot) }
  }
}

internal spec fn is_slot(rules: [Rule], number: Int, slot: Slot) -> Bool {
  rule = rules.get(slot.rule) else return false
  number == first_slot(rules, slot.rule) + slot.dot
    and slot.dot <= rule.body.size
    and slot.next == rule.body.get(slot.dot)
}

spec fn has_slot(rules: [Rule], slots: [Slot], rule: Int, dot: Int) -> Bool {
  slots.get(first_slot(rules, rule) + dot) is some(slot) and slot.rule == rule and slot.dot == dot
}

// Whether each of a rule's symbols from `dot` on derives some string.
internal spec fn rest_derives(rules: [Rule], rule: Int, dot: Int, with_terminals: Bool) -> Bool {
  body = rules.get(rule)?.body else return false
  every at in max(dot, 0)..body.size {
    match body[at] {
      :terminal(_) => with_terminals
      :nonterminal(number) => can_derive(rules, number, with_terminals)
    }
  }
}

// Whether some derivation can use this rule.
internal spec fn is_usable(rules: [Rule], rule: Int) -> Bool {
  opaque
  is_rule(rules, rule) and rest_derives(rules, rule, 0, with_terminals: true)
}

// Whether these are the slots below `limit` that begin a nonterminal's usable rules.
spec fn are_first_slots(
  rules: [Rule],
  slots: [Slot],
  limit: Int,
  nonterminal: Int,
  found: [u32],
) -> Bool {
  every number: u32 {
    found.has(number) == (number < limit and begins_rule_of(rules, slots, nonterminal, number))
  }
}

internal spec fn begins_rule_of(
  rules: [Rule],
  slots: [Slot],
  nonterminal: Int,
  number: Int,
) -> Bool {
  slot = slots.get(number) else return false
  slot.dot == 0 and is_usable(rules, slot.rule) and rules[slot.rule].head == nonterminal
}
