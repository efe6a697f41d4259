// Why the tables say what the grammar means.

part of tables

// A derivation's slot has its rule, its dot and the symbol that it needs next.
internal proof fn slot_describes(rules: [Rule], slots: [Slot], derivation: Derivation) {
  require are_slots_of(rules, slots), derivation.is_valid(rules)

  spec number = slot_of(rules, derivation)
  claim 0 <= number < slots.size
  claim slots[number].rule == derivation.rule(), slots[number].dot == derivation.dot()
  claim slots[number].next == derivation.next(rules)

  // A valid derivation's dot is inside its rule, and each such place has a slot.
  slot_at(rules, slots, derivation.rule(), derivation.dot())
}

proof fn slot_at(rules: [Rule], slots: [Slot], rule: Int, dot: Int) {
  require are_slots_of(rules, slots), 0 <= rule < rules.size, 0 <= dot <= rules[rule].body.size

  spec number = first_slot(rules, rule) + dot
  claim 0 <= number < slots.size, slots[number].rule == rule, slots[number].dot == dot
  claim is_slot(rules, number, slots[number])

  unfold are_slots_of(rules, slots)
}

// The slots on either side of one are in the same rule, unless it's at an end.
internal proof fn slot_neighbors(rules: [Rule], slots: [Slot], number: Int) {
  require are_slots_of(rules, slots), 0 <= number < slots.size

  spec slot = slots[number]
  claim is_slot(rules, number, slot)
  claim if slot.next is not none {
    slots.get(number + 1) is some(after) and after.rule == slot.rule and after.dot == slot.dot + 1
  }

  claim if slot.dot > 0 {
    slots.get(number - 1) is some(before)
      and before.rule == slot.rule
      and before.dot == slot.dot - 1
      and before.next == rules[slot.rule].body[slot.dot - 1]
  }
}

// A derivation can be finished if the rest of its rule derives something. That can't disagree with
// an input that it has already come to the end of.
internal proof fn finishes(
  rules: [Rule],
  input: [[u32]],
  start: Int,
  begun: Derivation,
  with_terminals: Bool,
) {
  require begun.is_valid(rules), rest_derives(rules, begun.rule(), begun.dot(), with_terminals)
  require begun.reads(rules, input, start), start + begun.length() >= input.size
  decreases rules[begun.rule()].body.size - begun.dot()
  claim any whole: Derivation {
    finishes_as(rules, input, start, begun, with_terminals, whole)
  }

  spec goal = any whole: Derivation {
    finishes_as(rules, input, start, begun, with_terminals, whole)
  }

  if begun.next(rules) is some(:terminal(_)) {
    finishes(rules, input, start, :token(begun), with_terminals)
  }

  if begun.next(rules) is some(:nonterminal(next)) {
    prove can_derive(rules, next, with_terminals)
    prove every inner: Derivation {
      if inner.derives(rules, next) and (with_terminals or inner.length() == 0) { goal }
    } by {
      reads_past_the_end(rules, input, start + begun.length(), inner)
      finishes(rules, input, start, :phrase(begun, inner), with_terminals)
    }
  }
}

internal spec fn finishes_as(
  rules: [Rule],
  input: [[u32]],
  start: Int,
  begun: Derivation,
  with_terminals: Bool,
  whole: Derivation,
) -> Bool {
  whole.derives(rules, begun.head(rules))
    and whole.reads(rules, input, start)
    and whole.length() >= begun.length()
    and (with_terminals or whole.length() == begun.length())
}

proof fn reads_past_the_end(rules: [Rule], input: [[u32]], start: Int, derivation: Derivation) {
  require start >= input.size
  claim derivation.reads(rules, input, start)
}

// What each of the facts in `clauses_of` stands for.
spec fn meaning(count: Int, rules: [Rule], slots: [Slot], with_terminals: Bool, fact: Int) -> Bool {
  if fact < count { return can_derive(rules, fact, with_terminals) }
  slot = slots.get(fact - count) else return false
  rest_derives(rules, slot.rule, slot.dot, with_terminals)
}

// Whether this is one of the clauses for a slot.
spec fn is_clause_for(
  count: Int,
  rules: [Rule],
  slots: [Slot],
  with_terminals: Bool,
  number: Int,
  clause: Clause,
) -> Bool {
  slot = slots.get(number) else return false
  rest = count + number
  if clause.conclusion != rest {
    return slot.dot == 0
      and rules.get(slot.rule)?.is_off == false
      and rules.get(slot.rule)?.head == clause.conclusion
      and clause.first is some(first)
      and first == rest
      and clause.second is none
  }

  first = clause.first else return slot.next is none and clause.second is none
  first == rest + 1 and match slot.next {
    none => false
    some(:terminal(_)) => with_terminals and clause.second is none
    some(:nonterminal(next)) => clause.second == next
  }
}

spec fn are_clauses_for(
  count: Int,
  rules: [Rule],
  slots: [Slot],
  with_terminals: Bool,
  done: Int,
  clauses: [Clause],
) -> Bool {
  every clause: Clause {
    clauses.has(clause) == any number in 0..done {
      is_clause_for(count, rules, slots, with_terminals, number, clause)
    }
  }
}

proof fn clause_is_true(
  count: Int,
  rules: [Rule],
  slots: [Slot],
  with_terminals: Bool,
  number: Int,
  clause: Clause,
) {
  require are_slots_of(rules, slots), are_numbered(rules, count)
  require is_clause_for(count, rules, slots, with_terminals, number, clause)
  require if clause.first is some(fact) { meaning(count, rules, slots, with_terminals, fact) }
  require if clause.second is some(fact) { meaning(count, rules, slots, with_terminals, fact) }
  claim meaning(count, rules, slots, with_terminals, clause.conclusion)

  if clause.conclusion != count + number { rule_derives(rules, slots[number].rule, with_terminals) }
}

proof fn rule_derives(rules: [Rule], rule: u32, with_terminals: Bool) {
  require rule < rules.size, not rules[rule].is_off, rest_derives(rules, rule, 0, with_terminals)
  decreases rule
  claim can_derive(rules, rules[rule].head, with_terminals)

  if is_rule(rules, rule) { finishes(rules, [], 0, :begin(rule), with_terminals) }
  prove every earlier in 0..rule {
    if rules[earlier] == rules[rule] { can_derive(rules, rules[rule].head, with_terminals) }
  } by {
    rule_derives(rules, u32(earlier), with_terminals)
  }
}

// Once the rest of a derivation's rule is known to derive something, so is its head.
proof fn head_is_found(
  count: Int,
  rules: [Rule],
  slots: [Slot],
  with_terminals: Bool,
  clauses: [Clause],
  reasons: [Reason?],
  derivation: Derivation,
) {
  require are_slots_of(rules, slots),
    are_numbered(rules, count),
    0 <= count < (1 << 32) - slots.size
  require are_clauses_for(count, rules, slots, with_terminals, slots.size, clauses)
  require horn.is_closed(clauses, reasons), reasons.size == count + slots.size
  require derivation.is_valid(rules), with_terminals or derivation.length() == 0
  require derivation.next(rules) is none
    or reasons.get(count + slot_of(rules, derivation)) is some(some(_))
  claim reasons[derivation.head(rules)] is not none

  slot_describes(rules, slots, derivation)
  number = slot_of(rules, derivation)
  rest = u32(count + number)
  if derivation.next(rules) is none {
    prove is_clause_for(count, rules, slots, with_terminals, number, Clause { conclusion: rest })
    prove clauses.has(Clause { conclusion: rest })
  }

  prove reasons[rest] is not none
  if derivation is :begin(rule) {
    clause = Clause { conclusion: rules[rule].head, first: rest }
    prove is_clause_for(count, rules, slots, with_terminals, number, clause)
    prove clauses.has(clause)
  }

  if derivation is :token(before) {
    slot_describes(rules, slots, before)
    clause = Clause { conclusion: rest - 1, first: rest }
    prove is_clause_for(count, rules, slots, with_terminals, number - 1, clause)
    prove clauses.has(clause)
    head_is_found(count, rules, slots, with_terminals, clauses, reasons, before)
  }

  if derivation is :phrase(before, inner) {
    slot_describes(rules, slots, before)
    head_is_found(count, rules, slots, with_terminals, clauses, reasons, inner)
    clause = Clause { conclusion: rest - 1, first: rest, second: inner.head(rules) }
    prove is_clause_for(count, rules, slots, with_terminals, number - 1, clause)
    prove clauses.has(clause)
    head_is_found(count, rules, slots, with_terminals, clauses, reasons, before)
  }
}

proof fn finds_what_derives(
  count: Int,
  rules: [Rule],
  slots: [Slot],
  with_terminals: Bool,
  clauses: [Clause],
  reasons: [Reason?],
) {
  require are_slots_of(rules, slots),
    are_numbered(rules, count),
    0 <= count < (1 << 32) - slots.size
  require are_clauses_for(count, rules, slots, with_terminals, slots.size, clauses)
  require horn.is_closed(clauses, reasons), horn.is_justified(clauses, reasons)
  require reasons.size == count + slots.size
  claim every fact in 0..count {
    (reasons[fact] is not none) == can_derive(rules, fact, with_terminals)
  }

  prove every whole: Derivation {
    if whole.is_valid(rules)
        and whole.next(rules) is none
        and (with_terminals or whole.length() == 0) {
      reasons[whole.head(rules)] is not none
    }
  } by {
    head_is_found(count, rules, slots, with_terminals, clauses, reasons, whole)
  }

  prove every fact in 0..count {
    if reasons[fact] is not none { can_derive(rules, fact, with_terminals) }
  } by {
    fact_is_true(count, rules, slots, with_terminals, clauses, reasons, fact)
  }
}

proof fn fact_is_true(
  count: Int,
  rules: [Rule],
  slots: [Slot],
  with_terminals: Bool,
  clauses: [Clause],
  reasons: [Reason?],
  fact: Int,
) {
  require are_slots_of(rules, slots), are_numbered(rules, count)
  require are_clauses_for(count, rules, slots, with_terminals, slots.size, clauses)
  require horn.is_justified(clauses, reasons), 0 <= fact < reasons.size, reasons[fact] is not none
  decreases reasons[fact]?.step else 0
  claim meaning(count, rules, slots, with_terminals, fact)

  if reasons[fact] is some(reason) {
    clause = clauses[reason.clause]
    if clause.first is some(premise) {
      fact_is_true(count, rules, slots, with_terminals, clauses, reasons, premise)
    }

    if clause.second is some(premise) {
      fact_is_true(count, rules, slots, with_terminals, clauses, reasons, premise)
    }

    prove every number in 0..slots.size {
      if is_clause_for(count, rules, slots, with_terminals, number, clause) {
        meaning(count, rules, slots, with_terminals, fact)
      }
    } by {
      clause_is_true(count, rules, slots, with_terminals, number, clause)
    }
  }
}
