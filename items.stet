// Says what an item in a chart means, and proves the steps of Earley's algorithm from that. None of
// it runs.

import ./language { Derivation, begins_sentence, can_derive, is_sentence }
import ./tables {
  Rule, Tables, begins_rule_of, finishes, finishes_as, is_usable, slot_describes, slot_neighbors,
  slot_of, start_symbol,
}

// Derivations that are under way, one after another from the input's start. Each is for the
// nonterminal that the one below it needs next, and the lowest is for the start symbol.
internal spec type Stack = bottom | on(Stack, Derivation)

// The position that it has read up to.
internal spec fn Stack.end(self) -> Int {
  claim result >= 0

  :on(below, top) = self else return 0
  below.end() + top.length()
}

internal spec fn Stack.wants(self, rules: [Rule], nonterminal: u32) -> Bool {
  :on(_, top) = self else return nonterminal == start_symbol
  top.next(rules) == :nonterminal(nonterminal)
}

internal spec fn Stack.is_valid(self, rules: [Rule], input: [[u32]]) -> Bool {
  :on(below, top) = self else return true
  below.is_valid(rules, input)
    and below.wants(rules, top.head(rules))
    and top.is_valid(rules)
    and is_usable(rules, top.rule())
    and top.reads(rules, input, below.end())
}

// Whether the derivation on top is at this slot, and covers the tokens from `origin` to `end`.
internal spec fn Stack.shows(
  self,
  rules: [Rule],
  input: [[u32]],
  slot: Int,
  origin: Int,
  end: Int,
) -> Bool {
  :on(below, top) = self else return false
  @is_valid(rules, input)
    and slot_of(rules, top) == slot
    and below.end() == origin
    and @end() == end
}

// Whether column `end` should have the item with this slot and origin.
internal spec fn is_item(rules: [Rule], input: [[u32]], slot: Int, origin: Int, end: Int) -> Bool {
  opaque
  any stack: Stack { stack.shows(rules, input, slot, origin, end) }
}

// Whether a nonterminal derives the tokens from `start` to `end`.
internal spec fn spans(
  rules: [Rule],
  input: [[u32]],
  nonterminal: u32,
  start: Int,
  end: Int,
) -> Bool {
  opaque
  any whole: Derivation {
    whole.derives(rules, nonterminal)
      and whole.reads(rules, input, start)
      and start + whole.length() == end
  }
}

// The item on top of a stack is in the chart.
internal proof fn top_is_item(tables: Tables, input: [[u32]], below: Stack, top: Derivation) {
  require Stack.on(below, top).is_valid(tables.rules, input)

  spec slot = slot_of(tables.rules, top)
  claim is_item(tables.rules, input, slot, below.end(), below.end() + top.length())
  claim 0 <= slot < tables.slots.size, tables.slots[slot].next == top.next(tables.rules)
  claim tables.slots[slot].rule == top.rule(), tables.slots[slot].dot == top.dot()

  // The stack itself shows the item, so only the facts about its slot are left.
  slot_describes(tables.rules, tables.slots, top)
}

// An item is no longer than its place in the rule allows, and a finished one has a derivation.
internal proof fn item_facts(tables: Tables, input: [[u32]], slot: Int, origin: Int, end: Int) {
  require is_item(tables.rules, input, slot, origin, end)

  spec goal = 0 <= slot < tables.slots.size
    and 0 <= origin <= end
    and tables.slots[slot].rule < tables.rules.size
    and is_usable(tables.rules, tables.slots[slot].rule)
    and (tables.slots[slot].dot > 0 or origin == end)
    and (tables.slots[slot].next is not none
      or spans(tables.rules, input, tables.rules[tables.slots[slot].rule].head, origin, end))
  claim goal
}

// Each usable rule of the start symbol begins in the first column.
internal proof fn start_is_item(tables: Tables, input: [[u32]], first: Int) {
  require begins_rule_of(tables.rules, tables.slots, start_symbol, first)
  claim is_item(tables.rules, input, first, 0, 0)

  top_is_item(tables, input, :bottom, :begin(tables.slots[first].rule))
}

// Prediction: so does each usable rule of a nonterminal, wherever an item waits for that.
internal proof fn predicted_is_item(
  tables: Tables,
  input: [[u32]],
  slot: Int,
  origin: Int,
  end: Int,
  nonterminal: u32,
  first: Int,
) {
  require is_item(tables.rules, input, slot, origin, end)
  require tables.slots.get(slot)?.next == :nonterminal(nonterminal)
  require begins_rule_of(tables.rules, tables.slots, nonterminal, first)

  spec goal = is_item(tables.rules, input, first, end, end)
  claim goal

  prove every stack: Stack {
    if stack.shows(tables.rules, input, slot, origin, end) { goal }
  } by {
    top_is_item(tables, input, stack, :begin(tables.slots[first].rule))
  }
}

// Scanning: an item moves past a terminal that the next token matches.
internal proof fn scanned_is_item(
  tables: Tables,
  input: [[u32]],
  slot: Int,
  origin: Int,
  end: Int,
  terminal: u32,
) {
  require is_item(tables.rules, input, slot, origin, end)
  require tables.slots.get(slot)?.next == :terminal(terminal)
  require 0 <= end < input.size, input[end].has(terminal)

  spec goal = is_item(tables.rules, input, slot + 1, origin, end + 1)
  claim goal

  prove every stack: Stack {
    if stack.shows(tables.rules, input, slot, origin, end) { goal }
  } by {
    if stack is :on(below, top) { top_is_item(tables, input, below, :token(top)) }
  }
}

// Completion: an item moves past a nonterminal that derives the next tokens.
internal proof fn completed_is_item(
  tables: Tables,
  input: [[u32]],
  slot: Int,
  origin: Int,
  middle: Int,
  nonterminal: u32,
  end: Int,
) {
  require is_item(tables.rules, input, slot, origin, middle)
  require tables.slots.get(slot)?.next == :nonterminal(nonterminal)
  require spans(tables.rules, input, nonterminal, middle, end)

  spec goal = is_item(tables.rules, input, slot + 1, origin, end)
  claim goal

  prove every stack: Stack {
    if stack.shows(tables.rules, input, slot, origin, middle) { goal }
  } by {
    if stack is :on(below, top) {
      prove every inner: Derivation {
        if inner.derives(tables.rules, nonterminal)
            and inner.reads(tables.rules, input, middle)
            and middle + inner.length() == end {
          goal
        }
      } by {
        top_is_item(tables, input, below, :phrase(top, inner))
      }
    }
  }
}

// Whether a derivation is at this slot, and covers the tokens from `start` to `end`.
internal spec fn covers(
  rules: [Rule],
  input: [[u32]],
  derivation: Derivation,
  slot: Int,
  start: Int,
  end: Int,
) -> Bool {
  derivation.is_valid(rules)
    and slot_of(rules, derivation) == slot
    and derivation.reads(rules, input, start)
    and start + derivation.length() == end
}

internal proof fn item_has_derivation(
  rules: [Rule],
  input: [[u32]],
  slot: Int,
  origin: Int,
  end: Int,
) {
  require is_item(rules, input, slot, origin, end)
  claim any derivation: Derivation { covers(rules, input, derivation, slot, origin, end) }
}

// Where one derivation of a nonterminal is in the chart, so is any other from the same origin.
internal proof fn sibling_is_item(
  tables: Tables,
  input: [[u32]],
  slot: Int,
  origin: Int,
  end: Int,
  sibling: Derivation,
) {
  require is_item(tables.rules, input, slot, origin, end), sibling.is_valid(tables.rules)
  require is_usable(tables.rules, sibling.rule()), sibling.reads(tables.rules, input, origin)
  require tables.slots.get(slot) is some(own)
    and tables.rules.get(own.rule)?.head == sibling.head(tables.rules)

  spec goal =
    is_item(tables.rules, input, slot_of(tables.rules, sibling), origin, origin + sibling.length())
  claim goal

  prove every stack: Stack {
    if stack.shows(tables.rules, input, slot, origin, end) { goal }
  } by {
    if stack is :on(below, top) { top_is_item(tables, input, below, sibling) }
  }
}

// Where an item waits for a nonterminal, each derivation of that is in the chart.
internal proof fn inner_is_item(
  tables: Tables,
  input: [[u32]],
  slot: Int,
  origin: Int,
  middle: Int,
  inner: Derivation,
) {
  require is_item(tables.rules, input, slot, origin, middle)
  require inner.is_valid(tables.rules),
    inner.next(tables.rules) is none,
    inner.reads(tables.rules, input, middle)
  require tables.slots.get(slot)?.next == :nonterminal(inner.head(tables.rules))

  spec goal =
    is_item(tables.rules, input, slot_of(tables.rules, inner), middle, middle + inner.length())
  claim goal

  whole_is_usable(tables.rules, inner)
  prove every stack: Stack {
    if stack.shows(tables.rules, input, slot, origin, middle) { goal }
  } by {
    top_is_item(tables, input, stack, inner)
  }
}

// A nullable nonterminal derives the empty string at any position.
internal proof fn nullable_spans(rules: [Rule], input: [[u32]], nonterminal: u32, position: Int) {
  require can_derive(rules, nonterminal, with_terminals: false)
  claim spans(rules, input, nonterminal, position, position)

  prove every whole: Derivation {
    if whole.length() == 0 { whole.reads(rules, input, position) }
  } by {
    empty_reads(rules, input, position, whole)
  }
}

proof fn empty_reads(rules: [Rule], input: [[u32]], start: Int, derivation: Derivation) {
  require derivation.length() == 0
  claim derivation.reads(rules, input, start)
}

// The rule of a whole derivation is one that gets predicted.
internal proof fn whole_is_usable(rules: [Rule], whole: Derivation) {
  require whole.is_valid(rules), whole.next(rules) is none
  claim is_usable(rules, whole.rule())

  covered_symbols_derive(rules, whole)
}

proof fn covered_symbols_derive(rules: [Rule], derivation: Derivation) {
  require derivation.is_valid(rules)
  claim every at in 0..derivation.dot() {
    if rules[derivation.rule()].body[at] is :nonterminal(number) { can_derive(rules, number, true) }
  }

  if derivation is :token(before) { covered_symbols_derive(rules, before) }
  if derivation is :phrase(before, inner) { covered_symbols_derive(rules, before) }
}

// A column doesn't depend on the tokens that come after it.
internal proof fn items_stay(
  rules: [Rule],
  input: [[u32]],
  next: [u32],
  slot: Int,
  origin: Int,
  end: Int,
) {
  require end <= input.size
  claim is_item(rules, input + [next], slot, origin, end)
    == is_item(rules, input, slot, origin, end)

  unfold is_item(rules, input, slot, origin, end)
  unfold is_item(rules, input + [next], slot, origin, end)
  prove every stack: Stack {
    stack.shows(rules, input + [next], slot, origin, end)
      == stack.shows(rules, input, slot, origin, end)
  } by {
    if stack.end() <= input.size { stack_stays(rules, input, next, stack) }
  }
}

proof fn stack_stays(rules: [Rule], input: [[u32]], next: [u32], stack: Stack) {
  require stack.end() <= input.size
  claim stack.is_valid(rules, input + [next]) == stack.is_valid(rules, input)

  if stack is :on(below, top) {
    stack_stays(rules, input, next, below)
    if top.is_valid(rules) { reads_one_more(rules, input, next, below.end(), top) }
  }
}

// One more token only matters to a derivation that covers it.
proof fn reads_one_more(
  rules: [Rule],
  input: [[u32]],
  next: [u32],
  start: Int,
  derivation: Derivation,
) {
  require derivation.is_valid(rules)

  spec offset = input.size - start
  claim derivation.reads(rules, input + [next], start)
    == (derivation.reads(rules, input, start)
      and if 0 <= offset < derivation.length() { next.has(terminal_at(rules, derivation, offset)) })

  if derivation is :token(before) { reads_one_more(rules, input, next, start, before) }
  if derivation is :phrase(before, inner) {
    reads_one_more(rules, input, next, start, before)
    reads_one_more(rules, input, next, start + before.length(), inner)
  }
}

spec fn terminal_at(rules: [Rule], derivation: Derivation, offset: Int) -> u32 {
  match derivation {
    :begin(_) => 0
    :token(before) | :phrase(before, _) if offset < before.length() =>
      terminal_at(rules, before, offset)
    :token(before) => if before.next(rules) is some(:terminal(terminal)) { terminal } else { 0 }
    :phrase(before, inner) => terminal_at(rules, inner, offset - before.length())
  }
}

// Some item waits for a terminal exactly when some sentence continues with it.
internal proof fn prediction_is_exact(tables: Tables, input: [[u32]], terminal: u32) {
  claim is_awaited(tables, input, terminal) == begins_sentence(tables.rules, input + [[terminal]])

  longer = input + [[terminal]]
  prove every slot in 0..tables.slots.size {
    every origin in 0..=input.size {
      if awaits(tables, input, terminal, slot, origin) { begins_sentence(tables.rules, longer) }
    }
  } by {
    items_stay(tables.rules, input, [terminal], slot, origin, input.size)
    scanned_is_item(tables, longer, slot, origin, input.size, terminal)
    item_leads_to_sentence(tables.rules, longer, slot + 1, origin)
  }

  prove every whole: Derivation {
    if whole.continues(tables.rules, longer) { is_awaited(tables, input, terminal) }
  } by {
    whole_is_usable(tables.rules, whole)
    next_terminal_is_awaited(tables, input, terminal, :bottom, whole)
  }
}

internal spec fn is_awaited(tables: Tables, input: [[u32]], terminal: u32) -> Bool {
  any slot in 0..tables.slots.size {
    any origin in 0..=input.size { awaits(tables, input, terminal, slot, origin) }
  }
}

internal spec fn awaits(
  tables: Tables,
  input: [[u32]],
  terminal: u32,
  slot: Int,
  origin: Int,
) -> Bool {
  tables.slots.get(slot)?.next == :terminal(terminal)
    and is_item(tables.rules, input, slot, origin, input.size)
}

proof fn item_leads_to_sentence(rules: [Rule], input: [[u32]], slot: Int, origin: Int) {
  require is_item(rules, input, slot, origin, input.size)
  claim begins_sentence(rules, input)

  prove every stack: Stack {
    if stack.shows(rules, input, slot, origin, input.size) { begins_sentence(rules, input) }
  } by {
    if stack is :on(below, top) { stack_finishes(rules, input, below, top) }
  }
}

// Only usable rules are on a stack, so each can be finished in turn.
proof fn stack_finishes(rules: [Rule], input: [[u32]], below: Stack, top: Derivation) {
  require Stack.on(below, top).is_valid(rules, input), below.end() + top.length() >= input.size
  decreases below.weight()
  claim begins_sentence(rules, input)

  finishes(rules, input, below.end(), top, true)
  prove every whole: Derivation {
    if finishes_as(rules, input, below.end(), top, true, whole) { begins_sentence(rules, input) }
  } by {
    if below is :on(lower, parent) { stack_finishes(rules, input, lower, :phrase(parent, whole)) }
  }
}

// Goes down a derivation to the token just after the input.
proof fn next_terminal_is_awaited(
  tables: Tables,
  input: [[u32]],
  terminal: u32,
  below: Stack,
  top: Derivation,
) {
  require Stack.on(below, top).is_valid(tables.rules, input + [[terminal]])
  require below.end() <= input.size < below.end() + top.length()
  decreases top.weight()
  claim is_awaited(tables, input, terminal)

  if top is :token(before) | :phrase(before, _) and input.size < below.end() + before.length() {
    next_terminal_is_awaited(tables, input, terminal, below, before)
    return
  }

  if top is :token(before) {
    top_is_item(tables, input + [[terminal]], below, before)
    slot = slot_of(tables.rules, before)
    items_stay(tables.rules, input, [terminal], slot, below.end(), input.size)
  }

  if top is :phrase(before, inner) {
    whole_is_usable(tables.rules, inner)
    next_terminal_is_awaited(tables, input, terminal, :on(below, before), inner)
  }
}

// Only there to show that recursions end.
internal spec fn Stack.weight(self) -> Int {
  claim result >= 0

  :on(below, top) = self else return 0
  below.weight() + top.weight() + 1
}

// The parser only tries a token against the terminals that it expects. Knowing all that each token
// matches would give it the same derivations, and the same predictions.
pub proof fn expected_terminals_are_enough(rules: [Rule], all: [[u32]], tried: [[u32]]) {
  require are_expected_parts(rules, all, tried)
  claim every whole: Derivation { whole.parses(rules, tried) == whole.parses(rules, all) }
  claim every next: u32 {
    begins_sentence(rules, tried + [[next]]) == begins_sentence(rules, all + [[next]])
  }

  prove every next: u32 {
    every whole: Derivation {
      whole.continues(rules, tried + [[next]]) == whole.continues(rules, all + [[next]])
    }
  } by {
    continues_both(rules, all, tried, whole)
    if whole.is_valid(rules) {
      reads_one_more(rules, tried, [next], 0, whole)
      reads_one_more(rules, all, [next], 0, whole)
    }
  }
}

spec fn are_expected_parts(rules: [Rule], all: [[u32]], tried: [[u32]]) -> Bool {
  all.size == tried.size and every at in 0..all.size {
    every terminal: u32 {
      tried[at].has(terminal)
        == (all[at].has(terminal) and begins_sentence(rules, tried[..at] + [[terminal]]))
    }
  }
}

proof fn continues_both(rules: [Rule], all: [[u32]], tried: [[u32]], whole: Derivation) {
  require are_expected_parts(rules, all, tried)
  decreases all.size
  claim whole.continues(rules, tried) == whole.continues(rules, all)

  if all.size > 0 and whole.is_valid(rules) {
    last = all.size - 1
    terminal = terminal_at(rules, whole, last)
    continues_both(rules, all[..last], tried[..last], whole)
    reads_one_more(rules, all[..last], all[last], 0, whole)
    reads_one_more(rules, tried[..last], tried[last], 0, whole)
    reads_one_more(rules, tried[..last], [terminal], 0, whole)
  }
}
