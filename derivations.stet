// Reads a forest out of a chart, from the whole sentence downward.
//
// There are O(n^2) nodes, and each tries O(n) places to split, with a few hash lookups for each.

part proofs/derivations

import ./chart { Chart, Entry, Item, belongs, is_in_order }
import ./forest { Alternative, Builder, Forest, Layout, Node, Row, Way, is_way, keys_of }
import ./items { covers, is_item }
import ./language { Derivation }
import ./numbering { has_no_repeats }
import ./tables { Tables, first_slot, slot_describes, slot_neighbors, slot_of, start_symbol }

// A prefix is known by the slot that follows it.
type Subject = token | nonterminal(u32) | prefix(u32)
data Span { subject: Subject, start: u32, end: u32 }

type Reader { source: read Chart, under_way: Set<(Item, u32)> }
  claim every item: Item {
    every end: u32 {
      @under_way.has((item, end)) == (end <= @source.input.size and @source.is_under_way(item, end))
    }
  }

// The chart may be a dialect's, but the forest gets the whole grammar's tables, so that precedence
// judges a tree in the same way whatever is off.
internal fn forest_of(source: Chart, whole: Frozen<Tables>) -> Forest {
  require source.is_complete()
  claim identical(result.tables, whole), result.layout.covers(source.token_count())
  claim every derivation: Derivation {
    result.has(derivation) == derivation.parses(source.tables.rules, source.input)
  }

  reader = Reader { source, under_way: source.items_under_way() }
  root = Span { subject: :nonterminal(start_symbol), start: 0, end: u32(source.token_count()) }
  var builder = Builder.new(root)
  while builder.next_key() is some(span) {
    invariant builder.root() == root, builder.ways.size == 0

    // Each node so far has just the alternatives that the chart gives for its span.
    invariant every row in builder.rows { is_row(source, row) }

    node = reader.expand(span, edit builder)
    builder.end_node(node)
  }

  spec rows = builder.rows
  layout = builder.finish()
  proof rows_have_every_derivation(source, rows, layout)
  Forest.new(whole, layout)
}

fn Reader.expand(self, span: Span, edit builder: Builder<Span>) -> Node {
  proved require builder.ways.size == 0
  claim builder.is_at_same_node(old builder), is_node_for(@source, span, result)
  claim has_no_repeats(builder.ways)
  claim every way: Way<Span> { builder.ways.has(way) == is_way_of(@source, span, way) }

  Span { subject, start, end } = span
  match subject {
    :token => Node { kind: :token, start, end }
    :nonterminal(number) => {
      entries = @finished_from(number, start, end)
      for done, Entry { item, .. } in entries {
        invariant every way: Way<Span> {
          builder.ways.has(way)
            == any at in 0..done { is_split(@source, entries[at].item, end, way) }
        }

        if item.origin > start {
          proof entries_give_the_ways(@source, span, entries, done)
          break
        }

        proof rule_is_new(@source, span, entries, done)
        @add_splits(item, end, edit builder)
      }

      proof entries_give_the_ways(@source, span, entries, entries.size)
      Node { kind: :nonterminal, start, end }
    }
    :prefix(slot) => {
      @add_splits(Item { slot, origin: start }, end, edit builder)
      Node { kind: :prefix(@source.tables.slots[slot].dot), start, end }
    }
  }
}

// Adds an alternative for each position where the symbol before the item's dot can begin. The item
// is in column `end`, so there's at least one.
fn Reader.add_splits(self, item: Item, end: u32, edit builder: Builder<Span>) {
  proved require has_no_repeats(builder.ways)
  proved require every way in builder.ways { not is_split(@source, item, end, way) }
  claim builder.is_at_same_node(old builder), has_no_repeats(builder.ways)
  claim every way: Way<Span> {
    builder.ways.has(way) == ((old builder.ways).has(way) or is_split(@source, item, end, way))
  }

  slot = @source.tables.slots[item.slot]
  proof slot_neighbors(@source.tables.rules, @source.tables.slots, item.slot)
  if slot.dot == 0 { return builder.add(slot.rule, none, none) }

  before = Item { slot: item.slot - 1, origin: item.origin }
  match @source.tables.rules[slot.rule].body[slot.dot - 1] {
    :terminal(_) => @add_split(before, Span { subject: :token, start: end - 1, end }, edit builder)
    :nonterminal(number) => {
      subject = Subject.nonterminal(number)
      if slot.dot == 1 {
        return @add_split(before, Span { subject, start: item.origin, end }, edit builder)
      }

      @add_middle_splits(before, number, end, edit builder)
    }
  }
}

// Adds an alternative for each column that has `before`, and from which the nonterminal that it
// waits for runs to `end`.
fn Reader.add_middle_splits(
  self,
  before: Item,
  number: u32,
  end: u32,
  edit builder: Builder<Span>,
) {
  proved require has_no_repeats(builder.ways)
  proved require every way in builder.ways {
    not is_middle_split(@source, before, number, end, way)
  }

  claim builder.is_at_same_node(old builder), has_no_repeats(builder.ways)
  claim every way: Way<Span> {
    builder.ways.has(way)
      == ((old builder.ways).has(way) or is_middle_split(@source, before, number, end, way))
  }

  // Several rules can finish the same span, and they all belong to one node.
  var previous: u32? = none
  entries = @finished_from(number, before.origin, end)
  proof entries_give_the_middles(@source, before, number, end, entries)
  for done, finished in entries {
    invariant previous == if done == 0 { none } else { entries[done - 1].item.origin }
    invariant builder.is_at_same_node(old builder), has_no_repeats(builder.ways)
    invariant every way: Way<Span> {
      builder.ways.has(way)
        == ((old builder.ways).has(way)
          or (is_middle_split(@source, before, number, end, way)
            and way.last is some(last)
            and previous is some(limit)
            and last.start <= limit))
    }

    start = finished.item.origin
    if start != previous and @under_way.has((before, start)) {
      @add_split(before, Span { subject: :nonterminal(number), start, end }, edit builder)
    }

    previous = start
  }
}

// Adds the alternative in which `before` is an item that waits for `last`.
fn Reader.add_split(self, before: Item, last: Span, edit builder: Builder<Span>) {
  claim builder.is_at_same_node(old builder)
  claim builder.ways == old builder.ways + [way_after(@source, before, last)]

  slot = @source.tables.slots[before.slot]
  prefix = Span { subject: :prefix(before.slot), start: before.origin, end: last.start }
  builder.add(slot.rule, if slot.dot > 0 { prefix } else { none }, last)
}

// Returns the items that finish the nonterminal at `end`, and begin no earlier than `start`.
fn Reader.finished_from(self, nonterminal: u32, start: u32, end: u32) -> [Entry] {
  claim are_finished_from(@source, nonterminal, start, end, result)

  entries = @source.finished(nonterminal, end)
  entries[entries.partition_point(entry => entry.item.origin < start)..]
}
