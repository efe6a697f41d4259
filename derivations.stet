// Reads a forest out of a chart, from the whole sentence downward.
//
// There are O(n^2) nodes, and each tries O(n) places to split, with a few hash lookups for each.

import ./chart { Chart, Entry, Item }
import ./forest { Builder, Forest, Node }
import ./tables { start_symbol }

// A prefix is known by the slot that follows it.
type Subject = token | nonterminal(u32) | prefix(u32)
data Span { subject: Subject, start: u32, end: u32 }

type Reader { source: read Chart, under_way: Set<(Item, u32)> }

internal fn forest_of(source: Chart) -> Forest {
  require source.is_complete()

  reader = Reader { source, under_way: source.items_under_way() }
  root = Span { subject: :nonterminal(start_symbol), start: 0, end: u32(source.token_count()) }
  var builder = Builder.new(root)
  while builder.next_key() is some(span) {
    node = reader.expand(span, edit builder)
    builder.end_node(node)
  }

  Forest.new(source.tables, builder.finish())
}

fn Reader.expand(self, span: Span, edit builder: Builder<Span>) -> Node {
  Span { subject, start, end } = span
  match subject {
    :token => Node { kind: :token, start, end }
    :nonterminal(number) => {
      for Entry { item, .. } in @finished_from(number, start, end) {
        if item.origin > start { break }
        @add_splits(item, end, edit builder)
      }

      Node { kind: :nonterminal, start, end }
    }
    :prefix(slot) => {
      @add_splits(Item { slot, origin: start }, end, edit builder)
      Node { kind: :prefix(@source.tables.slots[slot].dot), start, end }
    }
  }
}

// Adds an alternative for each position where the symbol before the item's dot can begin. The item
// is in column `end`, so there's at least one.
fn Reader.add_splits(self, item: Item, end: u32, edit builder: Builder<Span>) {
  slot = @source.tables.slots[item.slot]
  if slot.dot == 0 { return builder.add(slot.rule, none, none) }

  before = Item { slot: item.slot - 1, origin: item.origin }
  match @source.tables.rules[slot.rule].body[slot.dot - 1] {
    :terminal(_) => @add_split(before, Span { subject: :token, start: end - 1, end }, edit builder)
    :nonterminal(number) => {
      subject = Subject.nonterminal(number)
      if slot.dot == 1 {
        return @add_split(before, Span { subject, start: item.origin, end }, edit builder)
      }

      // Several rules can finish the same span, and they all belong to one node.
      var previous: u32? = none
      for finished in @finished_from(number, item.origin, end) {
        start = finished.item.origin
        if start != previous and @under_way.has((before, start)) {
          @add_split(before, Span { subject, start, end }, edit builder)
        }

        previous = start
      }
    }
  }
}

// Adds the alternative in which `before` is an item that waits for `last`.
fn Reader.add_split(self, before: Item, last: Span, edit builder: Builder<Span>) {
  slot = @source.tables.slots[before.slot]
  prefix = Span { subject: :prefix(before.slot), start: before.origin, end: last.start }
  builder.add(slot.rule, if slot.dot > 0 { prefix } else { none }, last)
}

// Returns the items that finish the nonterminal at `end`, and begin no earlier than `start`.
fn Reader.finished_from(self, nonterminal: u32, start: u32, end: u32) -> [Entry] {
  entries = @source.finished(nonterminal, end)
  entries[entries.partition_point(entry => entry.item.origin < start)..]
}
