// Earley's recognizer. It keeps only items, and no links between them, so its memory is at most
// quadratic in the number of tokens.

import ./tables { Tables, start_symbol }

// An item in column n says that the symbols before its slot derive the tokens from `origin` to n,
// and that its rule's head can follow the tokens before `origin` in some sentence.
internal data Item { slot: u32, origin: u32 }

fn Item.advanced(self) -> Item { Item { slot: @slot + 1, origin: @origin } }

// An item, filed under the symbol that it waits for or finishes. A list of these is sorted by
// symbol and then by origin.
internal data Entry { symbol: u32, item: Item }

// The items that wait for a nonterminal are kept apart from the finished ones, since later columns
// search only the first, and right recursion makes a great many of the second.
data Column { waiting: List<Entry> = [], finished: List<Entry> = [] }

// There's a column for each position, from before the first token to after the last. The items that
// wait for a terminal are of no use once a token has come, so only the last column's are kept.
internal type Chart {
  internal readonly tables: Frozen<Tables>,
  columns: List<Column>,
  scanning: List<Entry>,
} where columns.size >= 1

internal fn Chart.new(take tables: Frozen<Tables>) -> Chart {
  var items = Set<Item>()
  predict(tables, start_symbol, 0, edit items)
  (column, scanning) = close_column(tables, [], items)
  Chart { tables, columns: [column], scanning }
}

internal fn Chart.token_count(self) -> Size { @columns.size - 1 }

// Returns the terminals that the last column waits for, in ascending order.
internal fn Chart.expected(self) -> List<u32> {
  var terminals = @scanning.map(entry => entry.symbol)
  terminals.dedup()
  terminals
}

// Adds the column for a token that matches these terminals.
internal fn Chart.advance(edit self, terminals: [u32]) {
  claim @token_count() == (old self).token_count() + 1

  var items = Set<Item>()
  for terminal in terminals {
    for entry in filed_under(@scanning, terminal) { items.add(entry.item.advanced()) }
  }

  (column, scanning) = close_column(@tables, @columns, items)
  @columns.push(column)
  @scanning = scanning
}

internal fn Chart.is_complete(self) -> Bool {
  @finished(start_symbol, @token_count()).first()?.item.origin == 0
}

// Returns the items that finish one of a nonterminal's rules at `end`, in order of their origins.
internal fn Chart.finished(self, nonterminal: u32, end: Size) -> [Entry] {
  filed_under(@columns[end].finished, nonterminal)
}

// Returns each item that's partway through its rule and waits for a nonterminal, with its column.
internal fn Chart.items_under_way(self) -> Set<(Item, u32)> {
  var found = Set<(Item, u32)>()
  for position, column in @columns {
    for Entry { item, .. } in column.waiting {
      if @tables.slots[item.slot].dot > 0 { found.add((item, u32(position))) }
    }
  }

  found
}

// Given the items that it begins with, returns the column that follows the earlier ones, and its
// items that wait for a terminal.
fn close_column(tables: Tables, earlier: [Column], take items: Set<Item>) -> (Column, List<Entry>) {
  here = u32(earlier.size)
  var column = Column {}, scanning = List<Entry>()
  var predicted = Set<u32>(), completed = Set<(u32, u32)>(), done = 0

  // A Set keeps its order, so it's the work list too.
  while done < items.size {
    item = copy items.key_at(done)
    done += 1

    slot = tables.slots[item.slot]
    match slot.next {
      some(:terminal(symbol)) => scanning.push(Entry { symbol, item })
      some(:nonterminal(symbol)) => {
        column.waiting.push(Entry { symbol, item })
        if predicted.add(symbol) { predict(tables, symbol, here, edit items) }

        // This is Aycock and Horspool's way with empty rules. Completing one would miss the items
        // that come to wait for it later in this column.
        if tables.nonterminals[symbol].is_nullable { items.add(item.advanced()) }
      }
      none => {
        head = tables.rules[slot.rule].head
        column.finished.push(Entry { symbol: head, item })
        if item.origin < here and completed.add((head, item.origin)) {
          for parent in filed_under(earlier[item.origin].waiting, head) {
            items.add(parent.item.advanced())
          }
        }
      }
    }
  }

  sort_entries(edit column.waiting)
  sort_entries(edit column.finished)
  sort_entries(edit scanning)
  (column, scanning)
}

fn predict(tables: Tables, nonterminal: u32, origin: u32, edit items: Set<Item>) {
  for slot in tables.nonterminals[nonterminal].first_slots { items.add(Item { slot, origin }) }
}

fn sort_entries(edit entries: List<Entry>) {
  entries.sort_by_int(entry => (Int(entry.symbol) << 32) + entry.item.origin)
  entries.shrink_to_fit()
}

fn filed_under(entries: [Entry], symbol: u32) -> [Entry] {
  rest = entries[entries.partition_point(entry => entry.symbol < symbol)..]
  rest[..rest.partition_point(entry => entry.symbol == symbol)]
}
