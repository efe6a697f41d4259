// Earley's recognizer. It keeps only items, and no links between them, so its memory is at most
// quadratic in the number of tokens.

part proofs/chart

import ./items { Stack, is_item }
import ./language { Derivation, begins_sentence, is_sentence }
import ./numbering { has_no_repeats }
import ./tables { Tables, begins_rule_of, slot_neighbors, slot_of, start_symbol }

// An item in column n says that the symbols before its slot derive the tokens from `origin` to n,
// and that its rule's head can follow the tokens before `origin` in some sentence.
internal data Item { slot: u32, origin: u32 }

fn Item.advanced(self) -> Item { Item { slot: @slot + 1, origin: @origin } }

// An item, filed under the symbol that it waits for or finishes. A list of these is sorted by
// symbol and then by origin.
internal data Entry { symbol: u32, item: Item }

// The items that wait for a nonterminal are kept apart from the finished ones, since later columns
// search only the first, and right recursion makes a great many of the second.
data Column { waiting: List<Entry> = [], finished: List<Entry> = [] }

// There's a column for each position, from before the first token to after the last. The items that
// wait for a terminal are of no use once a token has come, so only the last column's are kept.
internal type Chart {
  internal readonly tables: Frozen<Tables>,
  columns: List<Column>,
  scanning: List<Entry>,

  // For each token, the terminals that `advance` was given.
  internal readonly input: ProofOnly<List<List<u32>>>,
} where columns.size >= 1
  claim @columns.size == @input.size + 1,
    @input.size < 1 << 32,
    are_columns(@tables, @input, @columns)
  claim are_entries(@tables, @input, @input.size, :scanning, @scanning)

// This leaves out `input`, which only proofs can compare.
pub Chart is Equal {
  fn equals(self, other: Chart) -> Bool {
    @tables == other.tables and @columns == other.columns and @scanning == other.scanning
  }
}

internal fn Chart.new(take tables: Frozen<Tables>) -> Chart {
  claim identical(result.tables, tables), result.input.size == 0

  input: ProofOnly<List<List<u32>>> = proof_only([])
  var found = Set<Item>()
  predict(tables, start_symbol, 0, edit found)
  proof first_seeds(tables, input, found)
  (column, scanning) = close_column(tables, input, [], found)
  Chart { tables, columns: [column], scanning, input }
}

internal fn Chart.token_count(self) -> Size { @columns.size - 1 }

// Returns the terminals that the last column waits for, in ascending order.
internal fn Chart.expected(self) -> List<u32> {
  claim every terminal: u32 {
    result.has(terminal) == begins_sentence(@tables.rules, @input + [[terminal]])
  }

  claim every later in 0..result.size {
    every earlier in 0..later { result[earlier] < result[later] }
  }

  proof scanning_is_exact(@tables, @input, @scanning)
  var terminals = @scanning.map(entry => entry.symbol)
  terminals.dedup()
  terminals
}

// Adds the column for a token that matches these terminals.
internal fn Chart.advance(edit self, terminals: [u32]) {
  claim @token_count() == (old self).token_count() + 1
  claim @input == old @input + [terminals], identical(@tables, old @tables)

  found = scan(@scanning, terminals)
  input: ProofOnly<List<List<u32>>> = proof_only(@input + [terminals])

  // The earlier columns don't depend on the new token.
  proof columns_stay(@tables, @input, terminals, @columns)
  proof next_seeds(@tables, @input, terminals, @scanning, found)
  (column, scanning) = close_column(@tables, input, @columns, found)
  @columns.push(column)
  @scanning = scanning
  @input = input
}

internal fn Chart.is_complete(self) -> Bool {
  claim result == is_sentence(@tables.rules, @input)

  entries = @finished(start_symbol, @token_count())
  proof completion_is_exact(@tables, @input, entries)
  entries.first()?.item.origin == 0
}

// Returns the items that finish one of a nonterminal's rules at `end`, in order of their origins.
internal fn Chart.finished(self, nonterminal: u32, end: Size) -> [Entry] {
  claim end <= @input.size, is_in_order(result), has_no_repeats(result)
  claim every entry: Entry {
    result.has(entry)
      == (entry.symbol == nonterminal and belongs(@tables, @input, end, :finished, entry))
  }

  filed_under(@columns[end].finished, nonterminal)
}

// Returns each item that's partway through its rule and waits for a nonterminal, with its column.
internal fn Chart.items_under_way(self) -> Set<(Item, u32)> {
  claim every item: Item {
    every end: u32 {
      result.has((item, end)) == (end <= @input.size and @is_under_way(item, end))
    }
  }

  var found = Set<(Item, u32)>()
  for position, column in @columns {
    invariant every item: Item {
      every end: u32 {
        found.has((item, end)) == (end < position and @is_under_way(item, end))
      }
    }

    spec before = found
    for done, Entry { item, .. } in column.waiting {
      invariant every other: Item {
        every end: u32 {
          found.has((other, end))
            == (before.has((other, end))
              or (end == position and has_under_way(@tables, column.waiting[..done], other)))
        }
      }

      if @tables.slots[item.slot].dot > 0 { found.add((item, u32(position))) }
    }

    proof waiting_are_under_way(self, position)
  }

  found
}

// Given the items that it begins with, returns the column that follows the earlier ones, and its
// items that wait for a terminal.
fn close_column(
  tables: Tables,
  input: ProofOnly<List<List<u32>>>,
  earlier: [Column],
  take found: Set<Item>,
) -> (Column, List<Entry>) {
  proved require earlier.size == input.size, are_columns(tables, input, earlier)
  proved require are_items(tables, input, found), has_seeds(tables, input, found)
  claim input.size < 1 << 32, is_column(tables, input, input.size, result.0)
  claim are_entries(tables, input, input.size, :scanning, result.1)

  here = u32(earlier.size)
  var column = Column {}, scanning = List<Entry>()
  var predicted = Set<u32>(), completed = Set<(u32, u32)>(), done = 0

  // A Set keeps its order, so it's the work list too.
  while done < found.size {
    invariant 0 <= done <= found.size,
      are_items(tables, input, found),
      has_seeds(tables, input, found)
    invariant are_filed(tables, :waiting, found.keys()[..done], column.waiting)
    invariant are_filed(tables, :finished, found.keys()[..done], column.finished)
    invariant are_filed(tables, :scanning, found.keys()[..done], scanning)
    invariant every symbol in predicted { has_predictions(tables, symbol, here, found) }
    invariant every (head, origin) in completed {
      origin < here and has_advanced(earlier[origin].waiting, head, found)
    }

    invariant every at in 0..done { is_handled(tables, earlier, found.key_at(at), found) }

    item = copy found.key_at(done)
    spec before = found
    done += 1

    slot = tables.slots[item.slot]
    match slot.next {
      some(:terminal(symbol)) => scanning.push(Entry { symbol, item })
      some(:nonterminal(symbol)) => {
        column.waiting.push(Entry { symbol, item })
        if predicted.add(symbol) { predict(tables, symbol, here, edit found) }

        // This is Aycock and Horspool's way with empty rules. Completing one would miss the items
        // that come to wait for it later in this column.
        if tables.nonterminals[symbol].is_nullable { found.add(item.advanced()) }
      }
      none => {
        head = tables.rules[slot.rule].head
        column.finished.push(Entry { symbol: head, item })
        if item.origin < here and completed.add((head, item.origin)) {
          advance_past(earlier[item.origin].waiting, head, edit found)
        }
      }
    }

    prove before.keys().is_prefix_of(found.keys())
    prove every new in found { before.has(new) or follows(tables, earlier, item, new) }
    prove are_items(tables, input, found) by {
      steps_are_sound(tables, input, earlier, item, before, found)
    }

    prove is_handled(tables, earlier, item, found)
  }

  proof nothing_is_missed(tables, input, earlier, found)
  sort_entries(edit column.waiting)
  sort_entries(edit column.finished)
  sort_entries(edit scanning)
  (column, scanning)
}

fn predict(tables: Tables, nonterminal: u32, origin: u32, edit found: Set<Item>) {
  claim (old found).keys().is_prefix_of(found.keys())
  claim every item: Item {
    found.has(item) == ((old found).has(item) or is_prediction(tables, nonterminal, origin, item))
  }

  for slot in tables.nonterminals[nonterminal].first_slots { found.add(Item { slot, origin }) }
}

fn scan(scanning: [Entry], terminals: [u32]) -> Set<Item> {
  proved require is_in_order(scanning)
  claim every item: Item {
    result.has(item) == any terminal in terminals { is_advanced(scanning, terminal, item) }
  }

  var found = Set<Item>()
  for terminal in terminals { advance_past(scanning, terminal, edit found) }
  found
}

// Moves each item that waits for the symbol past it.
fn advance_past(entries: [Entry], symbol: u32, edit found: Set<Item>) {
  proved require is_in_order(entries)
  claim (old found).keys().is_prefix_of(found.keys())
  claim every item: Item {
    found.has(item) == ((old found).has(item) or is_advanced(entries, symbol, item))
  }

  for entry in filed_under(entries, symbol) { found.add(entry.item.advanced()) }
}

fn sort_entries(edit entries: List<Entry>) {
  claim is_in_order(entries), every entry: Entry { entries.has(entry) == (old entries).has(entry) }
  claim if has_no_repeats(old entries) { has_no_repeats(entries) }

  // Counting symbols from the lowest Int leaves room for any u32.
  entries.sort_by_int(entry => (Int(entry.symbol) - (1 << 31)) * (1 << 32) + entry.item.origin)
  entries.shrink_to_fit()
}

fn filed_under(entries: [Entry], symbol: u32) -> [Entry] {
  proved require is_in_order(entries)
  claim is_in_order(result), if has_no_repeats(entries) { has_no_repeats(result) }
  claim every entry: Entry {
    result.has(entry) == (entry.symbol == symbol and entries.has(entry))
  }

  rest = entries[entries.partition_point(entry => entry.symbol < symbol)..]
  rest[..rest.partition_point(entry => entry.symbol == symbol)]
}

internal spec fn Chart.is_under_way(self, item: Item, end: Int) -> Bool {
  slot = @tables.slots.get(item.slot) else return false
  slot.dot > 0
    and slot.next is some(:nonterminal(_))
    and is_item(@tables.rules, @input, item.slot, item.origin, end)
}

// The three lists that an item can be filed in.
internal spec type Filing = waiting | finished | scanning

// Whether this is how the entry's item is filed.
internal spec fn is_filed_as(tables: Tables, filing: Filing, entry: Entry) -> Bool {
  slot = tables.slots.get(entry.item.slot) else return false
  match filing {
    :waiting => slot.next == :nonterminal(entry.symbol)
    :scanning => slot.next == :terminal(entry.symbol)
    :finished => slot.next is none and tables.rules.get(slot.rule)?.head == entry.symbol
  }
}

internal spec fn belongs(
  tables: Tables,
  input: [[u32]],
  end: Int,
  filing: Filing,
  entry: Entry,
) -> Bool {
  is_filed_as(tables, filing, entry)
    and is_item(tables.rules, input, entry.item.slot, entry.item.origin, end)
}

// Whether a list of column `end` has each entry that belongs in it once, and no other.
spec fn are_entries(
  tables: Tables,
  input: [[u32]],
  end: Int,
  filing: Filing,
  entries: [Entry],
) -> Bool {
  is_in_order(entries) and has_no_repeats(entries) and every entry: Entry {
    entries.has(entry) == belongs(tables, input, end, filing, entry)
  }
}

spec fn is_column(tables: Tables, input: [[u32]], end: Int, column: Column) -> Bool {
  are_entries(tables, input, end, :waiting, column.waiting)
    and are_entries(tables, input, end, :finished, column.finished)
}

spec fn are_columns(tables: Tables, input: [[u32]], columns: [Column]) -> Bool {
  every end, column in columns { is_column(tables, input, end, column) }
}

internal spec fn is_in_order(entries: [Entry]) -> Bool {
  every later in 0..entries.size {
    every earlier in 0..later {
      entries[earlier].symbol < entries[later].symbol
        or (entries[earlier].symbol == entries[later].symbol
          and entries[earlier].item.origin <= entries[later].item.origin)
    }
  }
}
