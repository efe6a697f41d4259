// Earley's recognizer. It keeps only items, and no links between them, so its memory is at most
// quadratic in the number of tokens.

import ./tables { Symbol, Tables, start_symbol }

// An item in column n says that the symbols before its slot derive the tokens from `origin` to n,
// and that its rule's head can follow the tokens before `origin` in some sentence.
internal data Item { slot: u32, origin: u32 }

fn Item.advanced(self) -> Item { Item { slot: @slot + 1, origin: @origin } }

// There's a column for each position, from before the first token to after the last. Each is sorted
// by group and then by origin, and never changes once it has been added.
internal type Chart { internal readonly tables: Frozen<Tables>, columns: List<List<Item>> }
  where columns.size >= 1

internal fn Chart.new(take tables: Frozen<Tables>) -> Chart {
  var items = Set<Item>()
  predict(tables, start_symbol, 0, edit items)
  Chart { columns: [close_column(tables, [], items)], tables }
}

internal fn Chart.token_count(self) -> Size { @columns.size - 1 }

// Returns the terminals that the last column waits for, in ascending order.
internal fn Chart.expected(self) -> List<u32> {
  var terminals = List<u32>()
  for item in @columns[@token_count()] {
    :terminal(terminal) = @tables.slots[item.slot].next else break
    if terminals.last() != terminal { terminals.push(terminal) }
  }

  terminals
}

// Adds the column for a token that matches these terminals.
internal fn Chart.advance(edit self, terminals: [u32]) {
  claim @token_count() == (old self).token_count() + 1

  var items = Set<Item>()
  for terminal in terminals {
    for item in waiting_for(@tables, @columns[@token_count()], :terminal(terminal)) {
      items.add(item.advanced())
    }
  }

  @columns.push(close_column(@tables, @columns, items))
}

internal fn Chart.is_complete(self) -> Bool {
  @finished(start_symbol, @token_count()).first()?.origin == 0
}

// Returns the items that finish one of a nonterminal's rules at `end`, in order of their origins.
internal fn Chart.finished(self, nonterminal: u32, end: Size) -> [Item] {
  items_in(@tables, @columns[end], finished_group(@tables, nonterminal))
}

// Returns each item that's partway through its rule and waits for a nonterminal, with its column.
internal fn Chart.items_under_way(self) -> Set<(Item, u32)> {
  var found = Set<(Item, u32)>()
  for position, column in @columns {
    for item in column {
      slot = @tables.slots[item.slot]
      if slot.dot > 0 and slot.next is some(:nonterminal(_)) { found.add((item, u32(position))) }
    }
  }

  found
}

// Returns the column that follows the earlier ones, given the items that it begins with.
fn close_column(tables: Tables, earlier: [List<Item>], take items: Set<Item>) -> List<Item> {
  here = u32(earlier.size)
  var predicted = Set<u32>(), completed = Set<(u32, u32)>(), done = 0

  // A Set keeps its order, so it's the work list too.
  while done < items.size {
    item = copy items.key_at(done)
    done += 1

    slot = tables.slots[item.slot]
    match slot.next {
      some(:terminal(_)) => {}
      some(:nonterminal(next)) => {
        if predicted.add(next) { predict(tables, next, here, edit items) }

        // This is Aycock and Horspool's way with empty rules. Completing one would miss the items
        // that come to wait for it later in this column.
        if tables.nonterminals[next].is_nullable { items.add(item.advanced()) }
      }
      none => {
        head = tables.rules[slot.rule].head
        if item.origin < here and completed.add((head, item.origin)) {
          for parent in waiting_for(tables, earlier[item.origin], :nonterminal(head)) {
            items.add(parent.advanced())
          }
        }
      }
    }
  }

  var column = items.into_list()
  column.sort_by(item => (group_of(tables, item), item.origin, item.slot))
  column
}

fn predict(tables: Tables, nonterminal: u32, origin: u32, edit items: Set<Item>) {
  for slot in tables.nonterminals[nonterminal].first_slots { items.add(Item { slot, origin }) }
}

fn waiting_for(tables: Tables, column: [Item], symbol: Symbol) -> [Item] {
  from column

  items_in(tables, column, waiting_group(tables, symbol))
}

fn items_in(tables: Tables, column: [Item], group: Int) -> [Item] {
  from column

  rest = column[column.partition_point(item => group_of(tables, item) < group)..]
  rest[..rest.partition_point(item => group_of(tables, item) == group)]
}

// First come the items that wait for each terminal, then those that wait for each nonterminal, and
// then those that finish each nonterminal.
fn group_of(tables: Tables, item: Item) -> Int {
  slot = tables.slots[item.slot]
  next = slot.next else return finished_group(tables, tables.rules[slot.rule].head)
  waiting_group(tables, next)
}

fn waiting_group(tables: Tables, symbol: Symbol) -> Int {
  match symbol {
    :terminal(number) => number
    :nonterminal(number) => tables.terminal_count + number
  }
}

fn finished_group(tables: Tables, head: u32) -> Int {
  tables.terminal_count + tables.nonterminals.size + head
}
