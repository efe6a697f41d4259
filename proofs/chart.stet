// Why each column has exactly the items that it should.

part of chart

// Whether these all belong in the last column.
spec fn are_items(tables: Tables, input: [[u32]], found: Set<Item>) -> Bool {
  every item in found {
    is_item(tables.rules, input, item.slot, item.origin, input.size)
  }
}

spec fn has_top(tables: Tables, below: Stack, top: Derivation, found: Set<Item>) -> Bool {
  slot = slot_of(tables.rules, top)
  slot < 1 << 32
    and below.end() < 1 << 32
    and found.has(Item { slot: u32(slot), origin: u32(below.end()) })
}

// Whether it has the last column's items that don't come from others in that column.
spec fn has_seeds(tables: Tables, input: [[u32]], found: Set<Item>) -> Bool {
  every item: Item {
    if is_seed(tables, input, item) { found.has(item) }
  }
}

spec fn is_seed(tables: Tables, input: [[u32]], item: Item) -> Bool {
  opaque
  if input.size == 0 { return is_prediction(tables, start_symbol, 0, item) }
  tables.slots.get(item.slot - 1)?.next is some(:terminal(terminal))
    and input[input.size - 1].has(terminal)
    and is_item(tables.rules, input, item.slot - 1, item.origin, input.size - 1)
}

spec fn is_prediction(tables: Tables, nonterminal: u32, origin: Int, item: Item) -> Bool {
  item.origin == origin and begins_rule_of(tables.rules, tables.slots, nonterminal, item.slot)
}

spec fn is_advanced(entries: [Entry], symbol: u32, item: Item) -> Bool {
  item.slot > 0
    and entries.has(Entry { symbol, item: Item { slot: item.slot - 1, origin: item.origin } })
}

spec fn has_predictions(tables: Tables, nonterminal: u32, origin: Int, found: Set<Item>) -> Bool {
  every item: Item {
    if is_prediction(tables, nonterminal, origin, item) { found.has(item) }
  }
}

spec fn has_advanced(entries: [Entry], symbol: u32, found: Set<Item>) -> Bool {
  every item: Item {
    if is_advanced(entries, symbol, item) { found.has(item) }
  }
}

// Whether handling `item` adds `new` to the column that comes after the earlier ones.
spec fn follows(tables: Tables, earlier: [Column], item: Item, new: Item) -> Bool {
  slot = tables.slots.get(item.slot) else return false
  match slot.next {
    some(:terminal(_)) => false
    some(:nonterminal(symbol)) => {
      is_prediction(tables, symbol, earlier.size, new)
        or (tables.nonterminals.get(symbol)?.is_nullable == true
          and new.slot == item.slot + 1
          and new.origin == item.origin)
    }
    none => {
      earlier.get(item.origin) is some(column)
        and tables.rules.get(slot.rule) is some(rule)
        and is_advanced(column.waiting, rule.head, new)
    }
  }
}

spec fn is_handled(tables: Tables, earlier: [Column], item: Item, found: Set<Item>) -> Bool {
  every new: Item {
    if follows(tables, earlier, item, new) { found.has(new) }
  }
}

// Whether a list has one entry for each of these items that's filed in it, and no other.
spec fn are_filed(tables: Tables, filing: Filing, handled: [Item], entries: [Entry]) -> Bool {
  has_no_repeats(entries) and every entry: Entry {
    entries.has(entry) == (is_filed_as(tables, filing, entry) and handled.has(entry.item))
  }
}

proof fn first_seeds(tables: Tables, input: [[u32]], found: Set<Item>) {
  require input.size == 0
  require every item: Item {
    found.has(item) == is_prediction(tables, start_symbol, 0, item)
  }

  claim are_items(tables, input, found), has_seeds(tables, input, found)

  prove every item in found { is_item(tables.rules, input, item.slot, 0, 0) } by {
    items.start_is_item(tables, input, item.slot)
  }
}

proof fn next_seeds(
  tables: Tables,
  input: [[u32]],
  matched: [u32],
  scanning: [Entry],
  found: Set<Item>,
) {
  require are_entries(tables, input, input.size, :scanning, scanning)
  require every item: Item {
    found.has(item) == any terminal in matched { is_advanced(scanning, terminal, item) }
  }

  spec longer = input + [matched]
  claim are_items(tables, longer, found), has_seeds(tables, longer, found)

  prove every item: Item { found.has(item) == is_seed(tables, longer, item) } by {
    items.items_stay(tables.rules, input, matched, item.slot - 1, item.origin, input.size)
  }

  prove every item in found {
    is_item(tables.rules, longer, item.slot, item.origin, longer.size)
  } by {
    if tables.slots.get(item.slot - 1)?.next is some(:terminal(terminal)) {
      items.scanned_is_item(tables, longer, item.slot - 1, item.origin, input.size, terminal)
    }
  }
}

proof fn columns_stay(tables: Tables, input: [[u32]], matched: [u32], columns: [Column]) {
  require are_columns(tables, input, columns), columns.size == input.size + 1
  claim are_columns(tables, input + [matched], columns)

  prove every end in 0..columns.size {
    every item: Item {
      is_item(tables.rules, input + [matched], item.slot, item.origin, end)
        == is_item(tables.rules, input, item.slot, item.origin, end)
    }
  } by {
    items.items_stay(tables.rules, input, matched, item.slot, item.origin, end)
  }
}

proof fn steps_are_sound(
  tables: Tables,
  input: [[u32]],
  earlier: [Column],
  item: Item,
  before: Set<Item>,
  found: Set<Item>,
) {
  require earlier.size == input.size, are_columns(tables, input, earlier)
  require are_items(tables, input, before), before.has(item)
  require every new in found { before.has(new) or follows(tables, earlier, item, new) }
  claim are_items(tables, input, found)

  prove every new: Item {
    if follows(tables, earlier, item, new) {
      is_item(tables.rules, input, new.slot, new.origin, input.size)
    }
  } by {
    step_is_sound(tables, input, earlier, item, new)
  }
}

proof fn step_is_sound(tables: Tables, input: [[u32]], earlier: [Column], item: Item, new: Item) {
  spec here = input.size

  require earlier.size == here, are_columns(tables, input, earlier)
  require is_item(tables.rules, input, item.slot, item.origin, here),
    follows(tables, earlier, item, new)

  claim is_item(tables.rules, input, new.slot, new.origin, here)

  slot = tables.slots[item.slot]
  if slot.next is some(:nonterminal(symbol)) {
    if is_prediction(tables, symbol, here, new) {
      items.predicted_is_item(tables, input, item.slot, item.origin, here, symbol, new.slot)
    } else {
      items.nullable_spans(tables.rules, input, symbol, here)
      items.completed_is_item(tables, input, item.slot, item.origin, here, symbol, here)
    }
  }

  if slot.next is none {
    head = tables.rules[slot.rule].head
    items.completed_is_item(tables, input, new.slot - 1, new.origin, item.origin, head, here)
  }
}

// A column that has its seeds, and all that follows from each of its items, has every item.
proof fn nothing_is_missed(tables: Tables, input: [[u32]], earlier: [Column], found: Set<Item>) {
  require is_closed(tables, input, earlier, found)
  claim every item: Item {
    if is_item(tables.rules, input, item.slot, item.origin, input.size) { found.has(item) }
  }

  prove every item: Item {
    if is_item(tables.rules, input, item.slot, item.origin, input.size) { found.has(item) }
  } by {
    prove every stack: Stack {
      if stack.shows(tables.rules, input, item.slot, item.origin, input.size) { found.has(item) }
    } by {
      if stack is :on(below, top) { top_is_found(tables, input, earlier, found, below, top) }
    }
  }
}

spec fn is_closed(tables: Tables, input: [[u32]], earlier: [Column], found: Set<Item>) -> Bool {
  earlier.size == input.size
    and input.size < 1 << 32
    and are_columns(tables, input, earlier)
    and has_seeds(tables, input, found)
    and every item in found { is_handled(tables, earlier, item, found) }
}

proof fn top_is_found(
  tables: Tables,
  input: [[u32]],
  earlier: [Column],
  found: Set<Item>,
  below: Stack,
  top: Derivation,
) {
  require is_closed(tables, input, earlier, found)
  require Stack.on(below, top).is_valid(tables.rules, input),
    below.end() + top.length() == input.size
  decreases below.weight() + top.weight()
  claim has_top(tables, below, top, found)

  items.top_is_item(tables, input, below, top)
  if top is :begin(_) {
    if below is :on(lower, parent) { top_is_found(tables, input, earlier, found, lower, parent) }
  }

  if top is :token(before) { items.top_is_item(tables, input, below, before) }

  if top is :phrase(before, inner) {
    items.top_is_item(tables, input, below, before)
    if inner.length() == 0 {
      top_is_found(tables, input, earlier, found, below, before)
    } else {
      items.whole_is_usable(tables.rules, inner)
      items.top_is_item(tables, input, :on(below, before), inner)
      top_is_found(tables, input, earlier, found, :on(below, before), inner)
    }
  }
}

spec fn top_item(tables: Tables, below: Stack, top: Derivation) -> Item {
  require slot_of(tables.rules, top) < 1 << 32, below.end() < 1 << 32

  Item { slot: u32(slot_of(tables.rules, top)), origin: u32(below.end()) }
}

proof fn scanning_is_exact(tables: Tables, input: [[u32]], scanning: [Entry]) {
  require are_entries(tables, input, input.size, :scanning, scanning), input.size < 1 << 32
  claim every terminal: u32 {
    (any entry in scanning { entry.symbol == terminal })
      == begins_sentence(tables.rules, input + [[terminal]])
  }

  prove every symbol: u32 {
    if begins_sentence(tables.rules, input + [[symbol]]) {
      any entry in scanning { entry.symbol == symbol }
    }
  } by {
    items.prediction_is_exact(tables, input, symbol)
    prove every slot in 0..tables.slots.size {
      every origin in 0..=input.size {
        if items.awaits(tables, input, symbol, slot, origin) {
          any entry in scanning { entry.symbol == symbol }
        }
      }
    } by {
      prove scanning.has(Entry { symbol, item: Item { slot: u32(slot), origin: u32(origin) } })
    }
  }
}

proof fn completion_is_exact(tables: Tables, input: [[u32]], entries: [Entry]) {
  require is_in_order(entries)
  require every entry: Entry {
    entries.has(entry)
      == (entry.symbol == start_symbol and belongs(tables, input, input.size, :finished, entry))
  }

  spec is_found = entries.first()?.item.origin == 0
  claim is_found == is_sentence(tables.rules, input)

  if is_found {
    prove entries.has(entries[0])
    items.item_facts(tables, input, entries[0].item.slot, 0, input.size)
  }

  prove every whole: Derivation {
    if whole.parses(tables.rules, input) { is_found }
  } by {
    items.whole_is_usable(tables.rules, whole)
    items.top_is_item(tables, input, :bottom, whole)
    prove entries.has(Entry { symbol: start_symbol, item: top_item(tables, :bottom, whole) })
  }
}

spec fn has_under_way(tables: Tables, entries: [Entry], item: Item) -> Bool {
  tables.slots.get(item.slot) is some(slot)
    and slot.dot > 0
    and any entry in entries { entry.item == item }
}

proof fn waiting_are_under_way(chart: Chart, end: Int) {
  require 0 <= end < chart.columns.size

  spec waiting = chart.columns[end].waiting
  claim every item: Item {
    has_under_way(chart.tables, waiting, item) == chart.is_under_way(item, end)
  }

  prove every item: Item {
    if chart.is_under_way(item, end) { has_under_way(chart.tables, waiting, item) }
  } by {
    if chart.tables.slots.get(item.slot)?.next is some(:nonterminal(symbol)) {
      prove waiting.has(Entry { symbol, item })
    }
  }
}
