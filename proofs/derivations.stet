// Why the forest has each derivation of the input, and nothing else.
//
// The first definitions say what the reader adds for each span. The lemmas then show that every
// span that it reaches is in the chart, and that its node has just that span's derivations.

part of derivations

spec fn is_row(source: Chart, row: Row<Span>) -> Bool {
  opaque
  is_node_for(source, row.key, row.node)
    and has_no_repeats(row.ways)
    and every way: Way<Span> { row.ways.has(way) == is_way_of(source, row.key, way) }
}

spec fn is_node_for(source: Chart, span: Span, node: Node) -> Bool {
  node.start == span.start and node.end == span.end and match span.subject {
    :token => node.kind is :token
    :nonterminal(_) => node.kind is :nonterminal
    :prefix(slot) => node.kind is :prefix(dot) and source.tables.slots.get(slot)?.dot == dot
  }
}

spec fn is_way_of(source: Chart, span: Span, way: Way<Span>) -> Bool {
  match span.subject {
    :token => false
    :prefix(slot) => is_split(source, Item { slot, origin: span.start }, span.end, way)
    :nonterminal(number) => any slot: u32 {
      finishes(source, slot, number, span.start, span.end)
        and is_split(source, Item { slot, origin: span.start }, span.end, way)
    }
  }
}

// Whether the chart has an item at this slot that finishes a nonterminal over these tokens.
spec fn finishes(source: Chart, slot: u32, number: u32, start: u32, end: u32) -> Bool {
  belongs(source.tables, source.input, end, :finished, Entry {
    symbol: number,
    item: Item { slot, origin: start },
  })
}

spec fn is_finished(source: Chart, number: u32, start: u32, end: u32) -> Bool {
  any slot: u32 { finishes(source, slot, number, start, end) }
}

spec fn is_split(source: Chart, item: Item, end: u32, way: Way<Span>) -> Bool {
  slot = source.tables.slots.get(item.slot) else return false
  if way.rule != slot.rule { return false }
  if slot.dot == 0 { return way.prefix is none and way.last is none }
  if item.slot == 0 { return false }

  before = Item { slot: item.slot - 1, origin: item.origin }
  match source.tables.slots[before.slot].next {
    none => false
    some(:terminal(_)) => {
      end > 0
        and way == way_after(source, before, Span { subject: :token, start: u32(end - 1), end })
    }
    some(:nonterminal(number)) if slot.dot == 1 => {
      way == way_after(source, before, Span {
        subject: :nonterminal(number),
        start: item.origin,
        end,
      })
    }
    some(:nonterminal(number)) => is_middle_split(source, before, number, end, way)
  }
}

spec fn is_middle_split(
  source: Chart,
  before: Item,
  number: u32,
  end: u32,
  way: Way<Span>,
) -> Bool {
  start = way.last?.start else return false
  way == way_after(source, before, Span { subject: :nonterminal(number), start, end })
    and source.is_under_way(before, start)
    and is_finished(source, number, start, end)
}

spec fn way_after(source: Chart, before: Item, last: Span) -> Way<Span> {
  slot = source.tables.slots.get(before.slot) else return Way { rule: 0, prefix: none, last }
  prefix = Span { subject: :prefix(before.slot), start: before.origin, end: last.start }
  Way { rule: slot.rule, prefix: if slot.dot > 0 { prefix } else { none }, last }
}

spec fn are_finished_from(
  source: Chart,
  number: u32,
  start: u32,
  end: u32,
  entries: [Entry],
) -> Bool {
  end <= source.input.size
    and is_in_order(entries)
    and has_no_repeats(entries)
    and every entry: Entry {
      entries.has(entry)
        == (entry.symbol == number
          and entry.item.origin >= start
          and belongs(source.tables, source.input, end, :finished, entry))
    }
}

proof fn entries_give_the_ways(source: Chart, span: Span, entries: [Entry], done: Int) {
  require span.subject is :nonterminal(number)
    and are_finished_from(source, number, span.start, span.end, entries)
  require 0 <= done <= entries.size, done == entries.size or entries[done].item.origin > span.start
  claim if every entry in entries[..done] { entry.item.origin == span.start } {
    every way: Way<Span> {
      is_way_of(source, span, way)
        == any at in 0..done { is_split(source, entries[at].item, span.end, way) }
    }
  }
}

// Two items that finish the same span have different rules.
proof fn rule_is_new(source: Chart, span: Span, entries: [Entry], done: Int) {
  require span.subject is :nonterminal(number)
    and are_finished_from(source, number, span.start, span.end, entries)
  require 0 <= done < entries.size, entries[done].item.origin <= span.start
  require every entry in entries[..done] { entry.item.origin == span.start }

  spec slots = source.tables.slots
  claim entries[done].item.origin == span.start
  claim every at in 0..done {
    slots.get(entries[at].item.slot)?.rule != slots.get(entries[done].item.slot)?.rule
  }
}

proof fn entries_give_the_middles(
  source: Chart,
  before: Item,
  number: u32,
  end: u32,
  entries: [Entry],
) {
  require are_finished_from(source, number, before.origin, end, entries)
  claim every entry in entries {
    entry.symbol == number
      and entry.item.origin <= end
      and is_finished(source, number, entry.item.origin, end)
  }

  claim every start: u32 {
    if source.is_under_way(before, start) and is_finished(source, number, start, end) {
      any entry in entries { entry.item.origin == start }
    }
  }
}

// Whether the chart has an item for a span.
spec fn is_in_chart(source: Chart, span: Span) -> Bool {
  match span.subject {
    :token => span.end == span.start + 1
    :nonterminal(number) => is_finished(source, number, span.start, span.end)
    :prefix(slot) => {
      source.tables.slots.get(slot) is some(place)
        and place.dot > 0
        and is_item(source.tables.rules, source.input, slot, span.start, span.end)
    }
  }
}

// Whether this is one of a span's derivations.
spec fn stands_for(source: Chart, span: Span, derivation: Derivation) -> Bool {
  rules = source.tables.rules
  covers(rules, source.input, derivation, slot_of(rules, derivation), span.start, span.end)
    and match span.subject {
      :token => false
      :nonterminal(number) => derivation.derives(rules, number)
      :prefix(slot) => slot_of(rules, derivation) == slot
    }
}

// Whether this slot's item is one that the span's ways come from.
spec fn is_slot_of(source: Chart, span: Span, slot: u32) -> Bool {
  match span.subject {
    :token => false
    :nonterminal(number) => finishes(source, slot, number, span.start, span.end)
    :prefix(own) => slot == own and is_in_chart(source, span)
  }
}

// Whether a way leads to a derivation, if each child's node has the derivations of its span.
spec fn leads_to(source: Chart, way: Way<Span>, derivation: Derivation) -> Bool {
  if way.rule != derivation.rule() { return false }
  last = way.last else return derivation is :begin(_)
  match derivation {
    :begin(_) => false
    :token(before) => last.subject is :token and prefix_stands_for(source, way, before)
    :phrase(before, inner) =>
      stands_for(source, last, inner) and prefix_stands_for(source, way, before)
  }
}

spec fn prefix_stands_for(source: Chart, way: Way<Span>, before: Derivation) -> Bool {
  if way.prefix is some(prefix) { stands_for(source, prefix, before) } else { before is :begin(_) }
}

// Whether a way's children are in the chart, and cover its item's tokens one after the other.
spec fn is_sound(source: Chart, item: Item, end: u32, way: Way<Span>) -> Bool {
  slots = source.tables.slots
  slot = slots.get(item.slot) else return false
  last = way.last else return slot.dot == 0 and way.prefix is none and item.origin == end
  item.slot > 0
    and slot.dot > 0
    and way == way_after(source, Item { slot: item.slot - 1, origin: item.origin }, last)
    and is_item(source.tables.rules, source.input, item.slot - 1, item.origin, last.start)
    and (slot.dot > 1 or last.start == item.origin)
    and last.end == end
    and is_in_chart(source, last)
    and match slots[item.slot - 1].next {
      none => false
      some(:nonterminal(number)) => last.subject == :nonterminal(number)
      some(:terminal(terminal)) => {
        last.subject is :token
          and if source.input.get(last.start) is some(matched) { matched.has(terminal) }
      }
    }
}

// The way that one of an item's derivations takes.
spec fn way_for(source: Chart, item: Item, end: u32, derivation: Derivation) -> Way<Span> {
  require item.origin + derivation.length() == end, item.slot > 0 or derivation is :begin(_)

  match derivation {
    :begin(rule) => Way { rule, prefix: none, last: none }
    :token(_) => {
      last = Span { subject: :token, start: u32(end - 1), end }
      way_after(source, Item { slot: item.slot - 1, origin: item.origin }, last)
    }
    :phrase(_, inner) => {
      subject = Subject.nonterminal(inner.head(source.tables.rules))
      last = Span { subject, start: u32(end - inner.length()), end }
      way_after(source, Item { slot: item.slot - 1, origin: item.origin }, last)
    }
  }
}

proof fn derivation_has_split(source: Chart, item: Item, end: u32, derivation: Derivation) {
  spec rules = source.tables.rules

  require is_item(rules, source.input, item.slot, item.origin, end)
  require covers(rules, source.input, derivation, item.slot, item.origin, end)

  spec way = way_for(source, item, end, derivation)
  claim is_split(source, item, end, way),
    is_sound(source, item, end, way),
    leads_to(source, way, derivation)

  items.item_facts(source.tables, source.input, item.slot, item.origin, end)
  slot_describes(rules, source.tables.slots, derivation)
  if derivation is :token(before) | :phrase(before, _) {
    middle = item.origin + before.length()
    slot_describes(rules, source.tables.slots, before)
    items.sibling_is_item(source.tables, source.input, item.slot, item.origin, end, before)
    prove prefix_stands_for(source, way, before)
    if derivation is :phrase(_, inner) {
      slot_describes(rules, source.tables.slots, inner)
      items.inner_is_item(source.tables, source.input, item.slot - 1, item.origin, middle, inner)
    }
  }
}

proof fn split_is_sound(source: Chart, item: Item, end: u32, way: Way<Span>) {
  spec rules = source.tables.rules

  require is_item(rules, source.input, item.slot, item.origin, end),
    is_split(source, item, end, way)

  claim is_sound(source, item, end, way)

  // Where the reader takes the only split without looking, some derivation shows that it's there.
  slot_neighbors(rules, source.tables.slots, item.slot)
  prove every derivation: Derivation {
    if covers(rules, source.input, derivation, item.slot, item.origin, end) {
      is_sound(source, item, end, way)
    }
  } by {
    derivation_has_split(source, item, end, derivation)
  }
}

proof fn split_has_derivation(
  source: Chart,
  item: Item,
  end: u32,
  way: Way<Span>,
  derivation: Derivation,
) {
  spec rules = source.tables.rules

  require is_item(rules, source.input, item.slot, item.origin, end)
  require source.tables.slots.get(item.slot)?.rule == way.rule
  require is_sound(source, item, end, way), leads_to(source, way, derivation)

  claim covers(rules, source.input, derivation, item.slot, item.origin, end)

  items.item_facts(source.tables, source.input, item.slot, item.origin, end)
}

// Whether a way's children are in the chart, and cover the span's tokens one after the other.
spec fn fits_span(source: Chart, span: Span, way: Way<Span>) -> Bool {
  slots = source.tables.slots
  if span.subject is :prefix(slot) and slots.get(slot)?.rule != way.rule { return false }
  last = way.last
    else return way.prefix is none and span.subject is :nonterminal(_) and span.start == span.end

  if last.subject is :prefix(_) or last.end != span.end or not is_in_chart(source, last) {
    return false
  }

  prefix = way.prefix else return last.start == span.start
  prefix.subject is :prefix(before)
    and slots.get(before)?.rule == way.rule
    and prefix.start == span.start
    and prefix.end == last.start
    and is_in_chart(source, prefix)
}

proof fn way_is_sound(source: Chart, span: Span, way: Way<Span>) {
  require is_in_chart(source, span), is_way_of(source, span, way)

  spec goal = fits_span(source, span, way) and every derivation: Derivation {
    if leads_to(source, way, derivation) { stands_for(source, span, derivation) }
  }

  claim goal

  prove every slot: u32 {
    if is_slot_of(source, span, slot)
        and is_split(source, Item { slot, origin: span.start }, span.end, way) {
      goal
    }
  } by {
    item = Item { slot, origin: span.start }
    split_is_sound(source, item, span.end, way)
    prove every derivation: Derivation {
      if leads_to(source, way, derivation) { stands_for(source, span, derivation) }
    } by {
      split_has_derivation(source, item, span.end, way, derivation)
    }
  }
}

proof fn derivation_has_way(source: Chart, span: Span, derivation: Derivation) {
  require is_in_chart(source, span), stands_for(source, span, derivation)
  claim any way: Way<Span> {
    is_way_of(source, span, way) and leads_to(source, way, derivation)
  }

  rules = source.tables.rules
  item = Item { slot: u32(slot_of(rules, derivation)), origin: span.start }
  if span.subject is :nonterminal(number) {
    items.whole_is_usable(rules, derivation)
    prove every slot: u32 {
      if finishes(source, slot, number, span.start, span.end) {
        finishes(source, item.slot, number, span.start, span.end)
      }
    } by {
      items.sibling_is_item(source.tables, source.input, slot, span.start, span.end, derivation)
    }
  }

  derivation_has_split(source, item, span.end, derivation)
}

proof fn span_has_derivation(source: Chart, span: Span) {
  require is_in_chart(source, span), span.subject is not :token

  spec goal = any derivation: Derivation { stands_for(source, span, derivation) }
  claim goal
}

spec fn is_reading(source: Chart, rows: [Row<Span>], layout: Layout) -> Bool {
  opaque
  layout.is_drawn_from(rows)
    and layout.is_connected()
    and is_in_chart(source, rows[0].key)
    and every row in rows { is_row(source, row) }
}

proof fn node_is_drawn(source: Chart, rows: [Row<Span>], layout: Layout, id: Int) {
  require is_reading(source, rows, layout), 0 <= id < rows.size
  claim rows.size == layout.nodes.size, is_node_for(source, rows[id].key, layout.nodes[id])
  claim layout.row(id).size == rows[id].ways.size, has_no_repeats(rows[id].ways)
  claim every way: Way<Span> {
    rows[id].ways.has(way) == is_way_of(source, rows[id].key, way)
  }

  claim every at, way in rows[id].ways { is_way(keys_of(rows), layout.row(id)[at], way) }
}

proof fn alternative_is_drawn(source: Chart, rows: [Row<Span>], layout: Layout, id: Int, at: Int) {
  require is_reading(source, rows, layout), 0 <= id < rows.size, 0 <= at < layout.row(id).size
  claim at < rows[id].ways.size, is_way_of(source, rows[id].key, rows[id].ways[at])
  claim is_way(keys_of(rows), layout.row(id)[at], rows[id].ways[at]), rows.size == layout.nodes.size
  claim if layout.row(id)[at].prefix is some(child) {
    is_node_for(source, rows[Int(child)].key, layout.nodes[Int(child)])
  }

  claim if layout.row(id)[at].last is some(child) {
    is_node_for(source, rows[Int(child)].key, layout.nodes[Int(child)])
  }
}

proof fn node_is_in_chart(source: Chart, rows: [Row<Span>], layout: Layout, id: Int) {
  require is_reading(source, rows, layout), 0 <= id < rows.size
  decreases id
  claim is_in_chart(source, rows[id].key)

  prove if id == 0 { is_in_chart(source, rows[0].key) } else { layout.has_parent(id) }

  prove every parent in 0..id {
    every at in 0..layout.row(parent).size {
      if layout.row(parent)[at].has_child(id) { is_in_chart(source, rows[id].key) }
    }
  } by {
    node_is_in_chart(source, rows, layout, parent)
    way_is_sound(source, rows[parent].key, rows[parent].ways[at])
  }
}

proof fn node_has_its_derivations(
  source: Chart,
  rows: [Row<Span>],
  layout: Layout,
  id: Int,
  derivation: Derivation,
) {
  require is_reading(source, rows, layout), 0 <= id < rows.size
  decreases derivation.weight()
  claim layout.has(id, derivation) == stands_for(source, rows[id].key, derivation)

  node_is_drawn(source, rows, layout, id)
  node_is_in_chart(source, rows, layout, id)
  prove every at in 0..layout.row(id).size {
    layout.gives(layout.row(id)[at], derivation) == leads_to(source, rows[id].ways[at], derivation)
  } by {
    alternative_is_drawn(source, rows, layout, id, at)
    if derivation is :token(before) | :phrase(before, _)
        and layout.row(id)[at].prefix is some(prefix) {
      node_has_its_derivations(source, rows, layout, Int(prefix), before)
    }

    if derivation is :phrase(_, inner) and layout.row(id)[at].last is some(last) {
      node_has_its_derivations(source, rows, layout, Int(last), inner)
    }
  }

  prove every way in rows[id].ways {
    if leads_to(source, way, derivation) { stands_for(source, rows[id].key, derivation) }
  } by {
    way_is_sound(source, rows[id].key, way)
  }

  if stands_for(source, rows[id].key, derivation) {
    derivation_has_way(source, rows[id].key, derivation)
  }
}

proof fn node_is_well_formed(source: Chart, rows: [Row<Span>], layout: Layout, id: Int) {
  require is_reading(source, rows, layout), 0 <= id < rows.size
  claim layout.is_well_formed_at(id)

  node_is_drawn(source, rows, layout, id)
  node_is_in_chart(source, rows, layout, id)
  row = layout.row(id)
  prove every at in 0..row.size {
    not layout.is_token(id) and layout.fits(layout.nodes[id], row[at])
  } by {
    alternative_is_drawn(source, rows, layout, id, at)
    way_is_sound(source, rows[id].key, rows[id].ways[at])
    if row[at].prefix is some(prefix) {
      prove every inner in 0..layout.row(Int(prefix)).size {
        layout.row(Int(prefix))[inner].rule == row[at].rule
      } by {
        alternative_is_drawn(source, rows, layout, Int(prefix), inner)
      }
    }
  }

  prove every later in 0..row.size {
    every earlier in 0..later { layout.differ(row[earlier], row[later]) }
  } by {
    alternative_is_drawn(source, rows, layout, id, earlier)
    alternative_is_drawn(source, rows, layout, id, later)
  }

  if row.size > 0 {
    prove layout.fits(layout.nodes[id], row[0]) and not layout.is_token(id)
  }
}

proof fn rows_have_every_derivation(source: Chart, rows: [Row<Span>], layout: Layout) {
  spec rules = source.tables.rules

  require language.is_sentence(rules, source.input),
    layout.is_drawn_from(rows),
    layout.is_connected()
  require rows[0].key
    == Span { subject: :nonterminal(start_symbol), start: 0, end: u32(source.input.size) }
  require every row in rows { is_row(source, row) }

  claim layout.is_well_formed(), layout.has_no_dead_ends(), layout.nodes[0].kind is :nonterminal
  claim every derivation: Derivation {
    layout.has(0, derivation) == derivation.parses(rules, source.input)
  }

  prove every whole: Derivation {
    if whole.parses(rules, source.input) { is_in_chart(source, rows[0].key) }
  } by {
    items.whole_is_usable(rules, whole)
    items.top_is_item(source.tables, source.input, :bottom, whole)
  }

  node_is_drawn(source, rows, layout, 0)
  prove every id in 0..rows.size { layout.is_well_formed_at(id) } by {
    node_is_well_formed(source, rows, layout, id)
  }

  prove every id in 0..rows.size {
    every derivation: Derivation {
      layout.has(id, derivation) == stands_for(source, rows[id].key, derivation)
    }
  } by {
    node_has_its_derivations(source, rows, layout, id, derivation)
  }

  prove every id in 0..rows.size { layout.is_token(id) or layout.is_alive(id) } by {
    node_is_drawn(source, rows, layout, id)
    node_is_in_chart(source, rows, layout, id)
    span_has_derivation(source, rows[id].key)
  }
}
