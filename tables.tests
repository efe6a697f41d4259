// S -> A B;  S -> A B;  A -> ;  A -> t;  B -> A A;  B -> C;  C -> t C;  D -> B t
fn sample() -> Tables {
  rules: List<(u32, List<Symbol>)> = [
    (0, [:nonterminal(1), :nonterminal(2)]),
    (0, [:nonterminal(1), :nonterminal(2)]),
    (1, []),
    (1, [:terminal(0)]),
    (2, [:nonterminal(1), :nonterminal(1)]),
    (2, [:nonterminal(3)]),
    (3, [:terminal(0), :nonterminal(3)]),
    (4, [:nonterminal(2), :terminal(0)]),
  ]

  names: List<Text> = ["S", "A", "B", "C", "D"]
  Tables.new(names, rules.map(((head, body)) => Rule { head, body, label: "" }))
}

test "a nonterminal is nullable if all the symbols of one of its rules are" {
  expect sample().nonterminals.map(each => each.is_nullable) == [true, true, true, false, false]
}

test "repeated rules and those that can't be finished are never predicted" {
  tables = sample()
  predicted = tables.nonterminals.flat_map(each => each.first_slots)
  expect predicted.map(slot => Int(tables.slots[slot].rule)) == [0, 2, 3, 4, 7]
}
