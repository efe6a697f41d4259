import earley { Grammar }
import ./notation { grammar_of }

test "a name with no rules, or whose rules never end, is unproductive" {
  expect grammar_of("S -> aS; S ->").unproductive_names().is_empty()
  expect grammar_of("S -> a; S -> X; S -> L; L -> aL").unproductive_names() == ["X", "L"]
  expect grammar_of("S -> AB; A -> a; B -> S").unproductive_names() == ["S", "B"]
  expect Grammar<Char>.new("S", []).unproductive_names() == ["S"]
}
