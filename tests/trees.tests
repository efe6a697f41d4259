import ./compare { described, listed }
import ./model { Model }
import ./notation { forest_of, written }
import ./stop { Stop }

fn readings(grammar: Str, input: Str) -> List<Text> {
  forest_of(grammar, input).trees().map(tree => written(tree, input)).sorted()
}

test "each tree can be written with brackets" {
  expect readings("E -> E+E; E -> a; E -> b", "a+b+a")
    == ["(E (E (E a) + (E b)) + (E a))", "(E (E a) + (E (E b) + (E a)))"]

  expect readings("S -> AA; A -> a; A ->", "a") == ["(S (A a) (A))", "(S (A) (A a))"]
  expect readings("S ->", "") == ["(S)"]
}

test "only_tree doesn't choose between readings" {
  expect forest_of("E -> E+E; E -> n", "n+n+n").only_tree() is none
  tree = try forest_of("add: E -> E+E; one: E -> n", "n+n").only_tree()
  expect tree.phrases().map(each => "{each.label} {each.start}") == ["one 0", "one 2", "add 0"]
}

test "a fold goes from left to right, and passes its closure's failure on" {
  tree = try forest_of("S -> aAb; A -> cc", "accb").only_tree()
  expect tree.fold(at => "{at}", (_, parts) => "[{parts.join("")}]") == "[0[12]3]"
  expect tree.fold(
    at => if at > 1 { fail Stop { position: at } } else { at },
    (_, _) => 0,
  ) fails Stop { position: 2 }
}

test "the list of trees ends, and stays ended" {
  forest = forest_of("S -> SS; S -> a", "a".repeat(8))
  var trees = forest.trees()
  for _ in 0..429 { expect trees.next() is not none }
  expect trees.next() is none and trees.next() is none
}

// A depth-first listing would go round one of these cycles forever, and never try the other.
test "no tree of an infinite family is put off forever" {
  (grammar, input) = each(("S -> AA; A -> A; A -> a", "aa"), ("S -> SS; S -> a; S ->", "a"))
  early = Set.of(described(listed(forest_of(grammar, input), 300)))
  expect described(Model.new(grammar, input).derivations(6)).all(small => early.has(small))
}
