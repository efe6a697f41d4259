import big { Nat }
import earley { Forest, NegativeCost }
import ./notation { forest_of }
import ./priced {
  at_most_three_deep, english, english_costs, first_rule_by_width, sum_and_product, tiny_or_vast,
  with_tighter_product,
}
import ./stop { Stop }

// Each entry has the cost, the rule's position and the span.
fn listing(forest: Forest, costs: [Int]) -> List<Text> {
  forest
    .phrases_by_cost(phrase => costs[phrase.rule])
    .map(each => "{each.cost}: {each.phrase.rule}@{each.phrase.start}-{each.phrase.end}")
}

test "each phrase is listed at the cost of the cheapest reading that has it" {
  expect listing(forest_of(english, "nvnpn"), english_costs) == [
    "6: 4@0-1", "6: 0@0-5", "6: 1@1-3", "6: 2@1-5", "6: 4@2-3", "6: 5@3-5", "6: 4@4-5", "7: 1@1-5",
    "7: 3@2-5",
  ]
}

test "listing phrases fails if one of them has a negative cost" {
  costs = [0, 1, 2, -1, 1, 0]
  forest = forest_of(english, "nvnpnpn")
  expect listing(forest, costs) fails NegativeCost { rule: 3, start: 2, end: 5, .. }
  expect listing(forest_of(english, "nvn"), costs)
    == ["3: 4@0-1", "3: 0@0-3", "3: 1@1-3", "3: 4@2-3"]

  without = listing(try forest.filter(phrase => phrase.rule != 3), costs)
  expect without.size == 10 and without.all(entry => entry.starts_with("9: "))
}

test "a tree that precedence has removed doesn't make its phrases cheaper" {
  kept = try with_tighter_product(sum_and_product())
  expect kept.phrases_by_cost(first_rule_by_width).map(each => "{each.cost}").join(" ")
    == "5 5 5 5 5"
}

test "a phrase is listed once, though a cycle repeats it or a filter copies it" {
  looped = forest_of("S -> S; S -> a", "a")
  expect listing(looped, [1, 2]) == ["2: 1@0-1", "3: 0@0-1"]
  expect listing(try at_most_three_deep(looped), [1, 2]) == ["2: 1@0-1", "3: 0@0-1"]
}

test "a free cycle doesn't keep dearer phrases off the list" {
  expect listing(forest_of("S -> S; S -> a; S -> A; A -> a", "a"), [0, 2, 0, 5])
    == ["2: 0@0-1", "2: 1@0-1", "5: 2@0-1", "5: 3@0-1"]
}

test "a dear empty phrase need only be used once" {
  expect listing(forest_of("S -> AAa; x: A ->; y: A ->", "a"), [0, 1, 3])
    == ["2: 1@0-0", "2: 0@0-1", "4: 2@0-0"]
}

test "a phrase's cost is exact beyond 128 bits" {
  forest = tiny_or_vast()
  listed = forest.phrases_by_cost(phrase => if phrase.label == "foot" { 1 << 62 } else { 0 })
  expect listed.map(each => each.cost)
    == [Nat.zero()].list() + List.filled(41, Nat.from_u64(1).shl(142))
}

test "listing phrases passes its closure's failure on" {
  expect forest_of("S -> a", "a").phrases_by_cost(_ => fail Stop {}) fails Stop { .. }
}
