import earley { Forest, NegativeCost, Phrase, RankedTree }
import ./notation { forest_of, written }
import ./priced {
  at_most_three_deep, english, english_costs, first_ranked, first_rule_by_width, sum_and_product,
  tiny_or_vast,
}
import ./stop { Stop }

// Writes out the first three trees.
fn ranking(forest: Forest, input: Str, cost: fn(Phrase) -> Int) -> List<Text> {
  first_ranked(forest, 3, cost).map(each => "{each.cost} {written(each.tree, input)}")
}

fn all_costs(forest: Forest, costs: [Int]) -> Text {
  forest.trees_by_cost(phrase => costs[phrase.rule]).map(each => "{each.cost}").join(" ")
}

fn count_different(ranked: [RankedTree]) -> Size {
  Set.of(ranked.map(each => each.tree.phrases().map(phrase => (phrase.start, phrase.end)))).size
}

test "an English sentence's readings come cheapest first, with exact costs" {
  forest = forest_of(english, "nvnpn")
  (high, low) = ("(S (N n) (V (V v (N n)) (P p (N n))))", "(S (N n) (V v (N (N n) (P p (N n)))))")
  expect ranking(forest, "nvnpn", phrase => english_costs[phrase.rule]) == ["6 {high}", "7 {low}"]
  expect ranking(forest, "nvnpn", phrase => [0, 1, 2, 3, 9_000_000_000_000_000_000, 0][phrase.rule])
    == ["27000000000000000003 {high}", "27000000000000000004 {low}"]

  longer = forest_of(english, "nvnpnpn")
  expect all_costs(longer, english_costs) == "9 10 10 11 11"
  expect all_costs(longer, [0, 1, 4, 3, 1, 0]) == "11 11 12 12 13"
}

test "the ranking ends, and stays ended" {
  forest = forest_of("S -> SS; S -> a", "a".repeat(8))
  var ranked = forest.trees_by_cost(first_rule_by_width)
  for _ in 0..429 { expect ranked.next() is not none }
  expect ranked.next() is none and ranked.next() is none
}

test "ranking fails before its first tree if a phrase of the forest has a negative cost" {
  costs = [0, 1, 2, -1, 1, 0]
  forest = forest_of(english, "nvnpnpn")
  expect forest.trees_by_cost(phrase => costs[phrase.rule]) fails NegativeCost {
    rule: 3,
    start: 2,
    end: 5,
    ..,
  }

  expect all_costs(forest_of(english, "nvn"), costs) == "3"
  expect all_costs(try forest.filter(phrase => phrase.rule != 3), costs) == "9"
}

test "a cost can depend on the span" {
  expect ranking(sum_and_product(), "n+n*n", first_rule_by_width)
    == ["3 (E (E (E n) + (E n)) * (E n))", "5 (E (E n) + (E (E n) * (E n)))"]
}

test "a cycle is paid for each time round" {
  looped = forest_of("S -> S; S -> a", "a")
  expect ranking(looped, "a", phrase => [1, 2][phrase.rule])
    == ["2 (S a)", "3 (S (S a))", "4 (S (S (S a)))"]
  expect all_costs(try at_most_three_deep(looped), [1, 2]) == "2 3 4"
}

test "a free cycle's trees come smallest first, and keep dearer ones from coming" {
  free = forest_of("S -> S; S -> a; S -> A; A -> a", "a")
  costs = [0, 2, 0, 5]
  expect ranking(free, "a", phrase => costs[phrase.rule])
    == ["2 (S a)", "2 (S (S a))", "2 (S (S (S a)))"]
  expect first_ranked(free, 100, phrase => costs[phrase.rule]).count(each => "{each.cost}" == "2")
    == 100
}

test "an empty phrase that's used twice is paid for twice" {
  expect all_costs(forest_of("S -> AAa; x: A ->; y: A ->", "a"), [0, 1, 3]) == "2 4 4 6"
}

test "a tie goes to the tree with fewer phrases, though it has more of the forest's nodes" {
  forest = forest_of("S -> A; A -> B; B -> C; C -> D; D -> F; F -> a; S -> EEEEa; E ->", "a")
  expect ranking(forest, "a", _ => 0) == ["0 (S (E) (E) (E) (E) a)", "0 (S (A (B (C (D (F a))))))"]
}

test "a tree doesn't wait for a vast one that ties with it" {
  expect written((try tiny_or_vast().trees_by_cost(_ => 0).first()).tree, "") == "(0)"
}

test "of all the bracketings of 128 tokens, the balanced one is first, and 8,064 tie for second" {
  ranked = first_ranked(forest_of("S -> SS; S -> a", "a".repeat(128)), 8066, first_rule_by_width)
  expect ranked[0].tree.phrases().all(phrase => 128 % (phrase.end - phrase.start) == 0)
  expect ranked.map(each => "{each.cost}").join(" ") == "896 {"897 ".repeat(8064)}898"
  expect count_different(ranked) == 8066
}

test "the first thousand of countless ties are all different" {
  pairs = forest_of("S -> SS; S -> a", "a".repeat(128))
  expect count_different(first_ranked(pairs, 1000, _ => 0)) == 1000
}

test "ranking passes its closure's failure on" {
  expect forest_of("S -> a", "a").trees_by_cost(_ => fail Stop {}) fails Stop { .. }
}
