import big { Nat }
import earley { Cheapest, NegativeCost }
import ./notation { forest_of, written }
import ./priced {
  at_most_three_deep, english, english_costs, first_rule_by_width, sum_and_product, tiny_or_vast,
  with_tighter_product,
}
import ./stop { Stop }

fn summary(kept: Cheapest) -> Text { "{kept.forest.count()} at {kept.cost}" }

test "keeping the cheapest leaves every tree that ties for the least cost" {
  forest = forest_of(english, "nvnpnpn")
  expect summary(forest.keep_cheapest(phrase => english_costs[phrase.rule])) == "1 at 9"

  kept = forest.keep_cheapest(phrase => [0, 1, 4, 3, 1, 0][phrase.rule])
  expect summary(kept) == "2 at 11"
  expect kept.forest.trees().all(tree => tree.phrases().all(phrase => phrase.rule != 2))
}

test "it matters whether precedence comes before or after keeping the cheapest" {
  kept = (try with_tighter_product(sum_and_product())).keep_cheapest(first_rule_by_width)
  expect summary(kept) == "1 at 5"
  expect written(try kept.forest.only_tree(), "n+n*n") == "(E (E n) + (E (E n) * (E n)))"
  expect with_tighter_product(sum_and_product().keep_cheapest(first_rule_by_width).forest) is none
}

test "a cycle is kept only if it's free" {
  looped = forest_of("S -> S; S -> a", "a")
  expect summary(looped.keep_cheapest(phrase => [1, 2][phrase.rule])) == "1 at 2"

  free = forest_of("S -> S; S -> a; S -> A; A -> a", "a")
  kept = free.keep_cheapest(phrase => [0, 2, 0, 5][phrase.rule])
  expect summary(kept) == "infinitely many at 2"
  expect "{(try at_most_three_deep(kept.forest)).count()}" == "3"

  // This would fail if any tree with an A were left.
  expect kept.forest.keep_cheapest(phrase => if phrase.head == "A" { -1 } else { 0 }) succeeds
}

test "of all the bracketings of 128 tokens, one is the cheapest, unless they're all free" {
  pairs = forest_of("S -> SS; S -> a", "a".repeat(128))
  expect summary(pairs.keep_cheapest(first_rule_by_width)) == "1 at 896"
  expect summary(pairs.keep_cheapest(_ => 0)) == "{pairs.count()} at 0"
}

test "the least cost is exact beyond 128 bits" {
  vast = try tiny_or_vast().filter(phrase => phrase.rule != 0)
  kept = vast.keep_cheapest(phrase => if phrase.label == "foot" {
    1 << 62
  } else {
    Int(phrase.rule == 1)
  })

  expect kept.cost == Nat.from_u64(1).shl(142).add(Nat.from_u64(1))
}

test "a negative cost only fails if its phrase is in the forest" {
  costs = [0, 1, 2, -1, 1, 0]
  forest = forest_of(english, "nvnpnpn")
  expect forest.keep_cheapest(phrase => costs[phrase.rule]) fails NegativeCost {
    rule: 3,
    head: "N",
    label: "",
    start: 2,
    end: 5,
  }

  expect summary(forest_of(english, "nvn").keep_cheapest(phrase => costs[phrase.rule])) == "1 at 3"

  without = try forest.filter(phrase => phrase.rule != 3)
  expect summary(without.keep_cheapest(phrase => costs[phrase.rule])) == "1 at 9"
}

test "a negative cost's message names the phrase" {
  problem = NegativeCost { rule: 3, head: "NP", label: "", start: 2, end: 5 }
  expect "{problem}" == "rule 3 (NP) has a negative cost from token 2 up to 5"
  expect "{NegativeCost { ..problem, label: "low" }}".starts_with("rule 3 (NP, labeled low) has")
}

test "keeping the cheapest passes its closure's failure on" {
  expect forest_of("S -> a", "a").keep_cheapest(_ => fail Stop {}) fails Stop { .. }
}
