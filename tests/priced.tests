// Forests and costs that the tests on costs share.

import earley { Forest, Grammar, Level, Parser, Phrase, RankedTree, Rule }
import ./notation { fits, forest_of }

// N, V and P stand for NP, VP and PP.
pub const english = "S -> NV; V -> vN; V -> VP; N -> NP; N -> n; P -> pN"
pub const english_costs = [0, 1, 2, 3, 1, 0]

// A use of the first rule costs as many as the tokens that it covers, and the rest are free.
pub fn first_rule_by_width(phrase: Phrase) -> Int {
  if phrase.rule == 0 { phrase.end - phrase.start } else { 0 }
}

pub fn sum_and_product() -> Forest { forest_of("+: E -> E+E; *: E -> E*E; E -> n", "n+n*n") }

pub fn with_tighter_product(forest: Forest) -> Forest? {
  forest.filter_by_precedence([
    Level { associativity: :left, labels: ["+"] },
    Level { associativity: :left, labels: ["*"] },
  ])
}

pub fn at_most_three_deep(forest: Forest) -> Forest? {
  forest.filter_in_context(1, (depth, _) => depth + 1, (depth, _) => depth <= 3)
}

// The empty sentence has two trees here. Rule 0 makes one by itself, and the other has 4^40 empty
// phrases of the last rule at its foot.
pub fn tiny_or_vast() -> Forest {
  var rules: List<Rule<Char>> = [Rule { head: "0", body: [] }]
  for level in 0..40 {
    rules.push(Rule { head: "{level}", body: List.filled(4, :nonterminal("{level + 1}")) })
  }

  rules.push(Rule { head: "40", body: [], label: "foot" })
  Parser.new(Grammar.new("0", rules), fits).forest()
    else panic("the grammar has the empty sentence")
}

pub fn first_ranked(forest: Forest, limit: Size, cost: fn(Phrase) -> Int) -> List<RankedTree> {
  var ranked = forest.trees_by_cost(cost), found = List<RankedTree>()
  while found.size < limit and ranked.next() is some(next) { found.push(next) }
  found
}
