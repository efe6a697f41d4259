import earley { Node, Phrase }
import ./notation { forest_of, parser_after }

test "only a sentence has a forest, and the parser can go on after giving one" {
  var parser = parser_after("S -> ab; S -> abc", "a")
  expect parser.forest() is none
  parser.feed('b')
  short = try parser.forest()
  parser.feed('c')
  long = try parser.forest()
  expect short.node(short.root()).end == 2 and long.node(long.root()).end == 3
}

test "an alternative has a rule's last symbol, and a prefix for the rest" {
  sums = forest_of("add: E -> E+E; E -> n", "n+n+n")
  root = sums.root()
  expect sums.node(root) == Node { kind: :nonterminal, start: 0, end: 5 }
  expect sums.alternatives(root).size == 2

  first = sums.alternatives(root)[0]
  expect sums.phrase(root, first) == Phrase { rule: 0, head: "E", label: "add", start: 0, end: 5 }
  expect sums.node(try first.prefix) == Node { kind: :prefix(2), start: 0, end: 2 }
  expect sums.node(try first.last) == Node { kind: :nonterminal, start: 2, end: 5 }

  plus = try sums.alternatives(try first.prefix)[0].last
  expect sums.node(plus) == Node { kind: :token, start: 1, end: 2 }
  expect sums.alternatives(plus).is_empty()
}

test "a nonterminal that derives itself is a cycle" {
  looped = forest_of("S -> S; S -> a", "a")
  expect looped.node_count() == 2
  expect looped.alternatives(looped.root()).any(each => each.last == looped.root())
}

test "a forest is ambiguous if it has a second tree" {
  expect not forest_of("E -> E+E; E -> n", "n+n").is_ambiguous()
  expect forest_of("E -> E+E; E -> n", "n+n+n").is_ambiguous()
  expect forest_of("S -> a; S -> b", "?").is_ambiguous()
  expect not forest_of("S -> a; S -> a", "a").is_ambiguous()
}

// Without prefix nodes, these rules would need on the order of n^6 alternatives.
test "a long rule doesn't make the forest more than cubic" {
  n = each(10, 20, 40)
  dense = forest_of("S -> SSSSS; S -> SS; S -> a", "a".repeat(n))
  expect dense.node_count() <= 4 * n * n and dense.alternative_count() <= n * n * n
}

fn count_of(grammar: Str, input: Str) -> Text { "{forest_of(grammar, input).count()}" }

test count_of {
  "S ->", ""                               => "1"
  "S -> SS; S -> a", "aaaaa"               => "14"
  "S -> SSS; S -> SS; S -> b", "bbbbb"     => "38"
  "S -> AAAA; A -> a; A ->", "aa"          => "6"
  "S -> a; S -> a", "a"                    => "1"
  "noun: S -> a; verb: S -> a", "a"        => "2"
  "S -> S; S -> a", "a"                    => "infinitely many"
  "S -> SS; S ->", ""                      => "infinitely many"
  "S -> aa; S -> Ab; A -> A; A -> a", "aa" => "1"
}

test "a count can be too large for any machine word" {
  // This is the 50th Catalan number.
  expect count_of("S -> SS; S -> a", "a".repeat(51)) == "1978261657756160653623774456"
}
