// Parses with some of a grammar's terminals switched off.

import earley { Grammar, Level, Parser, Refused, Rule, Symbol }
import ./precedence/groupings { groupings, level }
import ./notation { forest_of, parser_after }

// Each rule's head, body and label.
const query_rules: List<(Text, Text, Text)> = [
  ("Q", "select id from id W L", ""),
  ("W", "", ""),
  ("W", "where E", ""),
  ("L", "", ""),
  ("L", "limit num", ""),
  ("E", "E = E", "eq"),
  ("E", "E like E", "like"),
  ("E", "E and E", "and"),
  ("E", "id", ""),
  ("E", "num", ""),
]

fn queries() -> Grammar<Text> {
  rules = query_rules.map(((head, body, label)) => {
    Rule { head, body: body.words().map(symbol), label }
  })

  Grammar.new("Q", rules)
}

fn symbol(word: Str) -> Symbol<Text> {
  if word == word.lower_ascii() { :terminal(word) } else { :nonterminal(word) }
}

// The token "limit/id" matches both of those terminals.
fn matches(token: Str, terminal: Text) -> Bool { token.split('/').has(terminal) }

fn query_after(input: Str, off: [Text]) -> Parser<Str, Text> {
  var parser = Parser.new(queries(), matches, off)
  parser.feed_all(input.words().list())
  parser
}

test "an empty list switches nothing off, and nor does a terminal that no rule mentions" {
  expect query_after("select id from id", off: []).expected() == ["where", "limit"]
  expect query_after("select id from id", off: ["offset"]).expected() == ["where", "limit"]
}

test "a terminal that's off is neither offered nor read, however it's listed" {
  off: List<Text> =
    each("limit", "limit offset limit", "offset limit").words().map(word => "{word}")
  var parser = query_after("select id from id", off)
  expect parser.expected() == ["where"] and parser.is_complete()
  expect parser.feed("limit") fails Refused { position: 4 }
  parser.feed("where")
  expect parser.expected() == ["id", "num"]
}

test "a copy has the same terminals off, and the grammar's other parsers don't" {
  (grammar, input) = (queries(), "select id from id where id".words().list())
  var parser = Parser.new(grammar, matches, off: ["like", "limit"])
  parser.feed_all(input)
  var trial = copy parser
  expect parser.expected() == ["=", "and"] and trial.expected() == ["=", "and"]
  trial.feed_all(["=", "num"])
  expect trial.expected() == ["=", "and"]

  var later = Parser.new(grammar, matches)
  later.feed_all(input)
  expect later.expected() == ["limit", "=", "like", "and"]
}

test "a token that also matches other terminals is read as just those" {
  expect query_after("select limit/id", off: ["limit"]).expected() == ["from"]
  var parser = query_after("select id from id", off: ["limit"])
  expect parser.feed("limit/id") fails Refused { position: 4 }
}

test "no tree uses a terminal that's off, and the other rules keep their positions and costs" {
  grammar = "S -> k; S -> n"
  expect "{forest_of(grammar, "?").count()}" == "2"

  forest = forest_of(grammar, "?", off: "k")
  expect (try forest.only_tree()).phrases().map(phrase => phrase.rule) == [1]
  expect forest.trees_by_cost(phrase => [-1, 2][phrase.rule]).map(each => "{each.cost}") == ["2"]
}

test "a dialect with no sentences starts, and refuses every token" {
  var parser = query_after("", off: [each("select", "from")])
  expect parser.expected().is_empty() and not parser.is_complete() and parser.forest() is none
  expect parser.feed("select") fails Refused { position: 0 }
}

test "a terminal that only leads to one that's off isn't offered either" {
  var parser = query_after("select id from id", off: ["num"])
  expect parser.expected() == ["where"]
  expect parser.feed("limit") fails Refused { position: 4 }
  expect parser_after("S -> aA; S -> b; A -> aA; A -> B; B -> c", "", off: "c").expected() == ['b']
}

test "a rule that's off still counts for the order of what's offered" {
  expect parser_after("S -> xba; S -> a; S -> b", "", off: "x").expected() == ['b', 'a']
}

test "the empty sentence is left when every terminal is off" {
  expect "{forest_of("S -> aS; S -> A; A -> b; A ->", "", off: "ab").count()}" == "1"
}

fn panics_at_limit(_token: Str, terminal: Text) -> Bool {
  if terminal == "limit" { panic("limit is off") }
  true
}

test "the user's function isn't asked about a terminal that's off" {
  var parser = Parser.new(queries(), panics_at_limit, off: ["limit"])
  parser.feed_all("select id from id where id".words().list())
  expect parser.is_complete()
}

test "a level may list an operator that's off" {
  input = "select id from id where id = num and id = num"
  forest = try query_after(input, off: ["like"]).forest()
  expect "{forest.count()}" == "5"

  kept = try forest.filter_by_precedence([
    Level { associativity: :left, labels: ["and"] },
    Level { associativity: :neither, labels: ["eq", "like"] },
  ])

  words = input.words().list()
  expect (try kept.only_tree()).bracketed(position => words[position])
    == "(Q select id from id (W where (E (E (E id) = (E num)) and (E (E id) = (E num)))) (L))"
}

test "an operand that only leads back through a rule that's off is still an operand" {
  grammar = "+: E -> A+E; E -> n; A -> n; A -> ExE"
  off = each("", "x")
  expect groupings(grammar, "n+n+n", [level(:left, "+")], off).is_empty()
  expect groupings(grammar, "n+n+n", [level(:right, "+")], off) == ["[n+[n+n]]"]
}

test "a layer whose operator is off is still a layer" {
  grammar = "E -> E+T; E -> T; *: T -> T*F; T -> F; ~: F -> ~E; F -> n"
  expect groupings(grammar, "~n*n", [level(:left, "*"), level(:right, "~")], off: each("", "+"))
    == ["[[~n]*n]", "[~[n*n]]"]
}
