import earley { Grammar, Parser, Refused }
import ./notation { fits, parser_after }

const arithmetic = "E -> E+T; E -> T; T -> T*F; T -> F; F -> (E); F -> n"

fn expected_after(grammar: Str, input: Str) -> Text {
  parser_after(grammar, input).expected().map(terminal => "{terminal}").join("")
}

test expected_after {
  arithmetic, ""                    => "(n"
  arithmetic, "n"                   => "+*"
  arithmetic, "(n"                  => "+*)"
  arithmetic, "(n+"                 => "(n"
  "S -> AAb; A -> a; A ->", ""      => "ba"
  "S -> AAb; A -> a; A ->", "aa"    => "b"
  "S -> AAb; A -> a; A ->", "b"     => ""
  "S -> ax; S -> by; S -> cz", "?"  => "xyz"
  "S -> ab; S -> acL; L -> cL", "a" => "b"
  "S -> aX", ""                     => ""
}

fn is_sentence(grammar: Str, input: Str) -> Bool { parser_after(grammar, input).is_complete() }

test is_sentence {
  arithmetic, "n+n*(n)"                  => true
  arithmetic, "n+"                       => false
  arithmetic, "(n"                       => false
  arithmetic, ""                         => false
  "S -> aS; S ->", ""                    => true
  "S -> S; S -> a", "a"                  => true
  "S -> ASb; S -> c; A ->", "cbb"        => true
  "S -> AAAA; A -> a; A -> E; E ->", "a" => true
}

test "a refused token changes nothing, and parsing can go on" {
  var parser = parser_after(arithmetic, "n+")
  expect parser.feed(')') fails Refused { position: 2 }
  expect parser.token_count() == 2 and parser.expected() == ['(', 'n']
  parser.feed('n')
  expect parser.is_complete()
}

test "feed_all keeps the tokens before the one that's refused" {
  var parser = parser_after(arithmetic, "")
  expect parser.feed_all("n*nn+".char_list()) fails Refused { position: 3 }
  expect parser.token_count() == 3 and parser.is_complete()
  expect "{Refused { position: 3 }}" == "the token at position 3 fits nothing that can come next"
}

test "a grammar with no sentences refuses every token" {
  var parser = Parser.new(Grammar<Char>.new("S", []), fits)
  expect parser.feed('?') fails Refused { position: 0 }
  expect parser.expected().is_empty() and not parser.is_complete()
}

test "a copy goes its own way" {
  parser = parser_after(arithmetic, "n")
  var trial = copy parser
  trial.feed('+')
  expect parser.is_complete() and not trial.is_complete()
}

type Kind = word | number

fn is_kind(token: Str, kind: Kind) -> Bool { (token.to_int() is not none) == (kind == :number) }

test "tokens can borrow from the input, and be of another type than terminals" {
  pair = Grammar<Kind>.new("Pair", [
    earley.Rule { head: "Pair", body: [:terminal(:word), :terminal(:number)] },
  ])

  var parser = Parser.new(pair, is_kind)
  for word in "width 80".words() { parser.feed(word) }
  expect parser.is_complete()
}
