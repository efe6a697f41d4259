// A short way for tests to write grammars and trees, whose terminals and tokens are both Chars.

import earley { Forest, Grammar, Parser, Rule, Symbol, Tree }

// Reads rules such as "add: E -> E+E; E -> n; E ->". A capital letter is a nonterminal, any other
// character is a terminal, and the label is optional.
pub fn rules_of(text: Str) -> List<Rule<Char>> {
  text.split(';').map(line => {
    (left, body) = line.cut_text("->")
    (first, second) = left.cut(':')
    Rule {
      head: (second else first).trim(),
      body: (body else panic("a rule has an arrow")).trim().char_list().map(symbol_of),
      label: if second is none { "" } else { first.trim() },
    }
  })
}

fn symbol_of(letter: Char) -> Symbol<Char> {
  if letter is 'A'..='Z' { :nonterminal("{letter}") } else { :terminal(letter) }
}

// The first rule's head is the start symbol.
pub fn grammar_of(text: Str) -> Grammar<Char> {
  rules = rules_of(text)
  Grammar.new(rules[0].head, rules)
}

// The token ? matches every terminal, so that tests cover tokens with several readings.
pub fn fits(token: Char, terminal: Char) -> Bool { token == terminal or token == '?' }

pub fn parser_after(grammar: Str, input: Str, off: Str = "") -> Parser<Char, Char> {
  var parser = Parser.new(grammar_of(grammar), fits, off.char_list())
  parser.feed_all(input.char_list())
  parser
}

pub fn forest_of(grammar: Str, input: Str, off: Str = "") -> Forest {
  parser_after(grammar, input, off).forest() else panic("{input} should be a sentence of {grammar}")
}

pub fn written(tree: Tree, input: Str) -> Text { tree.bracketed(at => input[at..at + 1]) }
