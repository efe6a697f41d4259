// Completes and reads queries. Each argument is a query, or the beginning of one, as in
// "age > 30 and not".

import earley { Grammar, Level, Parser, Rule, Symbol, Tree }

type Terminal = keyword(Text) | field | number

// `and` is only a keyword, but `order` could be a field or begin "order by".
fn matches(word: Str, terminal: Terminal) -> Bool {
  match terminal {
    :keyword(keyword) => word == keyword
    :field => word.bytes.all(byte => byte.is_letter()) and word is not "and" | "or" | "not"
    :number => word.to_int() is not none
  }
}

fn query_grammar() -> Grammar<Terminal> {
  filter = Symbol<Terminal>.nonterminal("Filter")
  Grammar.new("Query", [
    Rule { head: "Query", body: [filter] },
    Rule { head: "Query", body: [filter, keyword("order"), keyword("by"), :terminal(:field)] },
    Rule { head: "Filter", body: [filter, keyword("or"), filter], label: "or" },
    Rule { head: "Filter", body: [filter, keyword("and"), filter], label: "and" },
    Rule { head: "Filter", body: [keyword("not"), filter], label: "not" },
    Rule { head: "Filter", body: [keyword("("), filter, keyword(")")] },
    Rule { head: "Filter", body: [:terminal(:field), keyword(">"), :terminal(:number)] },
    Rule { head: "Filter", body: [:terminal(:field)] },
  ])
}

fn keyword(word: Str) -> Symbol<Terminal> { :terminal(:keyword(word)) }

const levels: List<Level> = [
  Level { associativity: :left, labels: ["or"] },
  Level { associativity: :left, labels: ["and"] },
  Level { associativity: :right, labels: ["not"] },
]

fn describe(terminal: Terminal) -> Text {
  match terminal {
    :keyword(keyword) => "'{keyword}'"
    :field => "a field"
    :number => "a number"
  }
}

// Writes the query with brackets around each operator and its operands.
fn grouped(tree: Tree, words: [Str]) -> Text {
  tree.fold(
    position => "{words[position]}",
    (phrase, parts) => {
      if phrase.label.is_empty() { parts.join(" ") } else { "[{parts.join(" ")}]" }
    },
  )
}

fn explain(grammar: Grammar<Terminal>, query: Str) {
  Console.print(query)
  var parser = Parser.new(grammar, matches), accepted = List<Str>()
  for word in query.words() {
    parser.feed(word) catch _ {
      Console.print("  skipped '{word}', which doesn't fit")
      continue
    }

    accepted.push(word)
  }

  next = parser.expected().map(describe)
  if not next.is_empty() { Console.print("  can go on with: {next.join(", ")}") }

  forest = parser.forest() else return
  tree = forest.filter_by_precedence(levels)?.only_tree() else panic("every operator is ranked")
  Console.print("  readings: {forest.count()}")
  Console.print("  by precedence: {grouped(tree, accepted)}")
}

fn main() {
  grammar = query_grammar()
  for query in Env.args() { explain(grammar, query.utf8_lossy()) }
}
