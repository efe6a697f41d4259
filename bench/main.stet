// Times each stage on large inputs, and checks the answers. Build it with optimization.

import earley { Forest, Grammar, Level, Parser, Phrase, Rule, Symbol }

fn same(token: u8, terminal: u8) -> Bool { token == terminal }

// A capital letter is a nonterminal, and the body is the label too.
fn rule(head: Str, body: Str) -> Rule<u8> {
  Rule { head, body: body.bytes.map(symbol), label: body }
}

fn symbol(letter: u8) -> Symbol<u8> {
  if letter is 'A'..='Z' { :nonterminal("{Char(letter)}") } else { :terminal(letter) }
}

fn timed<T>(stage: Str, work: fn() -> T) -> T {
  start = Clock.monotonic()
  result = work()
  Console.print("  {stage}: {(Clock.monotonic() - start).ms()} ms")
  result
}

fn parse(title: Str, rules: [Rule<u8>], input: Str, off: Str = "") -> Forest {
  Console.print("{title}, {input.size.with_commas()} tokens")
  var parser = Parser.new(Grammar.new(rules[0].head, rules), same, off)
  timed("feed", () => parser.feed_all(input) catch e { panic("{e}") })
  forest = timed("forest", () => parser.forest()) else panic("the input is a sentence")
  Console.print("  {forest.alternative_count().with_commas()} alternatives")
  forest
}

fn check_one_tree(forest: Forest) {
  if "{timed("count", () => forest.count())}" != "1" { panic("there should be one tree") }
  tree = timed("tree", () => forest.only_tree()) else panic("there should be one tree")
  text = timed("print", () => tree.bracketed(_ => "."))
  if text.count(".") != forest.node(forest.root()).end { panic("the tree should have each token") }
  check_costs(forest, 1, "by width", by_width)
}

fn by_width(phrase: Phrase) -> Int { phrase.end - phrase.start }

// Ranks so many trees, and checks that the three calls agree on the least cost. The largest forests
// take over a minute together, so they're only ranked if the argument is `all`.
fn check_costs(forest: Forest, count: Size, title: Str, cost: fn(Phrase) -> Int) {
  if forest.alternative_count() > 2_000_000 and Env.args() is not ["all"] { return }

  first =
    timed("{title}, first tree", () => forest.trees_by_cost(cost).first() catch e { panic("{e}") })
  kept = timed("{title}, cheapest", () => forest.keep_cheapest(cost) catch e { panic("{e}") })
  phrases = timed("{title}, phrases", () => forest.phrases_by_cost(cost) catch e { panic("{e}") })
  if first?.cost != kept.cost or phrases[0].cost != kept.cost { panic("the least costs differ") }
  if count == 1 { return }

  _ = timed(
    "{title}, {count.with_commas()} trees",
    () => forest.trees_by_cost(cost).get(count - 1) catch e { panic("{e}") },
  ) else panic("there should be more trees")
}

fn same_keyword(token: Int, terminal: Int) -> Bool { token == terminal }

// Each keyword is a sentence, and the odd ones are switched off.
fn check_large_dialect(size: Size) {
  Console.print("{size.with_commas()} keywords")
  keywords = List.filled_by(size, number => Int(number))
  rules = keywords.map(keyword => Rule<Int> { head: "S", body: [:terminal(keyword)] })
  odd = keywords.filter(keyword => keyword % 2 == 1)
  grammar = timed("grammar", () => Grammar.new("S", rules))
  whole = timed("start with nothing off", () => Parser.new(grammar, same_keyword))
  dialect = timed("start with half off", () => Parser.new(grammar, same_keyword, off: odd))
  if whole.expected() != keywords { panic("every keyword should be offered") }
  if dialect.expected() != keywords.filter(keyword => keyword % 2 == 0) {
    panic("just the even keywords should be offered")
  }
}

fn main() {
  check_large_dialect(200_000)

  layered = [
    rule("E", "E+T"),
    rule("E", "T"),
    rule("T", "T*F"),
    rule("T", "F"),
    rule("F", "(E)"),
    rule("F", "n"),
  ]

  check_one_tree(parse("Arithmetic", layered, "n*(n+n)+".repeat(125_000) + "n"))
  check_one_tree(parse("Arithmetic with * off", layered, "n+(n+n)+".repeat(125_000) + "n", "*"))
  check_one_tree(parse("Nesting", layered, "(".repeat(100_000) + "n" + ")".repeat(100_000)))
  check_one_tree(parse("Right recursion", [rule("L", "aL"), rule("L", "")], "a".repeat(5000)))

  flat = [rule("E", "E+E"), rule("E", "E*E"), rule("E", "n")]
  levels = [
    Level { associativity: :left, labels: ["E+E"] },
    Level { associativity: :left, labels: ["E*E"] },
  ]

  sums = parse("Ambiguous operators", flat, "n+n*".repeat(150) + "n")
  kept = timed("precedence", () => sums.filter_by_precedence(levels) catch e { panic("{e}") })
  check_one_tree(kept else panic("precedence should leave a tree"))

  // The operands have names, and a sum can have a tag before it and a note after it.
  dressed = [
    Rule { ..rule("E", "TL+RN"), label: "E+E" },
    Rule { ..rule("E", "L*R"), label: "E*E" },
    rule("E", "n"),
    rule("L", "E"),
    rule("R", "E"),
    rule("T", "@"),
    rule("T", ""),
    rule("N", "!"),
    rule("N", ""),
  ]

  named = parse("Named operands and optional symbols", dressed, "n+n*".repeat(150) + "n")
  left = timed("precedence", () => named.filter_by_precedence(levels) catch e { panic("{e}") })
  check_one_tree(left else panic("precedence should leave a tree"))

  senses = [rule("L", "LW"), rule("L", ""), rule("W", "a"), rule("W", "V"), rule("V", "a")]
  check_costs(
    parse("Two senses of each word", senses, "a".repeat(20_000)),
    1000,
    "by width",
    by_width,
  )

  for size in [100, 200, 400] {
    pairs = parse("Every bracketing", [rule("S", "SS"), rule("S", "a")], "a".repeat(size))

    // There's an alternative for each three positions, each token and each span that can come
    // first.
    if pairs.alternative_count() != (size.pow(3) - size) / 6 + size * (size + 1) / 2 {
      panic("the forest is the wrong size")
    }

    Console.print("  {"{timed("count", () => pairs.count())}".size} digits")
    _ = timed("1,000 trees", () => pairs.trees().get(999)) else panic("there should be more trees")
    check_costs(pairs, 1000, "by width", by_width)
    check_costs(pairs, 1000, "all free", _ => 0)
  }
}
