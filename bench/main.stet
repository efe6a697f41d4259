// Times each stage on large inputs, and checks the answers. Build it with optimization.

import earley { Forest, Grammar, Parser, Phrase, Rule }
import ./families { Family, by_width }

fn timed<T>(stage: Str, work: fn() -> T) -> T {
  start = Clock.monotonic()
  result = work()
  Console.print("  {stage}: {(Clock.monotonic() - start).ms()} ms")
  result
}

fn parse(title: Str, family: Family, input: Str, off: Str = "") -> Forest {
  Console.print("{title}, {input.size.with_commas()} tokens")
  var parser = family.parser(off)
  timed("feed", () => parser.feed_all(input) catch e { panic("{e}") })
  forest = timed("forest", () => parser.forest()) else panic("the input is a sentence")
  Console.print("  {forest.alternative_count().with_commas()} alternatives")
  forest
}

fn check_one_tree(forest: Forest) {
  if "{timed("count", () => forest.count())}" != "1" { panic("there should be one tree") }
  tree = timed("tree", () => forest.only_tree()) else panic("there should be one tree")
  text = timed("print", () => tree.bracketed(_ => "."))
  if text.count(".") != forest.node(forest.root()).end { panic("the tree should have each token") }
  check_costs(forest, 1, "by width", by_width)
}

fn check_precedence(title: Str, family: Family) {
  (forest, levels) = (parse(title, family, family.input(150)), family.levels())
  kept = timed("precedence", () => forest.filter_by_precedence(levels) catch e { panic("{e}") })
  check_one_tree(kept else panic("precedence should leave a tree"))
}

// Ranks so many trees, and checks that the three calls agree on the least cost. The largest forests
// take over a minute together, so they're only ranked if the argument is `all`.
fn check_costs(forest: Forest, count: Size, title: Str, cost: fn(Phrase) -> Int) {
  if forest.alternative_count() > 2_000_000 and Env.args() is not ["all"] { return }

  first =
    timed("{title}, first tree", () => forest.trees_by_cost(cost).first() catch e { panic("{e}") })
  kept = timed("{title}, cheapest", () => forest.keep_cheapest(cost) catch e { panic("{e}") })
  phrases = timed("{title}, phrases", () => forest.phrases_by_cost(cost) catch e { panic("{e}") })
  if first?.cost != kept.cost or phrases[0].cost != kept.cost { panic("the least costs differ") }
  if count == 1 { return }

  _ = timed(
    "{title}, {count.with_commas()} trees",
    () => forest.trees_by_cost(cost).get(count - 1) catch e { panic("{e}") },
  ) else panic("there should be more trees")
}

fn same_keyword(token: Int, terminal: Int) -> Bool { token == terminal }

// Each keyword is a sentence, and the odd ones are switched off.
fn check_large_dialect(size: Size) {
  Console.print("{size.with_commas()} keywords")
  keywords = List.filled_by(size, number => Int(number))
  rules = keywords.map(keyword => Rule<Int> { head: "S", body: [:terminal(keyword)] })
  odd = keywords.filter(keyword => keyword % 2 == 1)
  grammar = timed("grammar", () => Grammar.new("S", rules))
  whole = timed("start with nothing off", () => Parser.new(grammar, same_keyword))
  dialect = timed("start with half off", () => Parser.new(grammar, same_keyword, off: odd))
  if whole.expected() != keywords { panic("every keyword should be offered") }
  if dialect.expected() != keywords.filter(keyword => keyword % 2 == 0) {
    panic("just the even keywords should be offered")
  }
}

fn main() {
  check_large_dialect(200_000)

  check_one_tree(parse("Arithmetic", :layered, Family.layered.input(125_000)))
  check_one_tree(parse("Arithmetic with * off", :layered, "n+(n+n)+".repeat(125_000) + "n", "*"))
  check_one_tree(parse("Nesting", :layered, "(".repeat(100_000) + "n" + ")".repeat(100_000)))
  check_one_tree(parse("Right recursion", :right_list, Family.right_list.input(5000)))

  check_precedence("Ambiguous operators", :infix)
  check_precedence("Named operands and optional symbols", :named)

  senses = parse("Two senses of each word", :senses, Family.senses.input(20_000))
  check_costs(senses, 1000, "by width", by_width)

  for size in [100, 200, 400] {
    pairs = parse("Every bracketing", :pairs, Family.pairs.input(size))

    // There's an alternative for each three positions, each token and each span that can come
    // first.
    if pairs.alternative_count() != (size.pow(3) - size) / 6 + size * (size + 1) / 2 {
      panic("the forest is the wrong size")
    }

    Console.print("  {"{timed("count", () => pairs.count())}".size} digits")
    _ = timed("1,000 trees", () => pairs.trees().get(999)) else panic("there should be more trees")
    check_costs(pairs, 1000, "by width", by_width)
    check_costs(pairs, 1000, "all free", _ => 0)
  }
}
