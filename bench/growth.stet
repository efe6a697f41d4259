// Inputs that can be made any size, for test/growth.py to count the work that each stage does.

import earley { Forest, Grammar, Level, Parser, Phrase, Rule, Symbol }

// An input is `unit` repeated, and then `ending`. A rule is its head's letter and then its body.
table Family  | rules: Str                               | unit: Str  | ending: Str {
  layered     | "EE+T ET TT*F TF F(E) Fn"                | "n*(n+n)+" | "n"
  right_list  | "LaL L"                                  | "a"        | ""
  senses      | "LLW L Wa WV Va"                         | "a"        | ""
  shared_list | "SA SB AAa AL BBa BL LLW L Wa WV Va"     | "a"        | ""
  palindromes | "SaSa Sa"                                | "aa"       | "a"
  pairs       | "SSS Sa"                                 | "a"        | ""
  long_rules  | "SSSSSS SSS Sa"                          | "a"        | ""
  cycles      | "SSS SA ASS AS Sa S"                     | "a"        | ""
  operators   | "EE+E EE*E E-E En"                       | "n+-n*"    | "n"
  optional    | "ETL+RN EL*RC En LE REN T T@ N N! C C:E" | "n+n!*@n+" | "n"
  lists       | "E#A EE+E En A AAE"                      | "#nn+"     | "n"
}

// Each stage but the first two starts from the forest.
type Stage =
  | feed
  | forest
  | filter
  | context
  | precedence
  | first_tree
  | first_ranked
  | first_tied
  | cheapest
  | phrase_costs
  | count

fn same(token: u8, terminal: u8) -> Bool { token == terminal }

fn symbol(letter: u8) -> Symbol<u8> {
  if letter is 'A'..='Z' { :nonterminal("{Char(letter)}") } else { :terminal(letter) }
}

fn can_be_ranked(rule: Rule<u8>) -> Bool {
  rule.body is [:nonterminal(_), _, ..] or rule.body is [_, .., :nonterminal(_)]
}

fn by_width(phrase: Phrase) -> Int { phrase.end - phrase.start }

// Runs a stage and those that it needs. It returns a size, so that no work can be left out.
pub fn run(family: Family, stage: Stage, repeats: Size) -> Size {
  rules = family.rules.words().map(word => {
    Rule { head: word[..1], body: word.bytes[1..].map(symbol), label: word }
  })

  var parser = Parser.new(Grammar.new(rules[0].head, rules), same)
  parser.feed_all(family.unit.repeat(repeats) + family.ending)
  if stage == :feed { return parser.token_count() }

  forest = parser.forest() else panic("the input is a sentence")
  match stage {
    :feed | :forest => forest.node_count()
    :filter => size_of(forest.filter(phrase => (phrase.start, phrase.end) != (1, 3)))
    :context => size_of(forest.filter_in_context(true, (_, place) => place.is_last, (_, _) => true))
    :precedence => {
      levels = rules.filter(can_be_ranked)
        .map(rule => { Level { associativity: :left, labels: [rule.label] } })

      size_of(forest.filter_by_precedence(levels))
    }
    :first_tree => forest.trees().first()?.phrases().size else 0
    :first_ranked => forest.trees_by_cost(by_width).first()?.tree.phrases().size else 0
    :first_tied => forest.trees_by_cost(_ => 0).first()?.tree.phrases().size else 0
    :cheapest => forest.keep_cheapest(_ => 1).forest.node_count()
    :phrase_costs => forest.phrases_by_cost(by_width).size
    :count => if forest.count() is :finite(count) { count.bit_length() } else { 0 }
  }
}

fn size_of(kept: Forest?) -> Size { kept?.node_count() else panic("some tree should be left") }
