// The grammars that main.stet times and growth.stet counts the work of, with inputs of any size.

import earley { Grammar, Level, Parser, Phrase, Rule, Symbol }

// A rule is its head's letter and then its body, and a capital letter is a nonterminal. An input is
// `unit` repeated, and then `ending`.
pub table Family | written: Str                             | unit: Str  | ending: Str {
  layered        | "EE+T ET TT*F TF F(E) Fn"                | "n*(n+n)+" | "n"
  right_list     | "LaL L"                                  | "a"        | ""
  senses         | "LLW L Wa WV Va"                         | "a"        | ""
  shared_list    | "SA SB AAa AL BBa BL LLW L Wa WV Va"     | "a"        | ""
  palindromes    | "SaSa Sa"                                | "aa"       | "a"
  pairs          | "SSS Sa"                                 | "a"        | ""
  long_rules     | "SSSSSS SSS Sa"                          | "a"        | ""
  cycles         | "SSS SA ASS AS Sa S"                     | "a"        | ""
  infix          | "EE+E EE*E En"                           | "n+n*"     | "n"
  named          | "ETL+RN EL*R En LE RE T@ T N! N"         | "n+n*"     | "n"
  operators      | "EE+E EE*E E-E En"                       | "n+-n*"    | "n"
  optional       | "ETL+RN EL*RC En LE REN T T@ N N! C C:E" | "n+n!*@n+" | "n"
  lists          | "E#A EE+E En A AAE"                      | "#nn+"     | "n"
}

pub fn Family.input(self, repeats: Size) -> Text { @unit.repeat(repeats) + @ending }

pub fn Family.parser(self, off: Str = "") -> Parser<u8, u8> {
  rules = @rules()
  Parser.new(Grammar.new(rules[0].head, rules), same, off)
}

// Each rule that can be ranked has a level of its own, and the later ones are tighter.
pub fn Family.levels(self) -> List<Level> {
  @rules().filter(can_be_ranked).map(rule => Level { associativity: :left, labels: [rule.label] })
}

pub fn by_width(phrase: Phrase) -> Int { phrase.end - phrase.start }

fn Family.rules(self) -> List<Rule<u8>> {
  @written.words().map(word => {
    Rule { head: word[..1], body: word.bytes[1..].map(symbol), label: word }
  })
}

fn symbol(letter: u8) -> Symbol<u8> {
  if letter is 'A'..='Z' { :nonterminal("{Char(letter)}") } else { :terminal(letter) }
}

fn same(token: u8, terminal: u8) -> Bool { token == terminal }

fn can_be_ranked(rule: Rule<u8>) -> Bool {
  rule.body is [:nonterminal(_), _, ..] or rule.body is [_, .., :nonterminal(_)]
}
