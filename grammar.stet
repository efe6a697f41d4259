// A context-free grammar, as its user writes it.

import ./numbering { number_of }
import ./tables { Tables }

// A terminal is a value of your own type, and a nonterminal is known by its name.
pub type Symbol<Terminal: Owned> = terminal(Terminal) | nonterminal(Text)

// Says that `head` can be made of the symbols in `body`, which may be empty. The label names the
// rule for filters and in trees. Several rules can share one.
pub data Rule<Terminal: Owned> { head: Text, body: List<Symbol<Terminal>>, label: Text = "" }

// A grammar that's ready for parsing. Its copies share their memory.
pub type Grammar<Terminal: Key + Copy + Owned> {
  internal readonly terminals: Frozen<List<Terminal>>,
  internal readonly tables: Frozen<Tables>,
}

// Accepts any rules at all. A rule that's the same as an earlier one, label and all, adds nothing.
pub fn Grammar.new(start: Str, rules: [Rule<Terminal>]) -> Grammar<Terminal> {
  var terminals = Set<Terminal>(), names = Set<Text>()
  names.add(start)

  numbered = rules.map(rule => {
    head = number_of(edit names, rule.head)
    body: List<tables.Symbol> = rule.body.map(symbol => match symbol {
      :terminal(terminal) => tables.Symbol.terminal(number_of(edit terminals, terminal))
      :nonterminal(name) => tables.Symbol.nonterminal(number_of(edit names, name))
    })

    tables.Rule { head, body, label: rule.label }
  })

  Grammar {
    tables: Frozen.of(Tables.new(names.into_list(), numbered)),
    terminals: Frozen.of(terminals.into_list()),
  }
}

// Returns the nonterminals that derive no string, because they have no rules or their rules never
// end. A misspelled name shows up here. No rule that needs one of them is ever used.
pub fn Grammar.unproductive_names(self) -> List<Text> {
  @tables.nonterminals.filter(each => each.first_slots.is_empty()).map(each => each.name)
}
