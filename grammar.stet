// A context-free grammar, as its user writes it.

import ./numbering { has_no_repeats, number_of }
import ./tables { Tables, has_nothing_off, start_symbol }

// A terminal is a value of your own type, and a nonterminal is known by its name.
pub type Symbol<Terminal: Owned> = terminal(Terminal) | nonterminal(Text)

// Says that `head` can be made of the symbols in `body`, which may be empty. The label names the
// rule for filters and in trees. Several rules can share one.
pub data Rule<Terminal: Owned> { head: Text, body: List<Symbol<Terminal>>, label: Text = "" }

// A grammar that's ready for parsing. Its copies share their memory.
pub type Grammar<Terminal: Key + Copy + Owned> {
  internal readonly terminals: Frozen<List<Terminal>>,
  internal readonly tables: Frozen<Tables>,
}
  claim has_no_repeats(@terminals), has_nothing_off(@tables.rules)

// Accepts any rules at all. A rule that's the same as an earlier one, label and all, adds nothing.
pub fn Grammar.new(start: Str, rules: [Rule<Terminal>]) -> Grammar<Terminal> {
  // The claims on parsing are about the numbered rules. These say that they're the ones given.
  claim result.names().get(start_symbol) == start, result.tables.rules.size == rules.size
  claim every at, rule in rules {
    is_rule_for(result.names(), result.terminals, result.tables.rules[at], rule)
  }

  claim has_no_repeats(result.names())

  var terminals = Set<Terminal>(), names = Set<Text>(), numbered = List<tables.Rule>()
  names.add(start)
  for done, rule in rules {
    invariant names.size > 0 and names.key_at(0) == start, numbered.size == done
    invariant every at in 0..done {
      is_rule_for(names.keys(), terminals.keys(), numbered[at], rules[at])
    }

    numbered.push(number_rule(edit names, edit terminals, rule))
  }

  spec all_names = names.keys()
  grammar = Grammar {
    tables: Frozen.of(Tables.new(names.into_list(), numbered)),
    terminals: Frozen.of(terminals.into_list()),
  }

  prove grammar.names() == all_names
  grammar
}

fn number_rule<Terminal: Key + Copy + Owned>(
  edit names: Set<Text>,
  edit terminals: Set<Terminal>,
  rule: Rule<Terminal>,
) -> tables.Rule {
  claim (old names).keys().is_prefix_of(names.keys())
  claim (old terminals).keys().is_prefix_of(terminals.keys())
  claim is_rule_for(names.keys(), terminals.keys(), result, rule)

  head = number_of(edit names, rule.head)
  var body = List<tables.Symbol>()
  for done, symbol in rule.body {
    invariant names.keys().get(head) == rule.head, body.size == done
    invariant every at in 0..done {
      is_symbol_for(names.keys(), terminals.keys(), body[at], rule.body[at])
    }

    body.push(match symbol {
      :terminal(terminal) => :terminal(number_of(edit terminals, terminal))
      :nonterminal(name) => :nonterminal(number_of(edit names, name))
    })
  }

  tables.Rule { head, body, label: rule.label }
}

// Returns the nonterminals that derive no string, because they have no rules or their rules never
// end. A misspelled name shows up here. No rule that needs one of them is ever used.
pub fn Grammar.unproductive_names(self) -> List<Text> {
  @tables.nonterminals.filter(each => each.first_slots.is_empty()).map(each => each.name)
}

// Returns the numbers of those of these terminals that some rule mentions.
internal fn Grammar.numbers_of(self, terminals: [Terminal]) -> Set<u32> {
  claim every number: u32 {
    result.has(number) == (@terminals.get(number) is some(terminal) and terminals.has(terminal))
  }

  var numbers = Set<u32>()
  if terminals.is_empty() { return numbers }

  wanted = Set.of(terminals)
  for number, terminal in @terminals {
    if wanted.has(terminal) { numbers.add(u32(number)) }
  }

  numbers
}

spec fn Grammar.names(self) -> [Text] { @tables.nonterminals.map(each => each.name) }

spec fn is_rule_for<Terminal: Key + Copy + Owned>(
  names: [Text],
  terminals: [Terminal],
  numbered: tables.Rule,
  given: Rule<Terminal>,
) -> Bool {
  names.get(numbered.head) == given.head
    and numbered.label == given.label
    and not numbered.is_off
    and numbered.body.size == given.body.size
    and every at, symbol in given.body {
      is_symbol_for(names, terminals, numbered.body[at], symbol)
    }
}

spec fn is_symbol_for<Terminal: Key + Copy + Owned>(
  names: [Text],
  terminals: [Terminal],
  numbered: tables.Symbol,
  given: Symbol<Terminal>,
) -> Bool {
  match given {
    :terminal(terminal) => numbered is :terminal(number) and terminals.get(number) == terminal
    :nonterminal(name) => numbered is :nonterminal(number) and names.get(number) == name
  }
}
