// A grammar with its symbols numbered, and all that can be worked out before there's any input.

import ./horn { Clause }

// Nonterminals are numbered in the order that they're first mentioned, beginning with this one.
internal const start_symbol: u32 = 0

internal type Symbol = terminal(u32) | nonterminal(u32)
internal data Rule { head: u32, body: List<Symbol>, label: Text }

// A place in a rule, after `dot` of its symbols. A rule's slots are numbered one after another, so
// adding 1 to a slot's number moves it past `next`, which is none at the rule's end.
internal data Slot { rule: u32, dot: u32, next: Symbol? }

internal data Nonterminal {
  name: Text,
  is_nullable: Bool,

  // The first slot of each of its rules, apart from repeats and those that can never be finished.
  // Leaving those out is what makes predictions exact: every item can then lead to a sentence.
  first_slots: List<u32>,
}

internal data Tables { nonterminals: List<Nonterminal>, rules: List<Rule>, slots: List<Slot> }

internal fn Tables.new(names: [Text], take rules: List<Rule>) -> Tables {
  slots = slots_of(rules)
  productive = derivable(names.size, rules, slots, with_terminals: true)
  nullable = derivable(names.size, rules, slots, with_terminals: false)

  var nonterminals = List.filled_by(names.size, number => {
    Nonterminal { name: names[number], is_nullable: nullable[number], first_slots: [] }
  })

  var seen = Set<Rule>()
  for number, slot in slots {
    rule = rules[slot.rule]
    if slot.dot == 0 and can_finish(rule, productive) and seen.add(rule) {
      nonterminals[rule.head].first_slots.push(u32(number))
    }
  }

  Tables { nonterminals, rules, slots }
}

fn slots_of(rules: [Rule]) -> List<Slot> {
  var slots = List<Slot>()
  for number, rule in rules {
    for dot in 0..=rule.body.size {
      slots.push(Slot { rule: u32(number), dot: u32(dot), next: rule.body.get(dot) })
    }
  }

  slots
}

fn can_finish(rule: Rule, productive: [Bool]) -> Bool {
  rule.body.all(symbol => match symbol {
    :terminal(_) => true
    :nonterminal(number) => productive[number]
  })
}

// Says whether each nonterminal derives some string. Without terminals, that's the empty string.
fn derivable(count: Size, rules: [Rule], slots: [Slot], with_terminals: Bool) -> List<Bool> {
  // After the nonterminals' facts there's one for each slot: that the rest of its rule derives one.
  var clauses = List<Clause>()
  for number, slot in slots {
    rest = u32(count + number)
    if slot.dot == 0 {
      clauses.push(Clause { conclusion: rules[slot.rule].head, first: rest })
    }

    match slot.next {
      none => clauses.push(Clause { conclusion: rest })
      some(:terminal(_)) => if with_terminals {
        clauses.push(Clause { conclusion: rest, first: rest + 1 })
      }
      some(:nonterminal(next)) => {
        clauses.push(Clause { conclusion: rest, first: rest + 1, second: next })
      }
    }
  }

  horn.solve(count + slots.size, clauses)[..count].map(reason => reason is not none)
}
