// The user's levels of precedence, and the check that they suit a grammar.

part of precedence

// With `neither`, two operators of the level can't be chained, as in `a < b < c`.
pub type Associativity = left | right | neither

// The labels of rules that bind equally tightly.
pub data Level { associativity: Associativity, labels: List<Text> }

pub type BadLevels = unknown_label(Text) | ranked_twice(Text) | no_operands(Text)

BadLevels is Shown {
  fn text(self) -> Text {
    match self {
      :unknown_label(label) => "no rule has the label \"{label}\""
      :ranked_twice(label) => "the label \"{label}\" is ranked twice"
      :no_operands(label) => {
        "the label \"{label}\" is on no rule with an operand, "
          + "so label the rule that has the operands"
      }
    }
  }
}

// A higher level binds more tightly.
data Rank { level: Size, associativity: Associativity }

// Fails for the first label that's bad, even if what's bad is that it's listed again later.
fn ranks_of(grammar: Tables, levels: [Level]) -> Map<Text, Rank> fails BadLevels {
  var has_operands = Map<Text, Bool>(), times_listed = Map<Text, Int>()
  for rule in grammar.rules {
    edit found = has_operands.get_or_insert(rule.label, false)
    found = found or can_have_operands(rule)
  }

  for level in levels {
    for label in level.labels { times_listed.increment(label) }
  }

  var ranks = Map<Text, Rank>()
  for number, level in levels {
    for label in level.labels {
      can_be_ranked = has_operands.get(label) else fail :unknown_label(label)
      if not can_be_ranked { fail :no_operands(label) }
      if times_listed[label] > 1 { fail :ranked_twice(label) }
      ranks[label] = Rank { level: number, associativity: level.associativity }
    }
  }

  ranks
}

// It goes by the rule's shape, and not by whether its ends lead back, so that levels can rank an
// operator such as `Comparison -> Sum < Sum` that the grammar has already settled.
fn can_have_operands(rule: Rule) -> Bool {
  rule.body is [first, .., last] and (first is :nonterminal(_) or last is :nonterminal(_))
}
