// Says what a grammar means, which is what the claims are about. It knows nothing of Earley's
// algorithm, and none of it runs.

import ./tables { Rule, Symbol, start_symbol }

// A derivation of the first so many symbols of a rule. It begins with none of them, and takes in
// one more at each step: a token for a terminal, or a whole derivation for a nonterminal.
internal spec type Derivation = begin(u32) | token(Derivation) | phrase(Derivation, Derivation)

internal spec fn Derivation.rule(self) -> u32 {
  match self {
    :begin(rule) => rule
    :token(before) | :phrase(before, _) => before.rule()
  }
}

// The number of its rule's symbols that it covers.
internal spec fn Derivation.dot(self) -> Int {
  claim result >= 0

  match self {
    :begin(_) => 0
    :token(before) | :phrase(before, _) => before.dot() + 1
  }
}

// The number of tokens that it covers.
internal spec fn Derivation.length(self) -> Int {
  claim result >= 0

  match self {
    :begin(_) => 0
    :token(before) => before.length() + 1
    :phrase(before, inner) => before.length() + inner.length()
  }
}

// The symbol that it needs next, or none if it's whole.
internal spec fn Derivation.next(self, rules: [Rule]) -> Symbol? {
  (try rules.get(@rule())).body.get(@dot())
}

internal spec fn Derivation.head(self, rules: [Rule]) -> u32 { rules.get(@rule())?.head else 0 }

// A rule that's given twice is known by its first position. One that's off doesn't count.
internal spec fn is_rule(rules: [Rule], number: Int) -> Bool {
  0 <= number < rules.size
    and not rules[number].is_off
    and every earlier in 0..number { rules[earlier] != rules[number] }
}

internal spec fn Derivation.is_valid(self, rules: [Rule]) -> Bool {
  claim if result {
    is_rule(rules, @rule()) and @dot() <= rules[@rule()].body.size
  }

  match self {
    :begin(rule) => is_rule(rules, rule)
    :token(before) => before.is_valid(rules) and before.next(rules) is some(:terminal(_))
    :phrase(before, inner) => {
      before.is_valid(rules)
        and inner.is_valid(rules)
        and inner.next(rules) is none
        and before.next(rules) == :nonterminal(inner.head(rules))
    }
  }
}

// Whether it's a whole derivation of this nonterminal.
internal spec fn Derivation.derives(self, rules: [Rule], nonterminal: Int) -> Bool {
  @is_valid(rules) and @next(rules) is none and @head(rules) == nonterminal
}

// Whether a nonterminal derives some string. Without terminals, that's the empty string.
internal spec fn can_derive(rules: [Rule], nonterminal: Int, with_terminals: Bool) -> Bool {
  any whole: Derivation {
    whole.derives(rules, nonterminal) and (with_terminals or whole.length() == 0)
  }
}

// Whether its terminals match the tokens from `start` on. The input lists the terminals that each
// token matches, and past its end anything goes.
internal spec fn Derivation.reads(self, rules: [Rule], input: [[u32]], start: Int) -> Bool {
  match self {
    :begin(_) => true
    :token(before) => {
      before.reads(rules, input, start)
        and if input.get(start + before.length()) is some(matched)
            and before.next(rules) is some(:terminal(terminal)) {
              matched.has(terminal)
            }
    }
    :phrase(before, inner) => {
      before.reads(rules, input, start) and inner.reads(rules, input, start + before.length())
    }
  }
}

// Whether it derives a sentence that the input is the beginning of, or the whole of.
internal spec fn Derivation.continues(self, rules: [Rule], input: [[u32]]) -> Bool {
  @derives(rules, start_symbol) and @reads(rules, input, 0) and @length() >= input.size
}

// Whether it's a derivation of exactly this input.
internal spec fn Derivation.parses(self, rules: [Rule], input: [[u32]]) -> Bool {
  @continues(rules, input) and @length() == input.size
}

internal spec fn begins_sentence(rules: [Rule], input: [[u32]]) -> Bool {
  any whole: Derivation { whole.continues(rules, input) }
}

internal spec fn is_sentence(rules: [Rule], input: [[u32]]) -> Bool {
  any whole: Derivation { whole.parses(rules, input) }
}

// Whether it reads no token as one of these terminals.
internal spec fn Derivation.avoids(self, rules: [Rule], off: Set<u32>) -> Bool {
  match self {
    :begin(_) => true
    :token(before) => {
      before.avoids(rules, off)
        and not (before.next(rules) is some(:terminal(terminal)) and off.has(terminal))
    }
    :phrase(before, inner) => before.avoids(rules, off) and inner.avoids(rules, off)
  }
}

// Whether the input begins a sentence that can be derived without these terminals.
internal spec fn begins_sentence_without(rules: [Rule], off: Set<u32>, input: [[u32]]) -> Bool {
  any whole: Derivation { whole.continues(rules, input) and whole.avoids(rules, off) }
}

internal spec fn is_sentence_without(rules: [Rule], off: Set<u32>, input: [[u32]]) -> Bool {
  any whole: Derivation { whole.parses(rules, input) and whole.avoids(rules, off) }
}

// The number of its steps, with two for each that takes in a phrase.
internal spec fn Derivation.weight(self) -> Int {
  claim result >= 0

  match self {
    :begin(_) => 0
    :token(before) => before.weight() + 1
    :phrase(before, inner) => before.weight() + inner.weight() + 2
  }
}
