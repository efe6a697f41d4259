// Parses tokens with any context-free grammar, by Earley's algorithm.

pub module

import ./chart { Chart }
import ./derivations
import ./forest
import ./grammar
import ./language {
  Derivation, begins_sentence, begins_sentence_without, is_sentence, is_sentence_without,
}
import ./numbering { has_no_repeats }
import ./precedence
import ./tables { Tables, dialect_is_exact, is_dialect, off_never_comes_next }
import ./tree

pub type Symbol<Terminal: Owned> = grammar.Symbol<Terminal>
pub type Rule<Terminal: Owned> = grammar.Rule<Terminal>
pub type Grammar<Terminal: Key + Copy + Owned> = grammar.Grammar<Terminal>

pub type Forest = forest.Forest
pub type NodeId = forest.NodeId
pub type Node = forest.Node
pub type NodeKind = forest.NodeKind
pub type Alternative = forest.Alternative
pub type Phrase = forest.Phrase
pub type Place = forest.Place
pub type TreeCount = forest.TreeCount
pub type Trees = forest.Trees
pub type Tree = tree.Tree

pub type RankedTrees = forest.RankedTrees
pub type RankedTree = forest.RankedTree
pub type RankedPhrase = forest.RankedPhrase
pub type Cheapest = forest.Cheapest
pub type NegativeCost = forest.NegativeCost

pub type Level = precedence.Level
pub type Associativity = precedence.Associativity
pub type BadLevels = precedence.BadLevels

// The token at this position, counting from 0, can't continue any sentence.
pub data Refused { position: Size }

Refused is Shown {
  fn text(self) -> Text {
    "the token at position {@position} fits nothing that can come next"
  }
}

// Takes tokens one at a time, and keeps none of them. To try a token and go back, feed a copy.
pub type Parser<Token, Terminal: Key + Copy + Owned> {
  terminals: Frozen<List<Terminal>>,
  matches: fn(Token, Terminal) -> Bool,

  // The grammar's tables, with nothing off. The chart has the dialect's.
  whole: Frozen<Tables>,
  chart: Chart,

  // The numbers of the terminals that are off. Only claims read it, but as a ProofOnly it would
  // stop parsers from being compared.
  off: Frozen<Set<u32>>,
}
  claim has_no_repeats(@terminals), is_dialect(@whole.rules, @off, @chart.tables.rules)

// A token may match several terminals, and the parser then follows all of them. The terminals in
// `off` are switched off for this parse, so only sentences and derivations without them count.
pub fn Parser.new(
  language: Grammar<Terminal>,
  take matches: fn(Token, Terminal) -> Bool,
  off: [Terminal] = [],
) -> Parser<Token, Terminal> {
  claim result.token_count() == 0, result.input().size == 0
  claim identical(result.terminals, language.terminals), identical(result.whole, language.tables)
  claim if off.is_empty() { result.rules() == language.tables.rules }
  claim every number: u32 {
    result.off.has(number)
      == (language.terminals.get(number) is some(terminal) and off.has(terminal))
  }

  numbers = language.numbers_of(off)
  whole = language.tables
  dialect = if numbers.is_empty() { whole } else { Frozen.of(whole.without(numbers)) }
  Parser {
    terminals: language.terminals,
    matches,
    whole,
    chart: Chart.new(dialect),
    off: Frozen.of(numbers),
  }
}

// Returns the number of tokens that have been accepted.
pub fn Parser.token_count(self) -> Size { @chart.token_count() }

// Returns each terminal that some sentence continues with, in the order that the rules first
// mention them. It knows nothing of filters.
pub fn Parser.expected(self) -> List<Terminal> {
  claim every terminal in result { @terminals.has(terminal) }, has_no_repeats(result)
  claim every number: u32 {
    (@terminals.get(number) is some(terminal) and result.has(terminal))
      == begins_sentence(@rules(), @input() + [[number]])
  }

  // In the whole grammar's terms, that's a sentence which uses nothing that's off.
  claim every number: u32 {
    (@terminals.get(number) is some(terminal) and result.has(terminal))
      == begins_sentence_without(@whole.rules, @off, @input() + [[number]])
  } by {
    dialect_is_exact(@whole.rules, @off, @rules(), @input() + [[number]])
  }

  // A terminal that's off is never offered.
  claim every number in @off {
    if @terminals.get(number) is some(terminal) { not result.has(terminal) }
  } by {
    off_never_comes_next(@whole.rules, @off, @input(), number)
  }

  @chart.expected().map(number => @terminals[number])
}

// Says whether the tokens so far are a whole sentence. More may still be able to follow.
pub fn Parser.is_complete(self) -> Bool {
  claim result == is_sentence(@rules(), @input())
  claim result == is_sentence_without(@whole.rules, @off, @input())

  proof dialect_is_exact(@whole.rules, @off, @rules(), @input())
  @chart.is_complete()
}

// Accepts the token if it matches an expected terminal. Otherwise it fails, and changes nothing.
pub fn Parser.feed(edit self, token: Token) fails Refused {
  claim if (old self).expected() returns offered {
    succeeds == any terminal in offered { @matches(token, terminal) }
  }

  claim if succeeds {
    @input().size == @token_count()
      and @input()[..@token_count() - 1] == (old self).input()
      and every number: u32 {
        @input()[@token_count() - 1].has(number)
          == (begins_sentence(@rules(), (old self).input() + [[number]])
            and @terminals.get(number) is some(terminal)
            and @matches(token, terminal))
      }
  }

  claim @rules() == (old self).rules(), identical(@terminals, old @terminals)
  claim identical(@whole, old @whole), identical(@off, old @off)
  claim if fails { identical(self, old self) }
  claim if succeeds { @token_count() == (old self).token_count() + 1 }

  matched = @chart.expected().filter(number => @matches(token, @terminals[number]))
  if matched.is_empty() { fail Refused { position: @token_count() } }
  @chart.advance(matched)
}

// Feeds the tokens in order. If one is refused, those before it stay accepted.
pub fn Parser.feed_all(edit self, tokens: [Token]) fails Refused {
  for token in tokens { @feed(token) }
}

// Returns every derivation of the tokens so far, or none if they aren't a sentence. The parser can
// still be fed afterward.
pub fn Parser.forest(self) -> Forest? {
  claim (result is not none) == @is_complete()
  claim if result is some(found) { found.layout.covers(@token_count()) }
  claim if result is some(found) {
    found.layout.is_well_formed() and every derivation: Derivation {
      found.has(derivation) == derivation.parses(@rules(), @input())
    }
  }

  // Those are the whole grammar's derivations that use nothing that's off.
  claim if result is some(found) {
    identical(found.tables, @whole) and every derivation: Derivation {
      found.has(derivation)
        == (derivation.parses(@whole.rules, @input()) and derivation.avoids(@whole.rules, @off))
    }
  }

  proof dialect_is_exact(@whole.rules, @off, @rules(), @input())
  if @is_complete() { derivations.forest_of(@chart, @whole) } else { none }
}

// The claims are about rules and terminals as Grammar.new numbers them. These are the dialect's.
spec fn Parser.rules(self) -> [tables.Rule] { @chart.tables.rules }

// For each token that has been accepted, the expected terminals that it matched. items.stet shows
// that the others make no difference.
spec fn Parser.input(self) -> [[u32]] { @chart.input }
