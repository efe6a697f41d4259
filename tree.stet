// One derivation. It's stored flat, so that nothing recurses, however deep it is.

import ./forest { Phrase }
import ./tables { Tables }

internal type Step = token(u32) | phrase(Use)
internal data Use { rule: u32, start: u32, end: u32 }

// Each phrase's step comes after those of its children.
pub type Tree { internal tables: Frozen<Tables>, internal steps: List<Step> }

// Returns every phrase, from left to right, with each one after those inside it.
pub fn Tree.phrases(self) -> List<Phrase> {
  @steps.filter_map(step => if step is :phrase(use) { @phrase(use) } else { none })
}

// Works out a value from the leaves up, from left to right. `of_token` is given a token's position.
// `of_phrase` is given a value for each symbol of the phrase's rule, including its terminals.
pub fn Tree.fold<V: Owned, E>(
  self,
  of_token: fn(Size) -> V fails E,
  of_phrase: fn(Phrase, take List<V>) -> V fails E,
) -> V fails E {
  var values = List<V>()
  for step in @steps {
    match step {
      :token(position) => values.push(of_token(position))
      :phrase(use) => {
        children = values.split_off(values.size - @child_count(use))
        values.push(of_phrase(@phrase(use), children))
      }
    }
  }

  values.pop() else panic("a tree's last step is its root")
}

// Writes the tree as linguists do, as in "(S (NP she) (VP runs))". `word` is given a token's
// position.
pub fn Tree.bracketed(self, word: fn(Size) -> Text) -> Text {
  // This goes from right to left. A fold would copy the text once for each level.
  var pieces = List<Text>(), open = List<OpenBracket>()
  for step in reverse @steps {
    if edit open.last() is some(parent) { parent.children_left -= 1 }
    match step {
      :token(position) => pieces.push(" {word(position)}")
      :phrase(use) => {
        pieces.push(")")
        open.push(OpenBracket { head: @phrase(use).head, children_left: @child_count(use) })
      }
    }

    while open.last() is some(bracket) and bracket.children_left == 0 {
      pieces.push(if open.size == 1 { "({bracket.head}" } else { " ({bracket.head}" })
      open.pop()
    }
  }

  pieces.reverse()
  pieces.join("")
}

data OpenBracket { head: Str, children_left: Size }

fn Tree.phrase(self, use: Use) -> Phrase { forest.phrase_of(@tables, use.rule, use.start, use.end) }
fn Tree.child_count(self, use: Use) -> Size { @tables.rules[use.rule].body.size }
