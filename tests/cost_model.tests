// A slow model of costs, for forests with too many trees to write out. It walks a forest as a user
// would, and works every node out again from its children until nothing changes.

import earley { Alternative, Forest, NodeId, Phrase }

// A phrase's start, end and rule, which is the order that ties are listed in.
pub type PhraseKey = (Int, Int, Int)

pub fn key_of(phrase: Phrase) -> PhraseKey { (phrase.start, phrase.end, phrase.rule) }

// A tree's cost, and its number of phrases.
pub type Score = (Int, Int)

pub const scores_kept = 12

// What's known of some trees: the best few scores, and the least cost of a tree with each phrase.
pub data Summary { scores: List<Score> = [], phrases: Map<PhraseKey, Int> = Map() }

pub fn summarize(forest: Forest, price: fn(PhraseKey) -> Int) -> Summary {
  var known = List.filled(forest.node_count(), Summary {})

  // No child is wider than its parent, so each width can be finished before the next.
  ids = List.filled_by(known.size, number => NodeId(number))
  for width in 0..=forest.node(forest.root()).end {
    group = ids.filter(id => forest.node(id).end - forest.node(id).start == width)
    var has_changed = true
    while has_changed {
      has_changed = false
      for id in reverse group {
        summary = summarize_node(forest, id, known, price)
        if summary != known[Int(id)] { has_changed = true }
        known[Int(id)] = summary
      }
    }
  }

  known[0]
}

fn summarize_node(
  forest: Forest,
  id: NodeId,
  known: [Summary],
  price: fn(PhraseKey) -> Int,
) -> Summary {
  nothing = Summary { scores: [(0, 0)] }
  if forest.node(id).kind is :token { return nothing }

  var all = Summary {}
  for alternative in forest.alternatives(id) {
    var trees = copy nothing
    if forest.node(id).kind is :nonterminal {
      key = key_of(forest.phrase(id, alternative))
      trees = Summary { scores: [(price(key), 1)], phrases: Map.of_pairs([(key, price(key))]) }
    }

    if alternative.prefix is some(child) { trees = trees.beside(known[Int(child)]) }
    if alternative.last is some(child) { trees = trees.beside(known[Int(child)]) }
    all.scores = best_of(all.scores + trees.scores)
    all.note_phrases(trees, 0)
  }

  all
}

// Summarizes the ways to put one of these trees beside one of the other's.
fn Summary.beside(self, other: Summary) -> Summary {
  sums = @scores.flat_map(a => other.scores.map(b => (a.0 + b.0, a.1 + b.1)))
  var both = Summary { scores: best_of(sums) }
  if other.scores.first() is some((cost, _)) { both.note_phrases(self, cost) }
  if @scores.first() is some((cost, _)) { both.note_phrases(other, cost) }
  both
}

fn Summary.note_phrases(edit self, other: Summary, extra: Int) {
  for key, cost in other.phrases {
    edit least = @phrases.get_or_insert(key, cost + extra)
    least = min(least, cost + extra)
  }
}

fn best_of(scores: [Score]) -> List<Score> { scores.sorted().first_items(scores_kept) }
