// A model for inputs that have too many derivations to write out. It finds where each nonterminal
// can end, given where it starts, by trying every rule until nothing changes. It calls nothing in
// the package.

import earley { Rule, Symbol }
import ./notation { fits }

// A set of positions, with a bit for each. The position after the input's end stands for all that's
// beyond it, where any terminal fits.
pub type Positions = u64

pub fn only(position: Int) -> Positions { u64(1) << position }

pub type Spans {
  rules: List<Rule<Char>>,
  input: List<Char>,
  off: List<Char>,
  ends: List<[Positions; 26]>,
}

pub fn Spans.new(rules: [Rule<Char>], input: Str, off: Str) -> Spans {
  var spans = Spans {
    rules,
    input: input.char_list(),
    off: off.char_list(),
    ends: List.filled(input.size + 2, [0; 26]),
  }

  for start in reverse 0..spans.ends.size {
    loop {
      before = spans.ends[start]
      for rule in rules {
        spans.ends[start][number(rule.head)] |= spans.after(rule.body, start)
      }

      if spans.ends[start] == before { break }
    }
  }

  spans
}

fn number(name: Str) -> Int { name[0] - 'A' }

// Returns the positions where these symbols can end.
fn Spans.after(self, symbols: [Symbol<Char>], start: Int) -> Positions {
  var reached = only(start)
  for symbol in symbols {
    var next: Positions = 0
    for middle in start..@ends.size {
      if reached & only(middle) != 0 { next |= @after_one(symbol, middle) }
    }

    reached = next
  }

  reached
}

fn Spans.after_one(self, symbol: Symbol<Char>, start: Int) -> Positions {
  match symbol {
    :nonterminal(name) => @ends[start][number(name)]
    :terminal(letter) if @off.has(letter) => 0
    :terminal(_) if start >= @input.size => only(@input.size + 1)
    :terminal(letter) => if fits(@input[start], letter) { only(start + 1) } else { 0 }
  }
}

fn Spans.sentence_ends(self) -> Positions { @ends[0][number(@rules[0].head)] }

pub fn Spans.is_sentence(self) -> Bool { @sentence_ends() & only(@input.size) != 0 }
pub fn Spans.begins_sentence(self) -> Bool { @sentence_ends() >= only(@input.size) }
