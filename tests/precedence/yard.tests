// A model of precedence for one table of operators: a shunting-yard parser, which settles its
// conflicts as yacc does. It calls nothing in the package.

import earley { Level }

// Returns the expression's grouping, or none at all if it chains two operators that can't be.
pub fn yard_groupings(input: Str, levels: [Level]) -> List<Text> {
  var yard = Yard { levels }
  if yard.parse(input) is some(tree) { [tree] } else { [] }
}

type Yard { levels: List<Level>, operands: List<Text> = [], waiting: List<Char> = [] }

fn Yard.parse(edit self, input: Str) -> Text? {
  for token in input.chars {
    if token == 'n' {
      @operands.push("n")
      continue
    }

    while token is not '~' | '-' and @waiting.last() is some(top) {
      side = if @rank(top) == @rank(token) {
        @levels[@rank(top)].associativity
      } else if @rank(top) > @rank(token) {
        :left
      } else {
        :right
      }

      if side == :neither { return none }
      if side == :right { break }
      @reduce()
    }

    @waiting.push(token)
    if token == '!' { @reduce() }
  }

  while not @waiting.is_empty() { @reduce() }
  @operands.pop()
}

fn Yard.rank(self, operator: Char) -> Int {
  @levels.find_where(each => each.labels.has("{operator}")) else panic("all are ranked")
}

fn Yard.reduce(edit self) {
  operator = @waiting.remove(@waiting.size - 1)
  last = @operands.remove(@operands.size - 1)
  grouped = match operator {
    '!' => "[{last}!]"
    '~' | '-' => "[{operator}{last}]"
    else => "[{@operands.remove(@operands.size - 1)}{operator}{last}]"
  }

  @operands.push(grouped)
}
