// Tells an optional symbol, which precedence looks past when it's empty, from a missing expression,
// which stays an operand. An expression recurses at both ends, and a list or a clause doesn't.

part of precedence

// An operand may only lead back past optional symbols, so the operands are found in a rough outline
// that looks past all that can be empty.
fn Outline.without_optional_symbols(grammar: Tables, used: Used) -> Outline {
  can_be_empty = grammar.nonterminals.map(each => each.is_nullable)
  smallest =
    grammar.rules.map(rule => Core.new(rule, (_, at) => is_among(rule.body[at], can_be_empty)))
  rough = Outline.new(used, smallest)
  if not can_be_empty.has(true) { return rough }

  kinds = Survey.new(used, rough, can_be_empty).kinds()
  cores = List.filled_by(grammar.rules.size, number => {
    rule = grammar.rules[number]
    Core.new(rule, (end, at) => {
      is_among(rule.body[at], can_be_empty)
        and not rough.reach(end).is_operand(kinds, rule, smallest[number], at)
    })
  })

  if cores == smallest { rough } else { Outline.new(used, cores) }
}

fn is_among(symbol: Symbol, nonterminals: [Bool]) -> Bool {
  symbol is :nonterminal(number) and nonterminals[number]
}

// What a nonterminal is, if it can be empty and leads back. A name for an expression counts as one.
// A holder has no empty rule, and can be a missing expression or something more, as a layer can.
type Kind = expression | holder | optional

// Says whether a symbol that can be empty is an operand at this end.
fn Reach.is_operand(self, kinds: [Kind], rule: Rule, core: Core, at: Size) -> Bool {
  symbol = @recursive_symbol(rule, core, at) else return false
  match kinds[symbol] {
    :expression => true
    :optional => false

    // A list of expressions has the shape of a layer, and mustn't hide an operand behind it.
    :holder => {
      found = @recursive_positions(rule, core)
      at == if @end == :first { found.last() } else { found.first() }
    }
  }
}

// What's needed to find a grammar's expressions. `unit_rules` has an edge for each rule that's
// written with one symbol. An atom is a rule such as `E -> n`, with no symbol that leads back.
type Survey {
  used: read Used,
  rough: read Outline,
  unit_rules: Graph,
  can_be_empty: [Bool],
  has_atom: List<Bool>,
  can_be_atom: List<Bool>,
  is_candidate: List<Bool>,
}

fn Survey.new(used: Used, rough: Outline, can_be_empty: [Bool]) -> Survey {
  unit_rules = used.graph((number, _) => used.rules[number].body.size == 1)
  has_atom = used.has_rule((number, rule) => {
    not rule.body.is_empty() and rough.recursive_positions(rule, rough.cores[number]).is_empty()
  })

  renames = rough.layers.renames
  can_be_atom = renames.ancestors(has_atom)

  // Testing for an expression searches the grammar. So it's only done for what an empty symbol can
  // stand for, and only if that or a layer around it leads back at each end.
  matters = unit_rules.descendants(can_be_empty)
  left = renames.descendants(rough.first.heads_with_operands())
  right = renames.descendants(rough.last.heads_with_operands())
  is_candidate = List.filled_by(matters.size, head => matters[head] and left[head] and right[head])
  Survey { used, rough, unit_rules, can_be_empty, has_atom, can_be_atom, is_candidate }
}

// If E can be empty, the rough outline takes `Left -> E Notes` for a name of Notes too. So the
// plain expressions are found first, and a name is never found by leaving one of those out.
fn Survey.kinds(self) -> List<Kind> {
  plain = @kinds_by(symbol => @is_plain_expression(symbol))
  renames = @used.graph((number, at) => {
    (rule, core) = (@used.rules[number], @rough.cores[number])
    core.can_be_alone(at) and not @rough.recursive_positions(rule, core).any(other => {
      other != at and rule.body[other] is :nonterminal(symbol) and plain[symbol] != :optional
    })
  })

  @kinds_by(symbol => @is_expression(symbol, renames))
}

// Returns each nonterminal's kind, given a test for an expression.
fn Survey.kinds_by(self, passes: fn(Size) -> Bool) -> List<Kind> {
  count = @can_be_empty.size
  is_expression = List.filled_by(count, head => @is_candidate[head] and passes(head))

  // With `Value -> E | ε`, Value can be nothing but an expression, so it's a name for one.
  has_more = @used.has_rule((_, rule) => {
    not is_expression[rule.head] and rule.body is not [] | [:nonterminal(_)]
  })

  can_be_more = @unit_rules.filter_edges((head, _) => not is_expression[head]).ancestors(has_more)
  can_be_missing = List.filled_by(count, head => @can_be_empty[head] and not can_be_more[head])

  has_empty_rule = @used.has_rule((_, rule) => rule.body.is_empty())
  components = @rough.either_end.strongly_connected_components()
  holdings = @rough.layers.renames.filter_edges((head, edge) => {
    not has_empty_rule[head] and components.labels[head] == components.labels[edge.target]
  })

  is_holder = holdings.ancestors(can_be_missing)
  List.filled_by(count, head => {
    if can_be_missing[head] {
      Kind.expression
    } else if is_holder[head] {
      :holder
    } else {
      :optional
    }
  })
}

// Says whether its own rules have it at both ends, going by just the rules of one symbol for names.
fn Survey.is_plain_expression(self, symbol: Size) -> Bool {
  itself = @only(symbol)
  @has_both_operands(itself, @unit_rules.ancestors(itself))
}

// Says whether the nonterminal is both a left and a right operand of its own operators.
fn Survey.is_expression(self, symbol: Size, renames: Graph) -> Bool {
  if @is_plain_expression(symbol) { return true }

  // Where E isn't plain, this is all that tells it from Notes.
  if not @can_be_atom[symbol] { return false }

  // Its operators can be in its layers, or in heads of their own as in `E -> Sum`. But a list can
  // be just one E, and E's operators aren't the list's, so the search stops at what can be an atom.
  itself = @only(symbol)
  (names, variants) = (renames.ancestors(itself), renames.descendants(itself))

  // allow(slow-guard): the list that's checked has one item
  heads = @rough.either_end.reached_along([symbol], (_, head) => {
    names[head] or (variants[head] and not @can_be_atom[head])
  })

  @has_both_operands(heads, names) or (@has_atom[symbol] and @has_infix_rule(variants, names))
}

fn Survey.only(self, symbol: Size) -> List<Bool> {
  List.filled_by(@can_be_empty.size, head => head == symbol)
}

// Says whether these heads' rules have one of the names as a left operand, and one as a right.
fn Survey.has_both_operands(self, heads: [Bool], names: [Bool]) -> Bool {
  rules = @used.rules_of(heads)
  End.all.all(end => rules.any(number => @operand(number, end, names) is not none))
}

// Says whether a single rule has both.
fn Survey.has_infix_rule(self, heads: [Bool], names: [Bool]) -> Bool {
  @used.rules_of(heads).any(number => {
    @operand(number, :first, names) is some(left)
      and @operand(number, :last, names) is some(right)
      and left < right
  })
}

// Returns the outermost position where one of the names can be the operand at this end.
fn Survey.operand(self, number: u32, end: End, names: [Bool]) -> Int? {
  (body, core) = (@used.rules[number].body, @rough.cores[number])
  for depth in 0..body.size - 1 {
    at = if end == :first { depth } else { body.size - 1 - depth }
    if not core.can_be_at(end, at) { break }
    if body[at] is :nonterminal(symbol) and names[symbol] { return at }
  }

  none
}
