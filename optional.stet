// Tells an optional symbol, which precedence looks past when it's empty, from a missing expression,
// which stays an operand.
//
// README.md's rule is that a symbol that can be empty is optional, unless it's an expression or
// just a name for one, and that an expression recurses at both ends. `Survey.kinds` applies that in
// steps. Each step's comment has a grammar that needs it, and precedence.tests tries them all.
//
// There are three senses of "A is a name for B", and each is a graph with an edge from A to B:
//
// - `written_as` needs a rule of one symbol, as in `Value -> E`. That's a name for certain, so it's
//   used to say that A is nothing more than B.
// - `shrinks_to` also lets the rule have other symbols, if they can be empty. When E and Notes both
//   can, `Left -> E Notes` shrinks to either. It's used to ask whether A could be just a B.
// - `name_for` is between the two. It never leaves out a plain expression, so if E is one, Left is
//   only a name for E. It's used to find the operators of the expressions that aren't plain.

part of precedence

// Returns the outline that looks past just the optional symbols. An operand may only lead back past
// those, so they have to be found from a rougher one.
fn Outline.without_optional_symbols(grammar: Tables, used: Used) -> Outline {
  can_be_empty = grammar.nonterminals.map(each => each.is_nullable)
  rough = Outline.rough(used, can_be_empty)
  if not can_be_empty.has(true) { return rough }

  kinds = Survey.new(used, rough, can_be_empty).kinds()
  cores = List.filled_by(grammar.rules.size, number => {
    rule = grammar.rules[number]
    Core.new(rule, (end, at) => {
      is_among(rule.body[at], can_be_empty)
        and not stays_an_operand(kinds, rough.reach(end), rule, rough.cores[number], at)
    })
  })

  if cores == rough.cores { rough } else { Outline.new(used, cores) }
}

// Returns the outline that looks past all that can be empty.
fn Outline.rough(used: Used, can_be_empty: [Bool]) -> Outline {
  cores = used.rules.map(rule => Core.new(rule, (_, at) => is_among(rule.body[at], can_be_empty)))
  Outline.new(used, cores)
}

// A set of nonterminals is a flag for each, as the graph's searches take and give them.
fn is_among(symbol: Symbol, nonterminals: [Bool]) -> Bool {
  symbol is :nonterminal(number) and nonterminals[number]
}

// What a nonterminal is when it's empty. A holder can be just a missing expression, or else
// something more, and has no empty rule of its own.
type Kind = missing_expression | holder | optional

// Says whether a symbol that can be empty is an operand at this end of its rule. One that doesn't
// lead back there never is.
fn stays_an_operand(kinds: [Kind], reach: Reach, rule: Rule, core: Core, at: Size) -> Bool {
  symbol = reach.recursive_symbol(rule, core, at) else return false
  match kinds[symbol] {
    :missing_expression => true
    :optional => false

    // A holder may be a layer or a clause, so it's only an operand if it hides no other. Where E
    // can be missing and `Range -> E | E : E`, Range is one in `~ Range`, but not in `E ! E Range`.
    :holder => {
      found = reach.recursive_positions(rule, core)
      innermost = if reach.end == :first { found.last() } else { found.first() }
      at == innermost
    }
  }
}

// The facts about a grammar that the steps share. An atom is a rule such as `E -> n`, which isn't
// empty and has no symbol that leads back.
type Survey {
  used: read Used,
  rough: read Outline,
  written_as: Graph,
  shrinks_to: read Graph,
  can_be_empty: [Bool],
  has_atom: List<Bool>,
  can_be_atom: List<Bool>,
}

fn Survey.new(used: Used, rough: Outline, can_be_empty: [Bool]) -> Survey {
  written_as = used.graph((number, _) => used.rules[number].body.size == 1)
  shrinks_to = rough.layers.renames
  has_atom = used.has_rule((number, rule) => {
    not rule.body.is_empty() and rough.recursive_positions(rule, rough.cores[number]).is_empty()
  })

  can_be_atom = shrinks_to.ancestors(has_atom)
  Survey { used, rough, written_as, shrinks_to, can_be_empty, has_atom, can_be_atom }
}

// Returns each nonterminal's kind. Finding all the expressions needs `name_for`, and that needs to
// know what's an expression, so the plain ones are found first to break the circle.
fn Survey.kinds(self) -> List<Kind> {
  (candidates, holdings) = (@candidates(), @holdings())
  plain = @those(head => candidates[head] and @is_plain_expression(head))
  name_for = @name_for(never_left_out: holdings.ancestors(@missing_expressions(plain)))

  expressions = @those(head => {
    plain[head] or (candidates[head] and @is_indirect_expression(head, name_for))
  })

  missing = @missing_expressions(expressions)
  holders = holdings.ancestors(missing)
  List.filled_by(missing.size, head => {
    if missing[head] {
      Kind.missing_expression
    } else if holders[head] {
      :holder
    } else {
      :optional
    }
  })
}

fn Survey.those(self, passes: fn(Size) -> Bool) -> List<Bool> {
  List.filled_by(@can_be_empty.size, head => passes(head))
}

// Returns the nonterminals that are worth testing, since each test searches the grammar. Something
// that can be empty must stand for one, and it or a layer around it must lead back at each end.
// That rules out a list such as `Words -> ε | Words w` at once.
fn Survey.candidates(self) -> List<Bool> {
  matters = @written_as.descendants(@can_be_empty)
  left = @shrinks_to.descendants(@rough.first.heads_with_operands())
  right = @shrinks_to.descendants(@rough.last.heads_with_operands())
  @those(head => matters[head] and left[head] and right[head])
}

// Says whether the nonterminal's own rules have it as a left operand and as a right one, as in
// `E -> E + n | ~ E | ε`. An operand may be written as a name, such as Left with `Left -> E`.
fn Survey.is_plain_expression(self, symbol: Size) -> Bool {
  itself = @those(head => head == symbol)
  @has_both_operands(itself, names: @written_as.ancestors(itself))
}

// Returns the edges of `shrinks_to` that don't leave out one of these, where it leads back.
//
//     E    -> E + E | Left * E | n | ε
//     Left -> E Opt
//     Opt  -> ε | a | Left : Left
//
// Left shrinks to Opt if its E is left out. But as a name for Opt, it would make an expression of
// that clause.
fn Survey.name_for(self, never_left_out: [Bool]) -> Graph {
  @used.graph((number, at) => {
    (rule, core) = (@used.rules[number], @rough.cores[number])
    core.can_be_alone(at) and not @rough.recursive_positions(rule, core)
      .any(other => { other != at and is_among(rule.body[other], never_left_out) })
  })
}

// Says whether the nonterminal is an expression by way of other heads' rules, or of looser names.
// For that it has to be able to be an atom, as an expression can and a list of clauses can't:
//
//     E     -> Left + E | n | ε
//     Left  -> E Notes
//     Notes -> ε | Notes @ Left
//
// E isn't plain here, so Left is a name for both E and Notes, and each seems to be both operands of
// its own rule. But only E can be an n.
fn Survey.is_indirect_expression(self, symbol: Size, name_for: Graph) -> Bool {
  if not @can_be_atom[symbol] { return false }

  itself = @those(head => head == symbol)
  (names, variants) = (name_for.ancestors(itself), name_for.descendants(itself))
  @has_both_operands(@operator_heads(symbol, names, variants), names)
    or @has_infix_variant(symbol, names, variants)
}

// Returns the heads whose rules count as the nonterminal's own operators, going out from the ends
// of its rules. They're its `names`, which include the layers around it, and its `variants`, which
// are what it's a name for:
//
//     E -> E + T | T          E   -> Sum | Neg | n | ε
//     T -> ~ E | n | ε        Sum -> E + n
//                             Neg -> ~ E
//
// A variant that can be an atom is an expression in its own right, and keeps its operators. So
// `Args -> ε | E | Args , E` doesn't get a right operand from `E -> print Args | n`.
fn Survey.operator_heads(self, symbol: Size, names: [Bool], variants: [Bool]) -> List<Bool> {
  // allow(slow-guard): the list that's checked has one item
  @rough.either_end.reached_along([symbol], (_, head) => {
    names[head] or (variants[head] and not @can_be_atom[head])
  })
}

// Says whether the nonterminal has an atom of its own, and can be a phrase with itself as both
// operands. That finds an operator that `operator_heads` misses because its head has an atom too:
//
//     E   -> Sum | n | ε
//     Sum -> E + E | ( E )
//
// Without an atom of its own, `Bound -> ε | E | E : E` stays a clause in `E -> Bound .. Bound | n`.
fn Survey.has_infix_variant(self, symbol: Size, names: [Bool], variants: [Bool]) -> Bool {
  @has_atom[symbol] and @used.rules_of(variants).any(number => {
    @operand_position(number, :first, names) is some(left)
      and @operand_position(number, :last, names) is some(right)
      and left < right
  })
}

// Says whether these heads' rules have one of the names as a left operand, and one as a right.
fn Survey.has_both_operands(self, heads: [Bool], names: [Bool]) -> Bool {
  rules = @used.rules_of(heads)
  End.all.all(end => rules.any(number => @operand_position(number, end, names) is not none))
}

// Returns the outermost position where one of the names can be a rule's operand at this end. It
// can't be the symbol at the other end, which would leave no room for an operator.
fn Survey.operand_position(self, number: u32, end: End, names: [Bool]) -> Int? {
  (body, core) = (@used.rules[number].body, @rough.cores[number])
  for depth in 0..body.size - 1 {
    at = if end == :first { depth } else { body.size - 1 - depth }
    if not core.can_be_at(end, at) { break }
    if is_among(body[at], names) { return at }
  }

  none
}

// Returns the nonterminals that can be empty, and are otherwise nothing but these expressions. With
// `Value -> E | ε`, Value is one if E is an expression, but it isn't with `Value -> E | * | ε`.
fn Survey.missing_expressions(self, expressions: [Bool]) -> List<Bool> {
  has_more = @used.has_rule((_, rule) => {
    not expressions[rule.head] and rule.body is not [] | [:nonterminal(_)]
  })

  can_be_more = @written_as.filter_edges((head, _) => not expressions[head]).ancestors(has_more)
  @those(head => @can_be_empty[head] and not can_be_more[head])
}

// Returns the edges that lead from a holder down to its missing expression. With `E -> E + T | T`
// and `T -> ~ E | n | ε`, E holds T, because it shrinks to T and T leads back to it.
//
// `Opt -> Size | ~ E` doesn't hold a Size that never leads back to Opt. Nor does a head with an
// empty rule hold anything, so `Args -> ε | Args E` stays a list even if E can be missing.
fn Survey.holdings(self) -> Graph {
  has_empty_rule = @used.has_rule((_, rule) => rule.body.is_empty())
  component = @rough.either_end.strongly_connected_components().labels
  @shrinks_to.filter_edges((head, edge) => {
    not has_empty_rule[head] and component[head] == component[edge.target]
  })
}
