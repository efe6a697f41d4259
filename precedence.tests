// Tries the grammars in optional.stet's comments. The tests of what a user sees are in tests/.

import ./tests/notation { grammar_of }

// Says what kind each nonterminal is, if it can be empty.
fn kinds_in(text: Str) -> Text {
  grammar = grammar_of(text).tables
  (used, can_be_empty) = (Used.new(grammar), grammar.nonterminals.map(each => each.is_nullable))
  kinds = Survey.new(used, Outline.rough(used, can_be_empty), can_be_empty).kinds()

  var found = List<Text>()
  for number, nonterminal in grammar.nonterminals {
    if can_be_empty[number] { found.push("{nonterminal.name} {kinds[number]}") }
  }

  found.join(", ")
}

test "a list that recurses at one end is optional" {
  expect kinds_in("W ->; W -> Ww") == "W optional"
}

test "a plain expression needs no atom" {
  expect kinds_in("E -> E+n; E -> ~E; E ->") == "E missing_expression"
}

test "a name for an expression isn't also a name for the clause after it" {
  expect kinds_in("E -> E+E; E -> L*E; E -> n; E ->; L -> EO; O ->; O -> a; O -> L:L")
    == "E missing_expression, L holder, O optional"
}

test "a list of clauses that can't be an atom isn't an expression" {
  expect kinds_in("E -> L+E; E -> n; E ->; L -> EN; N ->; N -> N@L")
    == "E missing_expression, L holder, N optional"
}

test "an expression's operators can be in a layer around it, which is its holder" {
  expect kinds_in("E -> E+T; E -> T; T -> ~E; T -> n; T ->") == "E holder, T missing_expression"
}

test "an expression's operators can be in its variants" {
  expect kinds_in("E -> S; E -> N; E -> n; E ->; S -> E+n; N -> ~E") == "E missing_expression"
}

test "a list doesn't get the operators of the expression that it can be" {
  expect kinds_in("E -> pA; E -> n; A ->; A -> E; A -> A,E") == "A optional"
}

test "an infix variant only makes an expression of what has an atom of its own" {
  expect kinds_in("E -> S; E -> n; E ->; S -> E+E; S -> (E)") == "E missing_expression"
  expect kinds_in("E -> B.B; E -> n; B ->; B -> E; B -> E:E") == "B optional"
}

test "a name for an expression is a missing one, unless it can be something more" {
  shared = "E -> E+E; E -> rV; E -> n; V -> E; V ->"
  expect kinds_in(shared) == "V missing_expression"
  expect kinds_in(shared + "; V -> *") == "V optional"
}

test "a clause that has no empty rule, but can be just a missing expression, is a holder" {
  expect kinds_in("E -> ~R; E -> E!ER; E -> n; E ->; R -> E; R -> E:E")
    == "E missing_expression, R holder"
}

test "a clause doesn't hold a missing expression that never leads back to it" {
  expect kinds_in("E -> pO; E -> n; O -> S; O -> ~E; S -> S+S; S -> k; S ->")
    == "O optional, S missing_expression"
}

test "a list with an empty rule is optional, even if its items can be missing" {
  expect kinds_in("E -> E+E; E -> pA; E -> n; E ->; A ->; A -> AE")
    == "E missing_expression, A optional"
}
