// Examples of symbols that can be empty. Lists and clauses are optional, and a missing expression
// is an operand.

import ../notation { forest_of }
import ./groupings { groupings, level }

// Optional words.

test "precedence looks past an optional symbol, unless it's there" {
  grammar = "&: E -> E&E; l: E -> ElES; +: E -> E+E; E -> n; S -> es; S ->"
  levels = [level(:left, "&"), level(:left, "l"), level(:left, "+")]
  expect "{forest_of(grammar, "n+nln+n&n").count()}" == "14"
  expect groupings(grammar, "n+nln+n&n", levels) == ["[[[n+n]l[n+n]]&n]"]
  expect groupings(grammar, "nln&n", levels) == ["[[nln]&n]"]
  expect groupings(grammar, "nlnes+n", levels) == ["[[nln[es]]+n]"]
}

test "an optional symbol can come first" {
  grammar = "+: E -> TE+E; *: E -> E*E; E -> n; T -> @; T ->"
  levels = [level(:left, "+"), level(:left, "*")]
  expect groupings(grammar, "n*n+n", levels) == ["[[n*n]+n]"]
  expect groupings(grammar, "n*@n+n", levels) == ["[n*[@n+n]]"]
}

test "an optional symbol can be in a rule that isn't ranked" {
  grammar = "E -> SN; *: E -> E*E; E -> n; +: S -> E+E; N -> '; N ->"
  levels = [level(:left, "+"), level(:left, "*")]
  expect groupings(grammar, "n+n*n", levels) == ["[n+[n*n]]"]
  expect groupings(grammar, "n+n'*n", levels) == ["[[[n+n]']*n]"]
}

test "there can be any number of optional symbols" {
  (tags, notes) = ("T".repeat(40), "N".repeat(40))
  grammar = "+: E -> {tags}E+E{notes}; *: E -> E*E; E -> n; T -> @; T ->; N ->"
  expect groupings(grammar, "n*n+n*n", [level(:left, "+"), level(:left, "*")]) == ["[[n*n]+[n*n]]"]
}

test "a rule has no rank where all but one of its symbols are empty" {
  grammar = "~: E -> ~E; x: E -> PL; E -> n; !: P -> E!; L -> eE; L ->"
  levels = [level(:left, "x"), level(:right, "~"), level(:left, "!")]
  expect groupings(grammar, "~n!", levels) == ["[~[n!]]"]
}

test "a name with an optional symbol is still a name, even if its operand can be empty" {
  grammar = "+: E -> L+R; *: E -> L*R; E -> n; E ->; L -> EN; R -> EN; N -> '; N ->"
  expect groupings(grammar, "n+n*n+n", [level(:left, "+"), level(:left, "*")]) == ["[[n+[n*n]]+n]"]
}

test "an optional symbol doesn't change whether a nonterminal is a layer" {
  shared = "+: E -> E+T; E -> n; E ->; T -> E; T -> EW; W -> a; A -> W; A ->; "
  levels = [level(:left, "+")]
  expect groupings(shared + "T -> W!TA", "n+n+n", levels)
    == groupings(shared + "T -> W!T; T -> W!TW", "n+n+n", levels)
}

// Lists and clauses.

test "an optional clause can end with an operand of its own" {
  levels = [level(:right, "i"), level(:left, "+")]
  grammar = "i: E -> iEtEL; +: E -> E+E; E -> n; i: L -> eE; L ->"
  expect groupings(grammar, "intn+n", levels) == ["[int[n+n]]"]
  expect groupings(grammar, "intnen+n", levels) == ["[intn[e[n+n]]]"]

  // The clause can be repeated, and its operand can be empty.
  for more in ["; i: L -> LeE", "; E ->"] {
    expect groupings(grammar + more, "intn+n", levels) == ["[int[n+n]]"]
  }
}

test "a list of clauses with an empty rule is optional" {
  list = each("i: L -> eEtEL", "i: L -> LeEtE")
  grammar = "i: E -> iEtEL; +: E -> E+E; E -> n; L ->; " + list
  levels = [level(:right, "i"), level(:left, "+")]
  expect groupings(grammar, "intnentn+n", levels) == ["[intn[ent[n+n]]]"]
  expect groupings(grammar, "intn+n", levels) == ["[int[n+n]]"]
}

test "a list of expressions with an empty rule is optional, though it can be just one of them" {
  list = each("A -> AE", "A -> EA", "A -> L; L -> E; L -> LE", "A -> E; A -> EE")
  grammar = "p: E -> pA; +: E -> E+E; E -> n; A ->; " + list
  levels = [level(:right, "p"), level(:left, "+")]
  expect groupings(grammar, "pn+n", levels) == ["[p[n+n]]"]
  expect groupings(grammar, "pnn+n", levels) == ["[p[n[n+n]]]"]
  expect groupings(grammar, "p+n", levels) == ["[p+n]"]
}

const dotted_names = "; P -> n; P -> P.n"

test "an optional clause can begin with a dotted name" {
  grammar = "&: E -> E&E; l: E -> ElEO; E -> P; O ->; O -> F; F -> P; F -> P=E" + dotted_names
  levels = [level(:left, "&"), level(:left, "l")]
  expect groupings(grammar, "nln&n", levels) == ["[[nln]&n]"]
  expect groupings(grammar, "nlnln", levels) == ["[[nln]ln]"]
  expect groupings(grammar, "nlnln", [level(:neither, "l")]).is_empty()
}

test "an optional clause that begins with a dotted name doesn't lose a sentence its only reading" {
  grammar = "+: E -> T+T; E -> TO; -: T -> -T; T -> E!; T -> n; O ->; O -> P=E" + dotted_names
  expect groupings(grammar, "-n+n", [level(:right, "-"), level(:left, "+")]) == ["[[-n]+n]"]
}

test "an optional list of clauses can follow a left operand, even one that can be missing" {
  notes = each("L -> EO; O ->; O -> N; N -> @L; N -> N@L", "L -> EN; N ->; N -> N@L")
  grammar = "+: E -> L+E; *: E -> L*E; E -> n; " + notes + each("", "; E ->")
  levels = [level(:left, "+"), level(:left, "*")]
  expect groupings(grammar, "n+n*n", levels) == ["[n+[n*n]]"]
  expect groupings(grammar, "n+n+n", levels) == ["[[n+n]+n]"]
  expect groupings(grammar, "n+n+n", [level(:neither, "+")]).is_empty()
}

test "an optional list of clauses doesn't lose a sentence one of its readings" {
  grammar = "E -> n; p: E -> E!O; O ->; O -> A; p: A -> @E; p: A -> A@E"
  expect groupings(grammar, "n!@n!@n", [level(:right, "p")])
    == ["[n![@[n![@n]]]]", "[n![[@[n!]]@n]]"]
}

test "a pair of expressions can be optional" {
  grammar = "y: E -> yO; +: E -> E+E; E -> n; O ->; O -> E:E"
  levels = [level(:right, "y"), level(:left, "+")]
  expect groupings(grammar, "y+n", levels) == ["[y+n]"]
  expect groupings(grammar, "yn:n+n", levels) == ["[y[n:[n+n]]]"]
}

test "a pair of left operands can be optional after another, even if they can be missing" {
  grammar = "+: E -> E+E; *: E -> L*E; E -> n; E ->; L -> EO; O ->; O -> a; O -> L:L"
  expect groupings(grammar, "n+n*n", [level(:left, "+"), level(:left, "*")]) == ["[n+[n*n]]"]
}

test "a clause whose one expression is missing doesn't hide the operand behind it" {
  grammar = "&: E -> E&E; l: E -> ElEA; E -> n; E ->; A -> E; A -> E:E"
  kept = groupings(grammar, "nln&n", [level(:left, "&"), level(:left, "l")])
  expect kept.has("[[nln]&n]") and not kept.has("[nl[n&n]]")
}

// Missing expressions.

test "an operand that can be empty stays an operand" {
  grammar = each(
    "+: E -> E+E; *: E -> E*E; E -> n; E ->",
    "+: E -> L+R; *: E -> L*R; E -> n; E ->; L -> E; R -> E",
    "+: E -> L+L; *: E -> L*L; E -> n; L -> E; L ->",
    "+: E -> EPE; *: E -> EME; E -> n; E ->; P -> +; M -> *",
    "+: E -> TE+EN; *: E -> TE*EN; E -> n; E ->; T ->; N ->",
    "+: E -> L+R; *: E -> L*R; E -> n; E ->; L -> EN; R -> NE; N ->",
  )

  expect groupings(grammar, "n*+n", [level(:left, "+"), level(:left, "*")]) == ["[[n*]+n]"]
}

test "a name for an operand or for nothing is an operand, unlike a rule that's written twice" {
  shared = "+: E -> E+E; E -> n; "
  levels = [level(:right, "r"), level(:left, "+")]
  expect groupings(shared + "r: E -> rV; V -> E; V ->", "r+n", levels).is_empty()
  expect groupings(shared + "r: E -> rE; r: E -> r", "r+n", levels).size == 1
}

test "an operand that can be empty isn't looked past, even to another operand" {
  shared = "+: E -> E+E; E -> n; E ->; "
  levels = [level(:left, "+"), level(:right, "~")]
  expect groupings(shared + "~: E -> ~EE", "~n+n", levels).has("[~[n+n]]")
  expect groupings(shared + "E -> #P; ~: P -> ~EE", "#~n+n", levels).has("[#[~[n+n]]]")

  // The + never meets the looser #, since an empty E is between them.
  with_loose = [level(:right, "#"), level(:left, "+"), level(:right, "~")]
  expect groupings(shared + "~: E -> ~PE; #: P -> #E", "~#n+n", with_loose).has("[[~[#n]]+n]")
}

test "an operand that can be empty stays one, whether or not what's before it is optional" {
  shared = "~: E -> H~H; E -> n; E ->; H -> n; Z -> Ed; D -> Z; D ->; "
  levels = [level(:left, "+"), level(:left, "~")]
  for rules in ["+: H -> DE", "+: H -> ZE; H -> E"] {
    expect groupings(shared + rules, "nd~n", levels).is_empty()
  }
}

test "what's behind an operand that can be empty doesn't lead back through it" {
  grammar = "E -> PE; E -> n; E ->; +: P -> E+E"
  expect groupings(grammar, "n+n+n", [level(:left, "+")]) == groupings(grammar, "n+n+n", [])
}

// If what's missing were optional, the ~ would have no operand, and could stay apart from the +.
test "a missing expression is an operand, however its operators are written" {
  grammar = each(
    "~: E -> ~E; +: E -> E+E; E -> n; E ->",
    "~: E -> ~E; +: E -> E+n; E ->",
    "E -> S; E -> P; E -> n; E ->; +: S -> E+E; ~: P -> ~E",
    "E -> S; E -> P; E -> n; E ->; +: S -> E+n; ~: P -> ~E",
    "E -> S; E -> P; E -> F; E ->; +: S -> E+E; ~: P -> ~E; F -> n; F -> E!",
    "E -> S; E -> n; E ->; +: S -> E+E; ~: S -> ~E; S -> (E)",
    "+: E -> E+T; E -> T; *: T -> T*F; T -> F; ~: F -> ~E; F -> n; F ->",
    "~: E -> ~R; +: E -> E+E; E -> n; E ->; R -> EN; N ->; N -> '",
  )

  kept = groupings(grammar, "~+n", [level(:right, "~"), level(:left, "+")])
  expect kept == ["[~[+n]]"]
}

test "a name for an expression or for nothing is an operand, and so is any name for that" {
  value =
    each("V -> E; V ->", "V -> W; W -> E; W ->", "V -> G; V ->; G -> E", "V -> E; V -> Z; Z ->")
  sums = each("+: E -> E+E; E -> n", "+: E -> E+T; E -> T; T -> n; T -> -E")
  levels = [level(:right, "r"), level(:left, "+")]
  expect groupings("r: E -> rV; {sums}; {value}", "r+n", levels).is_empty()
}

// The limits of going by a nonterminal's shape.

test "a layer with an empty rule of its own is a list, and so is optional" {
  grammar = "+: E -> E+T; E -> T; E ->; ~: T -> ~E; T -> n"
  expect groupings(grammar, "~+n", [level(:right, "~"), level(:left, "+")]) == ["[~+n]", "[~[+n]]"]
}

test "a name for a layer that recurses at one end, or for nothing, is optional" {
  grammar = "+: E -> E+T; E -> T; r: T -> rV; T -> n; V -> E; V ->"
  levels = [level(:right, "r"), level(:left, "+")]
  expect groupings(grammar, "r+n", levels) == ["[r+n]"]
  expect groupings(grammar, "rn+n", levels) == ["[r[n+n]]"]
}

test "a list that recurses at both ends is an expression" {
  grammar = "p: E -> pA; +: E -> E+E; E -> n; A ->; A -> E; A -> A,A"
  expect groupings(grammar, "p+n", [level(:right, "p"), level(:left, "+")]).is_empty()
}

test "a clause is an expression if it has an atom of its own and can be both operands of one rule" {
  grammar = "r: E -> B.B; +: E -> E+E; E -> n; B ->; B -> *; B -> E"
  expect groupings(grammar, "n.+n", [level(:right, "r"), level(:left, "+")]).is_empty()
}

test "a clause that can be a missing expression isn't an operand if an optional one is behind it" {
  shared = "+: E -> E+E; E -> n; E ->; R -> E; R -> E:E; T ->; T -> @E; "
  levels = [level(:right, "r"), level(:left, "+")]
  expect groupings(shared + "r: E -> rTR", "r+n", levels) == ["[r+n]", "[r[+n]]"]
  expect groupings(shared + "r: E -> rR; r: E -> r@ER", "r+n", levels) == ["[r[+n]]"]
}
