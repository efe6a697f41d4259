import earley { Associativity, BadLevels, Level }
import random
import ./compare { parse }
import ./groupings { grouping, groupings, level }
import ./notation { forest_of }

// Each operator's label is its own character. ~ and - are prefix operators, and ! is postfix.
const operators = "+: E -> E+E; *: E -> E*E; ^: E -> E^E; <: E -> E<E; ~: E -> ~E; -: E -> -E; "
  + "!: E -> E!; E -> (E); E -> n"

fn usual_groupings(input: Str) -> Text {
  levels = [
    level(:right, "~"),
    level(:neither, "<"),
    level(:left, "+"),
    level(:left, "*"),
    level(:right, "-"),
    level(:right, "^"),
    level(:left, "!"),
  ]

  groupings(operators, input, levels).join(" or ")
}

test usual_groupings {
  "n+n*n"   => "[n+[n*n]]"
  "n+n+n"   => "[[n+n]+n]"
  "n^n^n"   => "[n^[n^n]]"
  "(n+n)*n" => "[[([n+n])]*n]"
  "n<n<n"   => ""
  "n<n+n"   => "[n<[n+n]]"
  "-n^n"    => "[-[n^n]]"
  "n^-n"    => "[n^[-n]]"
  "n^-n*n"  => "[[n^[-n]]*n]"
  "n*~n+n"  => "[n*[~[n+n]]]"
  "-n!"     => "[-[n!]]"
}

test "an operator that isn't listed stays ambiguous" {
  expect groupings(operators, "n+n*n", [level(:left, "+")]) == ["[[n+n]*n]", "[n+[n*n]]"]
}

test "precedence applied twice keeps just the trees that both sets of levels allow" {
  input = "n+n*n+n"
  forest = forest_of("+: E -> E+E; *: E -> E*E; E -> n", input)
  expect "{forest.count()}" == "5"

  once = try forest.filter_by_precedence([level(:left, "+")])
  expect once.trees().map(tree => grouping(tree, input)).sorted()
    == ["[[[n+n]*n]+n]", "[[n+[n*n]]+n]", "[[n+n]*[n+n]]", "[n+[n*[n+n]]]"]

  twice = try once.filter_by_precedence([level(:left, "+"), level(:left, "*")])
  expect grouping(try twice.only_tree(), input) == "[[n+[n*n]]+n]"
}

test "precedence is seen through rules that only rename" {
  grammar = "E -> S; E -> P; E -> n; +: S -> E+E; *: P -> E*E"
  expect groupings(grammar, "n+n*n+n", [level(:left, "+"), level(:left, "*")]) == ["[[n+[n*n]]+n]"]
}

test "an infix operator's operands can have names of their own" {
  grammar = "+: E -> L+R; *: E -> L*R; E -> n; L -> E; R -> E"
  levels = [level(:left, "+"), level(:left, "*")]
  expect groupings(grammar, "n+n*n", levels) == ["[n+[n*n]]"]
  expect groupings(grammar, "n+n+n", levels) == ["[[n+n]+n]"]
  expect groupings(grammar, "n+n+n", [level(:neither, "+"), level(:left, "*")]).is_empty()
}

test "so can a prefix or a postfix operator's, through a chain of names" {
  grammar = "-: E -> -O; !: E -> T!; +: E -> E+E; E -> n; O -> E; T -> V; V -> E"
  levels = [level(:left, "+"), level(:right, "-"), level(:left, "!")]
  expect groupings(grammar, "-n+n!", levels) == ["[[-n]+[n!]]"]
  expect groupings(grammar, "-n!", levels) == ["[-[n!]]"]
}

test "an operand's name can have other rules too" {
  grammar = "+: E -> L+R; *: E -> L*R; E -> n; L -> E; L -> E!; R -> E; R -> -R; R -> m"
  levels = [level(:left, "+"), level(:left, "*")]
  expect groupings(grammar, "n+n*n+m", levels) == ["[[n+[n*n]]+m]"]
}

test "an operator can be a nonterminal, or have several parts" {
  grammar = "-: E -> ME; *: E -> E*E; c: E -> EqE,E; M -> -; E -> n"
  levels = [level(:right, "c"), level(:right, "-"), level(:left, "*")]
  expect groupings(grammar, "n*-n", levels) == ["[n*[-n]]"]
  expect groupings(grammar, "nqn,nqn,n", levels) == ["[nqn,[nqn,n]]"]
  expect groupings(grammar, "nqnqn,n,n*n", levels) == ["[nq[nqn,n],[n*n]]"]
}

test "an operator can be spread over two rules" {
  grammar = "~: E -> ~E; E -> C); c: C -> E(E; E -> n"
  expect groupings(grammar, "~n(n)", [level(:right, "~"), level(:left, "c")]) == ["[~[[n(n])]]"]
  expect groupings(grammar, "~n(n)", [level(:left, "c"), level(:right, "~")]) == ["[[[~n](n])]"]
}

test "levels don't overrule a grammar that has already chosen" {
  grammar = "+: E -> E+T; E -> T; *: T -> T*n; T -> n"
  expect groupings(grammar, "n*n+n", [level(:right, "*"), level(:right, "+")]) == ["[[n*n]+n]"]
}

test "nor do they if the innermost layer has an operator that leads back to the outermost" {
  grammar = "+: E -> E+T; E -> T; *: T -> T*F; T -> F; ~: F -> ~E; F -> n"
  levels = [level(:right, "~"), level(:left, "+*")]
  expect groupings(grammar, "n+n*n", levels) == ["[n+[n*n]]"]
  expect groupings(grammar, "n*~n+n*n", levels) == ["[n*[~[n+[n*n]]]]"]
  expect groupings(grammar, "n+n+n", [level(:right, "~+*")]) == ["[[n+n]+n]"]
}

test "a layer with an infix rule of its own isn't a name for the next layer" {
  grammar = "+: E -> E+T; E -> T; *: T -> T*F; T -> F; ~: F -> ~E; F -> n"
  expect groupings(grammar, "~n*n", [level(:left, "*"), level(:right, "~")]).size == 2
}

test "in a layered grammar, levels can reject a sentence's only reading" {
  grammar = "+: E -> E+T; E -> T; E -> E!; *: T -> T*F; T -> F; ~: F -> ~E; F -> n"
  expect groupings(grammar, "~n!*n", []) == ["[[~[n!]]*n]"]
  expect groupings(grammar, "~n!*n", [level(:right, "~"), level(:left, "*")]).is_empty()
  expect groupings(grammar, "~n!*n", [level(:left, "*"), level(:right, "~")]) == ["[[~[n!]]*n]"]
}

test "an operator is no rival for an operand that could never hold it" {
  assignments = "=: E -> V=E; +: E -> E+E; E -> n; V -> n; V -> E.n"
  expect groupings(assignments, "n+n=n", [level(:right, "="), level(:left, "+")]) == ["[n+[n=n]]"]

  sums = "+: E -> E+T; E -> n; T -> ~E; T -> n"
  expect groupings(sums, "n+n+n", [level(:right, "+")]) == ["[[n+n]+n]"]
}

test "an end of a rule is only an operand if it leads back to the rule's head" {
  grammar = "~: E -> ~P; E -> n; +: P -> E+E; P -> n"
  expect groupings(grammar, "~~n+n", [level(:left, "+"), level(:right, "~")]) == ["[~[[~n]+n]]"]
}

test "a rule that can never be used doesn't make an operand of a symbol" {
  grammar = "=: E -> V=E; +: E -> E+E; E -> n; V -> n; V -> EXE"
  expect groupings(grammar, "n+n=n", [level(:right, "="), level(:left, "+")]) == ["[n+[n=n]]"]
}

// A call's C is an identifier or a field, and isn't an E.
const calls = "+: E -> E+E; c: E -> C(); .: C -> E.n; "

fn call_groupings(rules: Str) -> List<Text> {
  groupings(calls + rules, "n+n.n()", [level(:left, "+"), level(:left, ".c")])
}

test "rules that are never reached don't link a call's head with E" {
  unreached = each("", "; U -> E; U -> C")
  expect call_groupings("E -> n; C -> n" + unreached) == ["[n+[[n.n]()]]"]
}

test "nor does a name for identifiers that they share" {
  more = each("", "; N -> <E>", "; N -> N/n")
  expect call_groupings("E -> N; C -> N; N -> n" + more) == ["[n+[[n.n]()]]"]
}

test "a name for identifiers doesn't make a layer of a rule that ends with it" {
  grammar = "E -> E.N; E -> N; E -> P; N -> n; ~: P -> ~E; *: P -> P*n"
  expect groupings(grammar, "~~n*n", [level(:left, "*"), level(:right, "~")]) == ["[[~[~n]]*n]"]
}

test "layers that end in a name for identifiers still overrule the levels" {
  grammar = "+: E -> E+T; E -> T; *: T -> T*N; T -> N; N -> n; N -> <E>"
  expect groupings(grammar, "n+n*n", [level(:left, "*"), level(:left, "+")]) == ["[n+[n*n]]"]
}

test "a rule of one symbol takes no rank from a label that it shares" {
  grammar = "+: E -> E+E; r: E -> R; *: R -> E*E; r: E -> E^E; E -> n"
  for levels in [[level(:left, "r"), level(:left, "+")], [level(:left, "+"), level(:left, "r")]] {
    expect groupings(grammar, "n+n*n", levels) == ["[[n+n]*n]", "[n+[n*n]]"]
  }
}

test "precedence looks past an optional symbol, unless it's there" {
  grammar = "&: E -> E&E; l: E -> ElES; +: E -> E+E; E -> n; S -> es; S ->"
  levels = [level(:left, "&"), level(:left, "l"), level(:left, "+")]
  expect "{forest_of(grammar, "n+nln+n&n").count()}" == "14"
  expect groupings(grammar, "n+nln+n&n", levels) == ["[[[n+n]l[n+n]]&n]"]
  expect groupings(grammar, "nln&n", levels) == ["[[nln]&n]"]
  expect groupings(grammar, "nlnes+n", levels) == ["[[nln[es]]+n]"]
}

test "an optional clause can end with an operand of its own" {
  levels = [level(:right, "i"), level(:left, "+")]
  grammar = "i: E -> iEtEL; +: E -> E+E; E -> n; i: L -> eE; L ->"
  expect groupings(grammar, "intn+n", levels) == ["[int[n+n]]"]
  expect groupings(grammar, "intnen+n", levels) == ["[intn[e[n+n]]]"]

  // The clause can be repeated, and its operand can be empty.
  for more in ["; i: L -> LeE", "; E ->"] {
    expect groupings(grammar + more, "intn+n", levels) == ["[int[n+n]]"]
  }
}

test "a rule has no rank where all but one of its symbols are empty" {
  grammar = "~: E -> ~E; x: E -> PL; E -> n; !: P -> E!; L -> eE; L ->"
  levels = [level(:left, "x"), level(:right, "~"), level(:left, "!")]
  expect groupings(grammar, "~n!", levels) == ["[~[n!]]"]
}

test "a name with an optional symbol is still a name, even if its operand can be empty" {
  grammar = "+: E -> L+R; *: E -> L*R; E -> n; E ->; L -> EN; R -> EN; N -> '; N ->"
  expect groupings(grammar, "n+n*n+n", [level(:left, "+"), level(:left, "*")]) == ["[[n+[n*n]]+n]"]
}

test "an optional symbol doesn't change whether a nonterminal is a layer" {
  shared = "+: E -> E+T; E -> n; E ->; T -> E; T -> EW; W -> a; A -> W; A ->; "
  levels = [level(:left, "+")]
  expect groupings(shared + "T -> W!TA", "n+n+n", levels)
    == groupings(shared + "T -> W!T; T -> W!TW", "n+n+n", levels)
}

test "an optional symbol can come first" {
  grammar = "+: E -> TE+E; *: E -> E*E; E -> n; T -> @; T ->"
  levels = [level(:left, "+"), level(:left, "*")]
  expect groupings(grammar, "n*n+n", levels) == ["[[n*n]+n]"]
  expect groupings(grammar, "n*@n+n", levels) == ["[n*[@n+n]]"]
}

test "an optional symbol can be in a rule that isn't ranked" {
  grammar = "E -> SN; *: E -> E*E; E -> n; +: S -> E+E; N -> '; N ->"
  levels = [level(:left, "+"), level(:left, "*")]
  expect groupings(grammar, "n+n*n", levels) == ["[n+[n*n]]"]
  expect groupings(grammar, "n+n'*n", levels) == ["[[[n+n]']*n]"]
}

test "there can be any number of optional symbols" {
  (tags, notes) = ("T".repeat(40), "N".repeat(40))
  grammar = "+: E -> {tags}E+E{notes}; *: E -> E*E; E -> n; T -> @; T ->; N ->"
  expect groupings(grammar, "n*n+n*n", [level(:left, "+"), level(:left, "*")]) == ["[[n*n]+[n*n]]"]
}

test "an operand that can be empty stays an operand" {
  grammar = each(
    "+: E -> E+E; *: E -> E*E; E -> n; E ->",
    "+: E -> L+R; *: E -> L*R; E -> n; E ->; L -> E; R -> E",
    "+: E -> L+L; *: E -> L*L; E -> n; L -> E; L ->",
    "+: E -> EPE; *: E -> EME; E -> n; E ->; P -> +; M -> *",
    "+: E -> TE+EN; *: E -> TE*EN; E -> n; E ->; T ->; N ->",
    "+: E -> L+R; *: E -> L*R; E -> n; E ->; L -> EN; R -> NE; N ->",
  )

  expect groupings(grammar, "n*+n", [level(:left, "+"), level(:left, "*")]) == ["[[n*]+n]"]
}

test "a name for an operand or for nothing is an operand, unlike a rule that's written twice" {
  shared = "+: E -> E+E; E -> n; "
  levels = [level(:right, "r"), level(:left, "+")]
  expect groupings(shared + "r: E -> rV; V -> E; V ->", "r+n", levels).is_empty()
  expect groupings(shared + "r: E -> rE; r: E -> r", "r+n", levels).size == 1
}

test "an operand that can be empty isn't looked past, even to another operand" {
  shared = "+: E -> E+E; E -> n; E ->; "
  levels = [level(:left, "+"), level(:right, "~")]
  expect groupings(shared + "~: E -> ~EE", "~n+n", levels).has("[~[n+n]]")
  expect groupings(shared + "E -> #P; ~: P -> ~EE", "#~n+n", levels).has("[#[~[n+n]]]")

  // The + never meets the looser #, since an empty E is between them.
  with_loose = [level(:right, "#"), level(:left, "+"), level(:right, "~")]
  expect groupings(shared + "~: E -> ~PE; #: P -> #E", "~#n+n", with_loose).has("[[~[#n]]+n]")
}

test "an operand that can be empty stays one, whether or not what's before it is optional" {
  shared = "~: E -> H~H; E -> n; E ->; H -> n; Z -> Ed; D -> Z; D ->; "
  levels = [level(:left, "+"), level(:left, "~")]
  for rules in ["+: H -> DE", "+: H -> ZE; H -> E"] {
    expect groupings(shared + rules, "nd~n", levels).is_empty()
  }
}

test "what's behind an operand that can be empty doesn't lead back through it" {
  grammar = "E -> PE; E -> n; E ->; +: P -> E+E"
  expect groupings(grammar, "n+n+n", [level(:left, "+")]) == groupings(grammar, "n+n+n", [])
}

test "levels can be applied to a forest with cycles" {
  grammar = "<: E -> E<E; E -> E; E -> n"
  expect groupings(grammar, "n<n", [level(:neither, "<")]) == ["infinitely many"]
  expect groupings(grammar, "n<n<n", [level(:neither, "<")]).is_empty()
}

test "a label has to exist, and be listed once" {
  sums = forest_of(operators, "n")
  expect sums.filter_by_precedence([level(:left, "+/")]) fails :unknown_label("/")
  expect sums.filter_by_precedence([level(:left, "+"), level(:left, "+")]) fails :ranked_twice("+")
  expect sums.filter_by_precedence([level(:left, "+/+")]) fails :ranked_twice("+")
  expect "{BadLevels.unknown_label("/")}" == `no rule has the label "/"`
  expect "{BadLevels.ranked_twice("+")}" == `the label "+" is ranked twice`
}

// Returns the message that the levels are refused with.
fn refusal(grammar: Str, levels: [Level]) -> Text? {
  _ = forest_of(grammar, "n").filter_by_precedence(levels) catch e { return "{e}" }
  none
}

test "a label on an operator's own sign is refused, whatever the sentence" {
  grammar = "E -> EOE; E -> n; +: O -> +; i: O -> ~i"
  advice = "is on no rule with an operand, so label the rule that has the operands"
  expect refusal(grammar, [level(:left, "i"), level(:left, "+")]) == `the label "i" ` + advice
  expect refusal(grammar, [level(:left, "+")]) == `the label "+" ` + advice
}

test "a label is accepted on a rule whose operands don't lead back" {
  grammar = "<: C -> S<S; C -> S; +: S -> S+S; S -> n"
  levels = [level(:neither, "<"), level(:left, "+")]
  expect groupings(grammar, "n<n+n+n", levels) == ["[n<[[n+n]+n]]"]
}

test "labels on a left-factored tail are accepted, and leave both readings" {
  grammar = "E -> ET; E -> n; +: T -> +E; *: T -> *E"
  expect groupings(grammar, "n+n*n", [level(:left, "+"), level(:left, "*")])
    == ["[[n[+n]][*n]]", "[n[+[n[*n]]]]"]
}

test "a label on a sign that has an optional word is accepted, and leaves both readings" {
  grammar = "E -> EOE; E -> n; l: O -> Nl; N ->; N -> ~"
  expect groupings(grammar, "nlnln", [level(:left, "l")]) == ["[[nln]ln]", "[nl[nln]]"]
}

test "a label is accepted on a rule that's never reached" {
  grammar = "+: E -> E+E; E -> n; *: U -> E*E"
  expect groupings(grammar, "n+n+n", [level(:left, "+"), level(:left, "*")]) == ["[[n+n]+n]"]
}

// The model is a shunting-yard parser, which settles its conflicts as yacc does.
type Yard { levels: List<Level>, operands: List<Text> = [], waiting: List<Char> = [] }

// Returns none if two operators that can't be chained are.
fn Yard.parse(edit self, input: Str) -> Text? {
  for token in input.chars {
    if token == 'n' {
      @operands.push("n")
      continue
    }

    while token is not '~' | '-' and @waiting.last() is some(top) {
      side = if @rank(top) == @rank(token) {
        @levels[@rank(top)].associativity
      } else if @rank(top) > @rank(token) {
        :left
      } else {
        :right
      }

      if side == :neither { return none }
      if side == :right { break }
      @reduce()
    }

    @waiting.push(token)
    if token == '!' { @reduce() }
  }

  while not @waiting.is_empty() { @reduce() }
  @operands.pop()
}

fn Yard.rank(self, operator: Char) -> Int {
  @levels.find_where(each => each.labels.has("{operator}")) else panic("all are ranked")
}

fn Yard.reduce(edit self) {
  operator = @waiting.remove(@waiting.size - 1)
  last = @operands.remove(@operands.size - 1)
  grouped = match operator {
    '!' => "[{last}!]"
    '~' | '-' => "[{operator}{last}]"
    else => "[{@operands.remove(@operands.size - 1)}{operator}{last}]"
  }

  @operands.push(grouped)
}

fn random_levels(edit rng: random.Rng) -> List<Level> {
  var levels = List.filled_by(
    4,
    _ => level([Associativity.left, :left, :right, :right, :neither][rng.below(5)], ""),
  )
  for operator in "+*^<~-!".chars { levels[rng.below(4)].labels.push("{operator}") }
  levels
}

fn random_expression(edit rng: random.Rng) -> Text {
  var input = ""
  for operand in 0..=rng.below(6) {
    if operand > 0 { input.add(["+", "*", "^", "<"][rng.below(4)]) }
    while rng.chance(0.3) { input.add(["~", "-"][rng.below(2)]) }
    input.add("n")
    while rng.chance(0.2) { input.add("!") }
  }

  input
}

test "any levels leave just the tree that a shunting yard builds" (seed: u32) {
  var rng = random.new(seed)
  for _ in 0..20 {
    levels = random_levels(edit rng)
    input = random_expression(edit rng)
    var yard = Yard { levels }
    wanted: List<Text> = if yard.parse(input) is some(tree) { [tree] } else { [] }
    expect groupings(operators, input, levels) == wanted
  }
}

// Writes a grammar that has a layer for each level's infix operators, from A to D. Its prefix and
// postfix operators are innermost and take a whole expression, so only they are ambiguous.
fn layered_grammar(edit rng: random.Rng, levels: [Level]) -> Text {
  var grammar = ""
  for at, Level { associativity, labels } in levels {
    (own, inner) = ("ABCDE"[at..at + 1], "ABCDE"[at + 1..at + 2])
    head = if rng.chance(0.5) { own } else { "PQRS"[at..at + 1] }
    grammar.add("{own} -> {inner}; ")
    if head != own { grammar.add("{own} -> {head}; ") }

    left = if associativity == :left { own } else { inner }
    right = if associativity == :right { own } else { inner }
    for label in labels.filter(is_infix) {
      grammar.add("{label}: {head} -> {left}{label}{right}; ")
    }
  }

  grammar + "~: E -> ~A; -: E -> -A; !: E -> A!; E -> n"
}

fn is_infix(label: Str) -> Bool { label is not "~" | "-" | "!" }

// Makes the prefix and postfix operators the loosest, and leaves the others as they are.
fn with_loose_affixes(levels: [Level]) -> List<Level> {
  [level(:right, "~-"), level(:left, "!")].list()
    + levels.map(each => Level { ..each, labels: each.labels.filter(is_infix) })
}

fn check_against_yard(grammar: Str, input: Str, given: [Level], meant: [Level]) {
  var yard = Yard { levels: meant }
  wanted: List<Text> = if yard.parse(input) is some(tree) { [tree] } else { [] }
  kept: List<Text> = if parse(grammar, input) is none {
    []
  } else {
    groupings(grammar, input, given)
  }

  expect kept == wanted
}

test "in a layered grammar, levels settle just what the layers leave open" (seed: u32) {
  var rng = random.new(seed)
  for _ in 0..10 {
    layers = random_levels(edit rng)
    grammar = layered_grammar(edit rng, layers)
    input = random_expression(edit rng)
    check_against_yard(grammar, input, layers, layers)

    // These levels disagree with the layers.
    others = random_levels(edit rng)
    check_against_yard(grammar, input, with_loose_affixes(others), with_loose_affixes(layers))

    // Whatever the levels are, they only choose between readings. But if < can't be chained, a
    // loose ~ has to refuse ~n<n<n, as the yard does above, though the grammar allows (~n<n)<n.
    can_chain = layers.all(each => each.associativity != :neither)
    if can_chain and parse(grammar, input)?.only_tree() is some(tree) {
      expect groupings(grammar, input, others) == [grouping(tree, input)]
    }
  }
}

// Returns a rule for the operator, which is infix, prefix or postfix.
fn random_operator(edit rng: random.Rng, operator: Str) -> Text {
  names = List.filled_by(3, _ => ["E", "E", "T", "F"][rng.below(4)])
  (head, left, right) = (names[0], names[1], names[2])
  body = ["{left}{operator}{right}", "{operator}{right}", "{left}{operator}"][rng.below(3)]
  "{head} -> {body}"
}

test "rules that can never be used change nothing that levels keep" (seed: u32) {
  var rng = random.new(seed)
  var grammar = "E -> n; T -> n; F -> n", levels = List<Level>()
  for operator in ["+", "*", "~"] {
    grammar.add("; {operator}: {random_operator(edit rng, operator)}")
    levels.push(level(Associativity.all[rng.below(3)], operator))
  }

  // X has no rules.
  padded = grammar + List.filled_by(4, _ => "; {random_operator(edit rng, "X")}").join("")
  for input in ["???", "????", "?????"] {
    if parse(grammar, input) is none { continue }
    expect groupings(padded, input, levels) == groupings(grammar, input, levels)
  }
}
