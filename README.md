# earley
This Stet package parses your tokens with any context-free grammar, including one with ambiguity, left recursion, empty rules or cycles. You feed it a token at a time, and it says which terminals can come next, which is what a query editor needs for completion. At the end it gives you every reading of the tokens, so that a linguist's tool can compare them. The readings are trees, and they come in a *forest*, where they share their common parts. You can count them, list them, rank them by cost or remove some with filters.

## Parsing
Add the package to a project with `stet add DIR scope/earley`, where DIR is this folder. Then write your grammar as a list of rules, and a function that says whether a token matches a terminal. This program feeds the words of an expression to a parser, finds five readings, and keeps the one that precedence allows.

```stet
import scope/earley { Grammar, Level, Parser, Rule, Symbol }

type Terminal = number | minus | times

// The tokens here are words, but they can be of any type. One may match several terminals.
fn matches(word: Str, terminal: Terminal) -> Bool {
  match terminal {
    :number => word.to_int() is not none
    :minus => word == "-"
    :times => word == "*"
  }
}

fn main() {
  expr = Symbol<Terminal>.nonterminal("Expr")
  grammar = Grammar<Terminal>.new("Expr", [
    Rule { head: "Expr", body: [expr, :terminal(:minus), expr], label: "subtract" },
    Rule { head: "Expr", body: [expr, :terminal(:times), expr], label: "multiply" },
    Rule { head: "Expr", body: [:terminal(:number)] },
  ])

  words = "9 - 2 * 3 - 1".words().list()
  var parser = Parser.new(grammar, matches)
  for word in words { parser.feed(word) }  // This fails with Refused if a word doesn't fit.
  Console.print("{parser.expected()}")     // [minus, times]

  forest = parser.forest() else return Console.print("that's not a whole expression")
  Console.print("{forest.count()}")  // 5

  kept = forest.filter_by_precedence([
    Level { associativity: :left, labels: ["subtract"] },
    Level { associativity: :left, labels: ["multiply"] },
  ]) else return Console.print("no reading is left")

  // (Expr (Expr (Expr 9) - (Expr (Expr 2) * (Expr 3))) - (Expr 1))
  for tree in kept.trees() { Console.print(tree.bracketed(position => words[position])) }
}
```

demo/main.stet is a longer example, which completes and reads queries:

    stet build demo/main.stet -o tmp/demo
    tmp/demo "age > 30 and not" "admin or not banned and age > 30"

## The calls
| Call | What it does |
|-|-|
| `Grammar.new(start, rules)` | Prepares any list of rules. Terminals are values of your own type, and nonterminals are names. |
| `grammar.unproductive_names()` | Lists the nonterminals that derive nothing, such as misspelled ones. |
| `Parser.new(grammar, matches, off: [])` | Starts a parse, without any terminals that are listed in `off`. See [Dialects](#dialects). To try a token and go back, feed a copy. Copying a parser takes time in proportion to what it has parsed. |
| `parser.feed(token)`, `feed_all(tokens)` | Accepts a token, or fails with `Refused` and changes nothing. `feed_all` stops there, and the tokens before it stay accepted. |
| `parser.expected()` | Lists the terminals that some sentence continues with, before any filtering. |
| `parser.is_complete()` | Says whether the tokens so far are a sentence. |
| `parser.forest()` | Returns their derivations, or none if they aren't a sentence. |
| `forest.count()`, `is_ambiguous()` | Counts the trees without listing them: `:finite(n)`, of any size, or `:infinite`. |
| `forest.trees()` | Gives each tree once, as you ask for it. If there are infinitely many, it never ends, but reaches any one of them in time. The first needn't be small, but `trees_by_cost(_ => 0)` gives a smallest one first. |
| `forest.only_tree()` | Returns the tree, or none if there are several. |
| `forest.filter(keep)`, `filter_in_context(top, child_context, keep)`, `filter_by_precedence(levels)` | Remove some of the readings. See [Filters](#filters) and [Precedence](#precedence). |
| `forest.trees_by_cost(cost)`, `keep_cheapest(cost)`, `phrases_by_cost(cost)` | Rank the readings. See [Costs](#costs). |
| `forest.root()`, `node(id)`, `alternatives(id)`, `phrase(id, alternative)` | Walk the forest itself. forest.stet describes its layout. |
| `tree.fold(of_token, of_phrase)` | Builds your own value from the leaves up. A token is given by its position, so keep your tokens. |
| `tree.phrases()`, `bracketed(word)` | List a tree's phrases, or write it out. |

A *phrase* is one use of a rule. It has the rule's position, head and label, and the span of tokens that it covers.

## Dialects
To use one grammar for a dialect that lacks some of its terminals, switch them off as you start the parse. These lines can go at the end of `main` above:

```stet
var plain = Parser.new(grammar, matches, off: [:times])
plain.feed("9")
Console.print("{plain.expected()}")  // [minus]
```

A terminal that's off is never offered, and nor is one that can't lead to a sentence without it. A token is only read as the terminals that it matches and that are on. The list is fixed for that parser and its copies, and its order, repeats and terminals that no rule mentions make no difference. Rules keep their positions and labels, so the same levels, filters and costs work for every dialect, and judge each tree as they do with nothing off.

Starting with something off takes about as long as `Grammar.new`. To do that just once, keep a parser that hasn't been fed, and feed copies of it.

## Filters
A filter returns a new forest, or none if no tree is left, and you can filter that one again. Its nodes have new ids, so don't carry a NodeId over.
- **`forest.filter(phrase => …)`** keeps the trees whose phrases all pass.
- **`forest.filter_in_context(top, child_context, keep)`** passes a value of your own down the tree, for a test that depends on what's above a phrase. tests/filters.tests uses it to give each `else` to the nearest `if`. On a forest with cycles, it never ends if `keep` passes in infinitely many contexts.
- **`forest.filter_by_precedence(levels)`** keeps the trees that group their operators as you say. The next section is about that.

## Precedence
Put a label on each operator's rule, and list the labels in levels, from the loosest to the tightest, as the first example does. Each level is `:left`, `:right` or `:neither`, which says how a chain of its operators is grouped. With `:neither`, a chain such as `a < b < c` is rejected.

Infix, prefix and postfix rules, which are `E -> E op E`, `E -> op E` and `E -> E op`, are handled as yacc handles them. So with a loose `not`, `a * not b + c` has the one reading `a * not (b + c)`. A rule that isn't listed is never rejected.

In the grammars below, `|` separates a head's rules and `ε` is an empty one. Precedence also understands these ways of writing a grammar:
- **Operands can have names,** as with `E -> Left + Right`, `Left -> E` and `Right -> E`.
- **Rules can share a name for identifiers,** such as `Name -> id | < E >`, and that changes no grouping. Nor do rules that the start symbol never reaches.
- **A rule can begin or end with optional symbols,** as in `E -> E like E Escape` with `Escape -> ε | escape s`. Precedence looks past them wherever they're empty, as if the rule were written with and without each. One that's present hides what's behind it. A missing expression is different, and stays an operand. See [Optional or missing](#optional-or-missing).
- **A grammar can have layers,** such as `Sum -> Sum + Term | Term`. Where those have settled which of two operators goes inside the other, their levels aren't compared.

### Limits
- **The label has to be on the rule that has the operands.** It fails with `BadLevels` unless one of its rules has two or more symbols, with a nonterminal first or last. So in `E -> E Op E`, a label on `Op -> +` is refused.
- **A misplaced label can be accepted, and still leave both readings.** One on `Op -> Not like` leaves both of `n like n like n`. In the left-factored `E -> E Tail | n`, labels on `Tail -> + E | * E` leave both of `n + n * n`.
- **An end of a rule is only an operand if it leads back to the rule's head.** Neither end does in `Comparison -> Sum < Sum`, if a Sum can't begin or end with a Comparison. A label there is accepted, and changes nothing.
- **A layer isn't a name for the next one.** So an operator that takes a whole Sum, and is tighter than Term's, can leave a sentence ambiguous. With the layers below and a `~` that's tighter than `*`, `~ n * n` keeps both of its readings.

      Sum    -> Sum + Term | Term
      Term   -> Term * Factor | Factor
      Factor -> ~ Sum | n

- **Precedence can reject a sentence's only reading** if there are several nonterminals, since it goes by the grammar and not by which other readings there are. Add `Sum -> Sum !` to those layers, and `~ n ! * n` can only be `(~ (n !)) * n`. A `~` that's looser than `*` rejects that.

### Optional or missing
**A symbol that can be empty is optional, unless it's an expression or just a name for one. An expression is a nonterminal that recurses at both ends:** its own operators have it as a left operand and as a right one. You can name those operators or their operands, or put them in layers. A list recurses at one end and a clause at neither, since the operators of the expressions inside them aren't their own.

| Symbol | What it is | When it's empty |
|-|-|-|
| `E -> E + E \| n \| ε`, or `E -> - E \| E ! \| n \| ε` | an expression | an operand |
| `Value -> E \| ε` | a name for one | an operand |
| `Args -> ε \| Args E`, or `Args -> ε \| E Args` | a list | optional |
| `Else -> ε \| else E`, or `Range -> ε \| E \| E : E` | a clause | optional |

So if they're looser than `+`, `print Args` keeps `(print) + n`, and `return Value` rejects `(return) + n`.

**The limit is that this goes by shape,** and not by what you meant.
- A list or a clause that recurses at both ends is an expression. `Args -> ε | E | Args , Args` is one, and so is `Bound -> ε | * | E` in `E -> Bound .. Bound`. If you mean it to be optional, leave out its empty rule, and write the rule that uses it twice.
- A layer that recurses at one end, as `E -> E + T | T` does, is a list. So an empty rule makes it optional, and a `Value -> E | ε` for it is optional too. With `T -> return Value | n`, even a loose `return` then keeps `(return) + n`. For a missing operand, give the empty rule to the innermost layer.
- A symbol that has no empty rule, but can be just a missing expression, could be either. `Slice -> E | E : E` is one, if E can be missing. It's an operand unless the rule has another operand right behind it. If that one is optional, writing the rule twice may keep other groupings. So with `Tag -> ε | @ E`, a loose `E -> return Tag Slice` keeps `(return) + n`, which `E -> return Slice` rejects.

## Costs
To find the plausible readings, give each phrase a cost. It's an Int, and can depend on the rule and the span. A tree costs the sum over its phrases, including empty ones, and one that's used twice is paid for twice. Tokens are free. Totals are exact at any size, and are `big.Nat`s, as counts are.

```stet
import scope/earley { Grammar, Parser, Phrase, Rule, Symbol }

// Each rule's head, body and probability. A word in small letters is a terminal.
const english: List<(Text, Text, F64)> = [
  ("S", "NP VP", 1.0),
  ("VP", "saw NP", 0.7),
  ("VP", "VP PP", 0.3),
  ("NP", "NP PP", 0.2),
  ("NP", "she", 0.4),
  ("NP", "stars", 0.3),
  ("NP", "telescopes", 0.1),
  ("PP", "with NP", 1.0),
]

fn cost(phrase: Phrase) -> Int {
  (_, _, probability) = english[phrase.rule]
  (-probability.ln() * 1000.0).round().to_int() else panic("a probability is above 0")
}

fn symbol(word: Str) -> Symbol<Text> {
  if word == word.lower_ascii() { :terminal(word) } else { :nonterminal(word) }
}

fn matches(word: Str, terminal: Text) -> Bool { word == terminal }

fn main() {
  rules = english.map(((head, body, _)) => Rule { head, body: body.words().map(symbol) })
  words = "she saw stars with telescopes".words().list()
  var parser = Parser.new(Grammar.new("S", rules), matches)
  parser.feed_all(words)
  forest = parser.forest() else return Console.print("that's not a whole sentence")

  // 5984 (S (NP she) (VP (VP saw (NP stars)) (PP with (NP telescopes))))
  // 6389 (S (NP she) (VP saw (NP (NP stars) (PP with (NP telescopes)))))
  for reading in forest.trees_by_cost(cost) {
    Console.print("{reading.cost} {reading.tree.bracketed(position => words[position])}")
  }

  best = forest.keep_cheapest(cost)
  Console.print("{best.forest.count()} at {best.cost}")  // 1 at 5984

  // These are only in the dearer reading:
  // VP 1-5 at 6389
  // NP 2-5 at 6389
  for entry in forest.phrases_by_cost(cost) {
    Phrase { head, start, end, .. } = entry.phrase
    if entry.cost != best.cost { Console.print("{head} {start}-{end} at {entry.cost}") }
  }
}
```

**To turn a probability p into a cost,** multiply −ln p by a scale and round it, as `cost` does above. Multiplying probabilities then becomes adding costs, so the likeliest tree is the cheapest, and its probability is about exp(−total / scale). Rounding can be off by a half for each phrase, which may swap readings that are that close. A larger scale, such as a billion, takes no longer. Filter out a phrase whose probability is 0, since no cost stands for that.

- **`forest.trees_by_cost(cost)`** gives each `tree` once with its `cost`, cheapest first, as you ask for it. Among equal costs the tree with fewer phrases is first, counting every use, and other ties come in the same order on every run. If there are infinitely many trees it never ends, but each next one arrives. **A cycle that costs nothing keeps dearer trees from ever coming,** since infinitely many are ahead of them. Give one of its phrases a cost if you want to see them.
- **`forest.keep_cheapest(cost)`** is a filter that always leaves a tree. It returns the least `cost`, and a `forest` of all the trees that have it, whatever their size and even if they're infinitely many. You can use that like any other. The order of filters matters: precedence may reject all the cheapest trees, so apply it first.
- **`forest.phrases_by_cost(cost)`** lists each `phrase` once, with the `cost` of the cheapest whole tree of this forest that uses it. Phrases are the same if their rule and span are. The order is by that cost, then start, then end, then the rule's position.

Each call asks your function once about each phrase that's in some tree of this forest, and about no other, and passes on its failure. Zero is allowed. If any cost is negative, the call fails with `NegativeCost` before giving anything, and that names the first such phrase by start, then end, then the rule's position.

## Speed
Feeding takes at most cubic time and quadratic memory, and the forest takes at most cubic time and memory, counting a hash lookup as one step. Nothing recurses, so deep nesting can't overflow the stack. Write a long list with left recursion, which is linear. Right recursion, including a long run of prefix operators, can make feeding quadratic, and can make building the forest quadratic even where feeding is fast. These times are from bench/main.stet, which slow/costs.sh runs in full:

| Input | Tokens | Feeding | Forest | Counting |
|-|-:|-:|-:|-:|
| Unambiguous arithmetic | 1,000,001 | 0.2 s | 0.6 s | 0.2 s |
| A right-recursive list | 5,000 | 0.5 s | 0.06 s | under 1 ms |
| `S -> S S` and `S -> a` | 200 | 0.01 s | 0.04 s | 0.05 s |
| The same | 400 | 0.06 s | 0.5 s | 0.8 s |

The first ranked tree, keeping the cheapest and the list of phrases each take time and memory proportional to the size of the forest and of the answer, times a logarithm, however many trees there are or tie. That counts adding two totals as one step. Each later tree is written out whole, so on a long input the trees' own size is what takes the time.

| Input | Alternatives | First tree | 1,000 trees | Cheapest | Phrases |
|-|-:|-:|-:|-:|-:|
| `S -> S S` and `S -> a`, 200 tokens | 1,353,400 | 0.5 s | 0.6 s | 0.3 s | 0.6 s |
| The same, 400 tokens | 10,746,800 | 7 s | 7 s | 4 s | 10 s |
| 20,000 words of two senses each | 100,001 | 0.05 s | 3 s | 0.05 s | 0.09 s |
| The same, 400,000 words | 2,000,001 | 2 s | 120 s | 1.5 s | 2 s |
| Unambiguous arithmetic, 1,000,001 tokens | 2,375,003 | 5 s | | 4 s | 4 s |

## What's proved
These are proved for every grammar and input, for calls that return. language.stet says what a derivation and a sentence are, and meaning.stet says which derivations a forest has and what they cost.
- **Prediction.** `expected()` lists a terminal exactly when some sentence continues with it, and `is_complete()` is true exactly when the tokens are a sentence.
- **Refusal.** A token is accepted exactly when it matches an expected terminal, and a refused one leaves the parser exactly as it was.
- **The forest** from `parser.forest()` has every derivation of the tokens exactly once, and nothing else. A rule that's given twice with the same label counts as one.
- **Dialects.** A terminal that's off is never offered, no tree uses it, and feeding never changes what's off. The three points above still hold, counting only the derivations that use nothing that's off.
- **In any forest,** filtered or not, the root spans all the tokens, every node is part of some whole tree, and `is_ambiguous()` is true exactly when there's a second tree.
- **A filter** never adds a derivation or repeats one.
- **Keeping the cheapest.** Given the phrases' costs, no tree costs less than the cost that's returned, and the new forest has each tree of that cost exactly once, at least one of them, and nothing else.
- **The rule behind precedence,** which compares an operator with its neighbors, never rejects one that has no rank. In an expression whose operators are all ranked and of the form `E -> E op E`, it allows a grouping exactly when each operand holds only tighter operators, or equal ones that associate to its side. That leaves exactly one grouping, or at most one if a level is `:neither`.

Generic code is proved for Int, and for the types and closures in demo/, bench/ and tests/instances.stet. If your program has claims of its own, its first `stet prove` may repeat some of these proofs, which takes about half a minute.

## What's only tested
None of these is proved:
- **Reading a forest.** The proofs stop at its nodes and their alternatives. So they don't cover `trees()`, `only_tree()`, `phrase()` or a tree's own calls, or show that `count()` is right, finite or infinite.
- **Filters.** Which trees `filter`, `filter_in_context` and `filter_by_precedence` keep is only tested.
- **Precedence.** The proofs don't cover applying its rule to your grammar, levels and forest. Nor do they cover prefix and postfix operators, layers, named operands, optional symbols or refusing bad levels.
- **Costs.** Collecting them from your function and refusing a negative one are only tested, as are `trees_by_cost` and `phrases_by_cost`.
- **Dialects.** It's only tested that starting a parser always succeeds, and that precedence judges a tree as it does with nothing off.
- **The smaller calls.** `feed_all`, `unproductive_names()` and the order of `expected()` are only tested.
- **Time and memory.** Their bounds aren't proved, and nor is it proved that every call returns. Indexes and conversions that aren't proved safe are checked at run time.

### How it's tested
The tests compare the package with slow models that share no code with it:
- **Small cases,** of up to five tokens on awkward and random grammars. The models write out sentences and trees, and these are compared with the predictions, the forest, its count, its iterator and what a filter keeps. Where there are over 100 derivations, the comparison covers the small ones and the first that are listed.
- **Large cases,** of up to 30 tokens, on the awkward grammars and on random ones with up to 16 rules, six nonterminals, four terminals and bodies of six symbols. They check the prediction at each token, and every node of the forest and its count, before and after a filter.
- **Precedence** leaves the tree that a shunting-yard parser builds, on random expressions and levels, in a grammar of one nonterminal and in random layered ones. In random grammars of three nonterminals, with no empty rules or rules of one symbol, it keeps the trees that a model does, which judges one at a time.
- **Costs,** chosen at random with many ties and zeros. On the small cases, before and after a filter, the ranking and the cheapest trees are compared with the trees that were written out. On those and on large cases, a model that walks the forest checks the costs and sizes of the first twelve trees, the whole list of phrases, which phrases are asked about and which negative one is named.
- **Dialects.** With terminals off, the small cases check the predictions, the forest, its count and its iterator, and the large random ones check the predictions.

Other tests compare precedence with itself on random grammars. They check that a tree is kept from a whole forest just when it's kept alone. They also check that no grouping changes when you name an operand or an identifier, add rules that the start symbol never reaches, switch off terminals that the sentence lacks, or write a rule with and without its optional symbols. Those include lists and clauses of many shapes, within the limits that are given [above](#optional-or-missing).

test/growth.py counts the work of feeding, building the forest, each filter, finding the first tree and each call on costs, on eleven grammars. It fails if doubling the input shows one of them growing faster than cubic, or faster than linear or quadratic where that's expected. It holds their memory and `count()`'s to the forest's bound, and feeding's to quadratic. It allows 0.25 in the exponent. `count()`'s work isn't bounded there, since its numbers grow with the input too: 200,000 words of two senses each take about a second, and five times as many take 25 times as long.
