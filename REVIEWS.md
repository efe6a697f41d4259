# Reviews

Small letters and signs are terminals, the first head is the start symbol, and a label is in square brackets. Levels go from loosest to tightest.

Nothing below is still open. Both bugs are fixed, as are the points on `yield Opt`, lists with an empty rule, shared names and rules that are never reached. The owner settled the rest as built, and README.md gives those limits.

## 2027-01-06, at 8350f32
One bug was found, in precedence. Everything was run from a project that imports the package.

### Bug: an optional list of clauses can stop precedence from working, with no warning
    E     -> Left + E [add] | Left * E [mul] | n
    Left  -> E Opt
    Opt   -> ε | Notes
    Notes -> @ Left | Notes @ Left

| Levels | Input | Right answer | What's kept |
|-|-|-|-|
| left add, left mul | `n + n * n` | just `n + (n * n)` | that and `(n + n) * n` |
| left add, left mul | `n + n + n` | just `(n + n) + n` | that and `n + (n + n)` |
| neither add | `n + n + n` | nothing | both readings |

Rule 8 in NOTES.md says that making a symbol optional, instead of writing its rule twice, never changes the groupings, and README.md says so too. With `Left -> E | E Notes` the package gives all three right answers. So it does if Opt stays and the list is right-recursive, as `Notes -> @ Left | @ Left Notes`, though README.md advises left recursion. It's also wrong with `Left -> E Notes` and `Notes -> ε | Notes @ Left`.

A reading can be lost, too. Take `E -> n | E ! Opt [p]`, `Opt -> ε | Args`, `Args -> @ E [p] | Args @ E [p]` and the level right p. Then `n ! @ n ! @ n` keeps only `n ! (@ (n ! (@ n)))`. Written out as `E -> E ! [p] | E ! Args [p]`, it also keeps `n ! (@ (n !) @ n)`.

NOTES.md's long definition of an operand that can be empty could be read to cover Opt. I count this as a bug anyway. The exception that the owner settled is `Value -> E | ε`, whereas Opt is empty or begins with `@`, so it can never be an E.

### For the owner to decide
Each of these was seen, and none breaks a stated rule.
1. **Precedence can reject a sentence's only reading,** as NOTES.md says of `~n!*n` and `return + n`. It goes further than those examples: with `E -> yield Opt [y] | E + E [add] | n`, `Opt -> ε | E : E` and levels right y, left add, `yield + n` keeps nothing, though Opt can't be a bare E. Written twice, the rule keeps it. An editor would call a valid query wrong.
2. **Some accepted levels still leave both readings, and nothing says why.** One is NOTES.md's `~n*n`. Another is a left-factored grammar, `E -> E Tail | n` with `Tail -> + E [add] | * E [mul]`, on `n + n * n`. Its labels are accepted, unlike those on `Op -> +`.
3. **Copying a parser takes time in proportion to the tokens so far.** README.md says to feed a copy to try a token, and gives no cost. Doing that before each of 100,000 tokens of `L -> L a | ε` took about two minutes, where feeding alone takes under 0.1 s.
4. **The first of `trees()` can be vast where a tiny tree exists.** Take `S -> A0 a`, `A0 -> ε | A1 A1`, and so on down to `A24 -> ε | b`. The first tree of `a` has 33,554,432 phrases and takes 1.3 GB, and each further level doubles that. `trees_by_cost` gives a tree of two phrases at once. It took a contrived grammar: on random ones of up to 11,000 rules, the worst was 3,230 phrases for four tokens.

### What else was tried, with nothing wrong
- About 8,600 random cases against a new brute-force model, mixing cycles, empty and repeated rules, terminals that are off, tokens that match several terminals, and filters in any order. The counts, trees, rankings, cheapest forests and lists of phrases all agreed, with many ties and with costs up to the largest Int.
- Naming an operand, in about 36,000 random grammars that include juxtaposition, three-part operators and empty operands. No grouping changed. The same trial of optional symbols found the bug.
- Precedence by hand on grammars like SQL's, C's assignments and the lambda calculus.
- Counting, listing, precedence and the calls on costs, on a list of 300,000 tokens, on nesting 200,000 deep, on a cyclic grammar with 150 tokens, and with 8,000 ranked operators. No call took over 4 s.
- README.md's three examples, `stet prove` in an importing project, and the demo on odd queries.

## 2027-01-06, a second review, at 6d8407b
One more bug was found, again in precedence. The code hasn't changed, so the bug above is still open.

### Bug: an optional clause that begins with a dotted name can stop precedence from working
    E    -> E and E [and] | E like E Opt [like] | Path
    Opt  -> ε | Flag
    Flag -> Path | Path = E
    Path -> id | Path . id

| Levels | Input | Right answer | What's kept |
|-|-|-|-|
| left and, left like | `id like id and id` | just `(id like id) and id` | that and `id like (id and id)` |
| left and, left like | `id like id like id` | just `(id like id) like id` | that and `id like (id like id)` |
| neither like | `id like id like id` | nothing | both readings |

This breaks rule 8 in NOTES.md, since `E -> E like E [like] | E like E Flag [like]` gives all three right answers. So does keeping Opt and writing `Path -> id | id . Path`, though none of the inputs has a dot or a Flag.

A sentence's only reading can be lost, too. Take `E -> T + T [add] | T Opt`, `T -> - T [neg] | E ! | n`, `Opt -> ε | Path = E`, the left-recursive Path, and levels right neg, left add. Then `- n + n` keeps nothing. Written out as `E -> T | T Path = E`, it keeps `(- n) + n`.

Unlike the first review's bug, this has no list of clauses, and no operator could compete for Opt, since a Path never holds an E. Try a fix on both.

### For the owner to decide
Each of these was seen, and NOTES.md's wording allows it. In the first three every operator is ranked, yet both readings stay and nothing says why.
1. **A list that's written with an empty rule can defeat precedence.** Take `E -> if E then E Elifs [if] | E + E [add] | n`, `Elifs -> ε | elif E then E Elifs [if]` and levels right if, left add. Then `if n then n elif n then n + n` also keeps `(if … then n) + n`. It doesn't if Elifs is left-recursive, or is an optional list that can't itself be empty. Likewise a loose `E -> print Args` keeps `(print n) + n` with `Args -> ε | Args E` or `ε | E Args`, but not with `E | Args E`. NOTES.md makes such a list an operand of itself, and so an exception to rule 8. But this is the usual way to write a list, so I'd mend it along with the bugs.
2. **Giving identifiers a nonterminal, or adding a rule that's never reached, can do so too.** Take `E -> E + E [add] | Callee ( ) [call] | id`, `Callee -> id | E . id [dot]` and levels left add, left dot and call. Then `id + id . id ( )` rightly keeps one reading. Replace each lone `id` with Name, where `Name -> id`, and it also keeps `(id + id) . id ( )`. So it does if you only add `Unused -> E | Callee`. NOTES.md's line on heads that rules of one symbol link covers both, but README.md gives that limit only for layers that have settled the grouping, and nothing is settled here.
3. **An optional word gets a misplaced label past `BadLevels`.** With `E -> E Op E | n`, the label on `Op -> like [like] | not like [like]` is refused. On `Op -> Not like [like]` with `Not -> ε | not`, it's accepted and does nothing to `n like n like n`.
4. **README.md's "deep nesting is fine" doesn't hold for prefix operators.** With `E -> - E | ( E ) | n`, 200,000 minus signs and an `n` are fed in 0.08 s, and then `forest()` takes five minutes for 400,001 alternatives. Brackets that deep take 0.2 s. It's right recursion, which may be quadratic, but README.md's table shows that cost only in feeding.

### What else was tried, with nothing wrong
- Precedence on a grammar against its mirror image, and against its rules shuffled and repeated, in 3,000 random grammars each.
- Optional symbols against rules written out, in 3,000 random grammars for each of nine shapes. Six agreed: a symbol in the middle of a rule, one in brackets, one that shares a name with E, one with a name of its own, and pairs of optional words or clauses. The other three found the bug and point 1.
- The package's 133 tests as JavaScript and as Wasm, and a release of a program that imports it.
- Unusual types from the user: optional terminals, tokens, contexts and fold values, NaN as a token, tuples and lists as terminals, an empty name and a matcher that holds a Set. Also copying a ranking halfway, feeding on after taking a forest, and eight tasks sharing a grammar.
- A rule of 100,000 symbols, one of 4,000 optional ones, 50,000 ambiguous statements, 300 operators on 30 levels, and a treebank-like grammar of 440,000 rules. No call took over 6 s. The worst growth was with a rule of 400 copies of one optional symbol, on 200 tokens: precedence made the forest 100 times as large, and ranking that took 9 s.
