# Reviews

Small letters and signs are terminals, the first head is the start symbol, and a label is in square brackets. Levels go from loosest to tightest.

## 2027-01-06, at 8350f32
One bug was found, in precedence. Everything was run from a project that imports the package.

### Bug: an optional list of clauses can stop precedence from working, with no warning
    E     -> Left + E [add] | Left * E [mul] | n
    Left  -> E Opt
    Opt   -> ε | Notes
    Notes -> @ Left | Notes @ Left

| Levels | Input | Right answer | What's kept |
|-|-|-|-|
| left add, left mul | `n + n * n` | just `n + (n * n)` | that and `(n + n) * n` |
| left add, left mul | `n + n + n` | just `(n + n) + n` | that and `n + (n + n)` |
| neither add | `n + n + n` | nothing | both readings |

Rule 8 in NOTES.md says that making a symbol optional, instead of writing its rule twice, never changes the groupings, and README.md says so too. With `Left -> E | E Notes` the package gives all three right answers. So it does if Opt stays and the list is right-recursive, as `Notes -> @ Left | @ Left Notes`, though README.md advises left recursion. It's also wrong with `Left -> E Notes` and `Notes -> ε | Notes @ Left`.

A reading can be lost, too. Take `E -> n | E ! Opt [p]`, `Opt -> ε | Args`, `Args -> @ E [p] | Args @ E [p]` and the level right p. Then `n ! @ n ! @ n` keeps only `n ! (@ (n ! (@ n)))`. Written out as `E -> E ! [p] | E ! Args [p]`, it also keeps `n ! (@ (n !) @ n)`.

NOTES.md's long definition of an operand that can be empty could be read to cover Opt. I count this as a bug anyway. The exception that the owner settled is `Value -> E | ε`, whereas Opt is empty or begins with `@`, so it can never be an E.

### For the owner to decide
Each of these was seen, and none breaks a stated rule.
1. **Precedence can reject a sentence's only reading,** as NOTES.md says of `~n!*n` and `return + n`. It goes further than those examples: with `E -> yield Opt [y] | E + E [add] | n`, `Opt -> ε | E : E` and levels right y, left add, `yield + n` keeps nothing, though Opt can't be a bare E. Written twice, the rule keeps it. An editor would call a valid query wrong.
2. **Some accepted levels still leave both readings, and nothing says why.** One is NOTES.md's `~n*n`. Another is a left-factored grammar, `E -> E Tail | n` with `Tail -> + E [add] | * E [mul]`, on `n + n * n`. Its labels are accepted, unlike those on `Op -> +`.
3. **Copying a parser takes time in proportion to the tokens so far.** README.md says to feed a copy to try a token, and gives no cost. Doing that before each of 100,000 tokens of `L -> L a | ε` took about two minutes, where feeding alone takes under 0.1 s.
4. **The first of `trees()` can be vast where a tiny tree exists.** Take `S -> A0 a`, `A0 -> ε | A1 A1`, and so on down to `A24 -> ε | b`. The first tree of `a` has 33,554,432 phrases and takes 1.3 GB, and each further level doubles that. `trees_by_cost` gives a tree of two phrases at once. It took a contrived grammar: on random ones of up to 11,000 rules, the worst was 3,230 phrases for four tokens.

### What else was tried, with nothing wrong
- About 8,600 random cases against a new brute-force model, mixing cycles, empty and repeated rules, terminals that are off, tokens that match several terminals, and filters in any order. The counts, trees, rankings, cheapest forests and lists of phrases all agreed, with many ties and with costs up to the largest Int.
- Naming an operand, in about 36,000 random grammars that include juxtaposition, three-part operators and empty operands. No grouping changed. The same trial of optional symbols found the bug.
- Precedence by hand on grammars like SQL's, C's assignments and the lambda calculus.
- Counting, listing, precedence and the calls on costs, on a list of 300,000 tokens, on nesting 200,000 deep, on a cyclic grammar with 150 tokens, and with 8,000 ranked operators. No call took over 4 s.
- README.md's three examples, `stet prove` in an importing project, and the demo on odd queries.
