# Notes

## Open questions about the spec
- **Is a layer a name for the next one?** Not if it has an infix rule of its own, since such grammars are to keep their answers. So with `E -> E + T | T`, `T -> T * F | F`, `F -> ~ E | n` and a `~` tighter than `*`, `~n*n` still keeps both readings. Dropping `is_layer` from precedence.stet would leave just `(~n)*n`.
- **Should precedence see past an optional symbol at a rule's end?** It doesn't, so with `E -> E + E Note` and a Note that can be empty, `n+n*n` keeps both readings. Seeing past it needs the filter to know which children are empty in each tree.
- **Should `E -> E Op E` take its rank from the `Op` rule that's used?** It doesn't, and ranking those rules silently does nothing. It could take their rank, or fail with `BadLevels` for a label that can have no effect.

## What must always hold
1. The parser accepts exactly my grammar's sentences, whatever the grammar is.
2. A terminal is offered exactly when some sentence continues with it.
3. A token is refused exactly when it fits nothing, and then the parser is as it was.
4. Every derivation is in the forest exactly once, and nothing else is. The forest has a cycle exactly when there are infinitely many.
5. A filter removes the derivations that it rejects, keeps the rest, and never adds or repeats one.
6. Parsing and building the forest take at most cubic time in the number of tokens.
7. Precedence only removes trees, and whether it keeps one never depends on what other trees the forest has. It takes at most cubic time too.
8. Naming an operand never changes which groupings precedence keeps.

## Other rules that a user would notice
- A rule that's given twice, with the same label, is one rule. With different labels they're two, as two senses of a word would be.
- A nonterminal with no rules derives nothing.
- Every terminal is taken to have a token, since the parser can't see inside the user's function.
- Right recursion may take quadratic time and memory.
- `expected()` lists terminals in the order that the rules first mention them.
- If `feed_all` meets a token that's refused, the tokens before it stay accepted.
- Trees come in the same order on every run, but that order isn't by size or by rule.
- A tree names a repeated rule by its first position.
- Precedence only applies at an end of a rule where the rule is recursive, directly or through other rules' symbols at that same end. So ranking a rule of one symbol, or one that isn't recursive at either end, does nothing. Rules that can never be finished don't count. A nullable symbol at the end hides the recursion behind it.
- A rule of one symbol that's recursive at either end names an operand, and precedence sees through it on both sides, even if its head has other rules. But if one of those is infix, between two symbols that rules of one symbol link with the head, the head is a layer. Then precedence only sees through the rule at an end where it's recursive.
- Precedence only rejects a phrase for a neighboring operator that could be its operand instead. One can't if a left operand can't end with its head, or a right operand can't begin with it. Nor can it if rules of one symbol link its head with the operand but don't lead from the operand to the head, as `Sum -> Term` doesn't lead from Term to Sum.
- Precedence may reject a sentence's only reading, since it judges each tree by itself. With layers for sums and products, `Factor -> ~ Sum`, `Sum -> Sum !` and a `~` looser than `*`, it rejects `~n!*n`, which can only be `(~(n!))*n`.
- A level with a label that no rule has, or a label that's listed twice, fails with `BadLevels`.
