# Notes

## Open questions about the spec
- **Is a rule that's given twice one rule or two?** One, if its head, body and label are all the same, so it adds no derivation. With different labels they're two, as two senses of a word would be.
- **Is a nonterminal with no rules a mistake?** The spec asks for any grammar, so it's accepted, and derives nothing. The grammar can list such names, to catch a typing mistake.
- **What if no token matches some terminal?** The parser can't see inside the user's function, so it takes every terminal to have a token.

## What must always hold
1. The parser accepts exactly my grammar's sentences, whatever the grammar is.
2. A terminal is offered exactly when some sentence continues with it.
3. A token is refused exactly when it fits nothing, and then the parser is as it was.
4. Every derivation is in the forest exactly once, and nothing else is. The forest has a cycle exactly when there are infinitely many.
5. A filter removes the derivations that it rejects, keeps the rest, and never adds or repeats one.
6. Parsing and building the forest take at most cubic time in the number of tokens.

## Other rules that a user would notice
- `expected()` lists terminals in the order that the rules first mention them.
- If `feed_all` meets a token that's refused, the tokens before it stay accepted.
- Trees come in the same order on every run, but that order isn't by size or by rule.
- A tree names a repeated rule by its first position.
- Precedence only applies at an end of a rule where the rule is recursive, directly or through other rules' symbols at that same end. So ranking a rule of one symbol, or one that isn't recursive at either end, does nothing. Rules that can never be finished don't count. A nullable symbol at the end hides the recursion behind it.
- Precedence only rejects a phrase for a neighboring operator that could be its operand instead. One can't if a left operand can't end with its head, or a right operand can't begin with it. Nor can it if rules of one symbol link its head with the operand but don't lead from the operand to the head, as `Sum -> Term` doesn't lead from Term to Sum.
- A level with a label that no rule has, or a label that's listed twice, fails with `BadLevels`.
- `filter_in_context` on a forest with cycles only ends if its test passes in finitely many contexts.
