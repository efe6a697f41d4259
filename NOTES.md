# Notes

## What must always hold
1. The parser accepts exactly my grammar's sentences, whatever the grammar is.
2. A terminal is offered exactly when some sentence continues with it.
3. A token is refused exactly when it fits nothing, and then the parser is as it was.
4. Every derivation is in the forest exactly once, and nothing else is. The forest has a cycle exactly when there are infinitely many.
5. With terminals off, rules 1 to 4 are about the derivations that use none of them, and their sentences. So a terminal that's off is never offered or used, and nor is one that only leads to those. Rules keep their positions and labels, the same levels are accepted, and levels, filters and costs judge each tree as they do with nothing off.
6. A filter removes the derivations that it rejects, keeps the rest, and never adds or repeats one. Precedence is such a filter, so whether it keeps a tree never depends on what other trees the forest has.
7. These ways of rewriting a grammar never change which groupings precedence keeps:
   - Naming an operand. A layer isn't a name for the next one.
   - Naming a terminal, even if heads share the name and it also has a rule for brackets.
   - Making a list or a clause optional instead of writing its rule twice. A missing expression, such as Value with `Value -> E | ε`, isn't optional. README.md says how an expression is told from a list, and the limits of that.
   - Adding rules that the start symbol never reaches.
8. The ranked listing gives only the forest's trees, each at its true cost, never repeats one, and never gives one while a cheaper one is still to come. It ends only when all have come.
9. Keeping the cheapest keeps every tree of the least cost exactly once, and nothing else.
10. A phrase's listed cost is that of some tree of the forest that uses it, and no tree that uses it costs less.
11. Parsing, building the forest and applying precedence take at most cubic time in the number of tokens. The first ranked tree, keeping the cheapest and the list of phrases each take time and memory about proportional to the size of the forest and of the answer, up to a logarithm, however many trees there are or tie.

## Other rules that a user would notice
- A rule that's given twice, with the same label, is one rule. With different labels they're two, as two senses of a word would be.
- A nonterminal with no rules derives nothing.
- Every terminal is taken to have a token, since the parser can't see inside the user's function.
- Right recursion may take quadratic time and memory.
- `expected()` lists terminals in the order that the whole grammar's rules first mention them, whatever is off.
- The user's function is never asked whether a token matches a terminal that's off.
- If `feed_all` meets a token that's refused, the tokens before it stay accepted.
- Trees come in the same order on every run, but that order isn't by size or by rule.
- A tree names a repeated rule by its first position.
- An end of a rule is an operand only if it leads back to the rule's head: directly, or through other rules' symbols at that same end, past any that are optional. Precedence only applies to operands. Rules that can never be finished or are never reached don't count, but one that only needs a terminal that's off does.
- In each tree, precedence looks past the optional symbols at either end of a rule that cover no tokens there, ranked rule or not. One that's present hides what's behind it. Where just one symbol is left, the phrase only renames it, and has no rank.
- A symbol that can be empty is optional at an end where it doesn't lead back, whatever it is.
- An expression's own operators are its rules. If it can be an atom, which is a rule with no operand such as `E -> n`, they're also those of its names, of the layers that it recurses through, and of the heads that it's renamed to and that can't be atoms. If it has an atom of its own, it's also an expression if it can be a phrase with itself as both operands.
- In finding expressions, a rule such as `Left -> E Opt` is a name for E. If both symbols can be empty it's a name for Opt too, unless E's own rules show that E is an expression.
- A rule of one symbol that leads back at either end names an operand, and precedence sees through it on both sides, even if its head has other rules. But a head is a layer if one of its rules has the head, or a name for it, at one end, and at the other a symbol that rules of one symbol link with it. Precedence only sees through a layer's rule of one symbol at an end where that leads back.
- A layer isn't a name for the next one. So with `E -> E + T | T`, `T -> T * F | F`, `F -> ~ E | n` and a `~` tighter than `*`, `~n*n` keeps both readings.
- With `Value -> E | ε`, Value in `E -> return Value` is an operand. So a loose `return` rejects `(return) + n`, which writing the rule twice would keep.
- Precedence only rejects a phrase for a neighboring operator that could be its operand instead. One can't if a left operand can't end with its head, or a right operand can't begin with it. Nor can it if rules of one symbol link its head with the operand but don't lead from the operand to the head, as `Sum -> Term` doesn't lead from Term to Sum.
- A rule of one symbol links nothing if that symbol can't have an operator at either end, as with `Name -> id | < E >`. If its operators all face one way, as with `Path -> id | Path . id`, it can make a layer, but it never stops a neighbor from competing.
- Precedence may reject a sentence's only reading, since it judges each tree by itself. With layers for sums and products, `Factor -> ~ Sum`, `Sum -> Sum !` and a `~` looser than `*`, it rejects `~n!*n`, which can only be `(~(n!))*n`.
- A listed label fails with `BadLevels` if no rule has it, if none of its rules has two or more symbols with a nonterminal first or last, or if it's listed twice. That depends on the grammar and the levels alone, and every rule counts, even one that's never reached. Of several bad labels the first that's listed is reported, and one that's listed twice counts from its first listing.
- A phrase's cost is an Int, and a total can be of any size. A tree pays for each use of a phrase, empty or not, and nothing for its tokens.
- Phrases are the same if their rule and span are. Each call on costs asks the user's function once about each phrase that's in some tree of the forest, and about no other.
- If any of those costs is negative, the call fails before giving anything. It names the first such phrase by start, then end, then the rule's position.
- Of trees that cost the same, the one with fewer uses of phrases is ranked first. Other ties come in the same order on every run.
- The list of phrases is in order of cost, then start, then end, then the rule's position.
