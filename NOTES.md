# Notes

## What must always hold
1. The parser accepts exactly my grammar's sentences, whatever the grammar is.
2. A terminal is offered exactly when some sentence continues with it.
3. A token is refused exactly when it fits nothing, and then the parser is as it was.
4. Every derivation is in the forest exactly once, and nothing else is. The forest has a cycle exactly when there are infinitely many.
5. With terminals off, rules 1 to 4 are about the derivations that use none of them, and their sentences. So a terminal that's off is never offered or used, and nor is one that only leads to those. Rules keep their positions and labels, the same levels are accepted, and levels, filters and costs judge each tree as they do with nothing off.
6. A filter removes the derivations that it rejects, keeps the rest, and never adds or repeats one. Precedence is such a filter, so whether it keeps a tree never depends on what other trees the forest has.
7. These ways of rewriting a grammar never change which groupings precedence keeps:
   - Naming an operand. A layer isn't a name for the next one.
   - Naming a terminal, even if heads share the name and it also has a rule for brackets.
   - Making a list or a clause optional instead of writing its rule twice. A missing expression, such as Value with `Value -> E | ε`, isn't optional. README.md says how an expression is told from a list, and the limits of that.
   - Adding rules that the start symbol never reaches.
8. The ranked listing gives only the forest's trees, each at its true cost, never repeats one, and never gives one while a cheaper one is still to come. It ends only when all have come.
9. Keeping the cheapest keeps every tree of the least cost exactly once, and nothing else.
10. A phrase's listed cost is that of some tree of the forest that uses it, and no tree that uses it costs less.
11. Parsing, building the forest and applying precedence take at most cubic time in the number of tokens. The first ranked tree, keeping the cheapest and the list of phrases each take time and memory about proportional to the size of the forest and of the answer, up to a logarithm, however many trees there are or tie.

## Other rules that a user would notice
These are the ones that neither SPEC.md nor README.md gives.

### Grammars and parsing
- A rule that's given twice with different labels is two rules, as two senses of a word would be. With the same label it's one, which a tree names by its first position.
- A nonterminal with no rules derives nothing.
- Every terminal is taken to have a token, since the parser can't see inside the user's function.
- `expected()` lists terminals in the order that the whole grammar's rules first mention them, whatever is off.
- The user's function is never asked whether a token matches a terminal that's off.
- Trees come in the same order on every run, but that order isn't by size or by rule.

### Precedence
- A label also fails with `BadLevels` if no rule has it, or if it's listed twice. Whether a label is bad depends on the grammar and the levels alone, and every rule counts, even one that's never reached. Of several bad labels the first that's listed is reported, and one that's listed twice counts from its first listing.
- An end of a rule can lead back to its head directly, or through other rules' symbols at that same end, past any that are optional. Rules that can never be finished or are never reached don't count, but one that only needs a terminal that's off does.
- Precedence only rejects a phrase for a neighboring operator that could be its operand instead. One can't if a left operand can't end with its head, or a right operand can't begin with it. Nor can it if rules of one symbol link its head with the operand but don't lead from the operand to the head, as `Sum -> Term` doesn't lead from Term to Sum.
- A rule of one symbol that leads back at either end names an operand, and precedence sees through it on both sides, even if its head has other rules. But a head is a layer if one of its rules has the head, or a name for it, at one end, and at the other a symbol that rules of one symbol link with it. Precedence only sees through a layer's rule of one symbol at an end where that leads back.
- A rule of one symbol links nothing if that symbol can't have an operator at either end, as with `Name -> id | < E >`. If its operators all face one way, as with `Path -> id | Path . id`, it can make a layer, but it never stops a neighbor from competing.
- Optional symbols are looked past even in a rule that isn't ranked. Where just one symbol is left, the phrase only renames it, and has no rank.
- A symbol that can be empty is optional at an end where it doesn't lead back, whatever it is.
- An expression's own operators are its rules. If it can be an atom, which is a rule with no operand such as `E -> n`, they're also those of its names, of the layers that it recurses through, and of the heads that it's renamed to and that can't be atoms. If it has an atom of its own, it's also an expression if it can be a phrase with itself as both operands.
- In finding expressions, a rule such as `Left -> E Opt` is a name for E. If both symbols can be empty it's a name for Opt too, unless E's own rules show that E is an expression.
