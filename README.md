# earley
A Stet package that parses your tokens with any context-free grammar. SPEC.md describes it.
