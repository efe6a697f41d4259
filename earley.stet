// Parses tokens with any context-free grammar, by Earley's algorithm.

pub module

import ./grammar

pub type Symbol<Terminal: Owned> = grammar.Symbol<Terminal>
pub type Rule<Terminal: Owned> = grammar.Rule<Terminal>
pub type Grammar<Terminal: Key + Copy + Owned> = grammar.Grammar<Terminal>
