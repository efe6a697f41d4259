// Parses tokens with any context-free grammar, by Earley's algorithm.

pub module
