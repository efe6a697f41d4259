// Why switching rules off leaves just the derivations that use no terminal that's off.

part of tables

internal proof fn dialect_is_exact(whole: [Rule], off: Set<u32>, rules: [Rule], input: [[u32]]) {
  require is_dialect(whole, off, rules)
  claim every derivation: Derivation {
    derivation.parses(rules, input)
      == (derivation.parses(whole, input) and derivation.avoids(whole, off))
  }

  claim is_sentence(rules, input) == is_sentence_without(whole, off, input)
  claim begins_sentence(rules, input) == begins_sentence_without(whole, off, input)

  prove every derivation: Derivation {
    derivation.continues(rules, input)
      == (derivation.continues(whole, input) and derivation.avoids(whole, off))
  } by {
    valid_in_dialect(whole, off, rules, derivation)
    reads_alike(whole, off, rules, input, 0, derivation)
  }
}

// A derivation that's partway through its rule has to avoid them in the rest of it too.
proof fn valid_in_dialect(whole: [Rule], off: Set<u32>, rules: [Rule], derivation: Derivation) {
  require is_dialect(whole, off, rules)
  claim derivation.is_valid(rules)
    == (derivation.is_valid(whole)
      and derivation.avoids(whole, off)
      and rest_avoids(whole[derivation.rule()], derivation.dot(), off))

  if derivation is :token(before) | :phrase(before, _) {
    valid_in_dialect(whole, off, rules, before)
  }

  if derivation is :phrase(_, inner) { valid_in_dialect(whole, off, rules, inner) }
}

proof fn reads_alike(
  whole: [Rule],
  off: Set<u32>,
  rules: [Rule],
  input: [[u32]],
  start: Int,
  derivation: Derivation,
) {
  require is_dialect(whole, off, rules)
  claim derivation.reads(rules, input, start) == derivation.reads(whole, input, start)
}

internal proof fn off_never_comes_next(
  rules: [Rule],
  off: Set<u32>,
  input: [[u32]],
  terminal: u32,
) {
  require off.has(terminal)
  claim not begins_sentence_without(rules, off, input + [[terminal]])

  prove every whole: Derivation {
    if whole.continues(rules, input + [[terminal]]) { not whole.avoids(rules, off) }
  } by {
    uses_what_it_reads(rules, off, input, terminal, 0, whole)
  }
}

proof fn uses_what_it_reads(
  rules: [Rule],
  off: Set<u32>,
  input: [[u32]],
  terminal: u32,
  start: Int,
  derivation: Derivation,
) {
  require off.has(terminal), derivation.is_valid(rules)
  require derivation.reads(rules, input + [[terminal]], start)
  claim if start <= input.size < start + derivation.length() { not derivation.avoids(rules, off) }

  if derivation is :token(before) | :phrase(before, _) {
    uses_what_it_reads(rules, off, input, terminal, start, before)
  }

  if derivation is :phrase(before, inner) {
    uses_what_it_reads(rules, off, input, terminal, start + before.length(), inner)
  }
}
