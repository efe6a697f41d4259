// Finds the facts that follow from a list of Horn clauses, in linear time.
//
// Several questions have this shape: which nonterminals derive some string, which derive the empty
// one, and which nodes of a forest have a tree. In each, a fact that only supports itself is false.

// The conclusion follows once both premises do. A premise that's none is left out.
internal data Clause { conclusion: u32, first: u32? = none, second: u32? = none }

// The clause that established a fact, and how many facts had been established before it.
internal data Reason { clause: Size, step: Size }

// Returns a reason for each fact that follows, and none for each that doesn't.
internal fn solve(fact_count: Size, clauses: [Clause]) -> List<Reason?> {
  claim result.size == fact_count
  claim is_closed(clauses, result), is_justified(clauses, result)

  var reasons = List<Reason?>.filled(fact_count, none), step: Size = 0
  var due = List.filled_by(clauses.size, index => Size(index))

  // A clause waits for one premise at a time, so it's looked at three times at most.
  var waiting = List.filled(fact_count, List<Size>())
  while due.pop() is some(index) {
    invariant every fact in 0..fact_count {
      if reasons[fact] is some(reason) {
        reason.step < step and justifies(reason, fact, clauses, reasons)
      }
    }

    // A clause that may still have something to say is due, or waits for the premise that it lacks.
    invariant every at, clause in clauses {
      is_known(reasons, clause.conclusion)
        or due.has(at)
        or (clause.missing_premise(reasons) is some(fact)
          and fact < fact_count
          and waiting[fact].has(at))
    }

    clause = clauses[index]
    if is_known(reasons, clause.conclusion) { continue }

    if clause.missing_premise(reasons) is some(premise) {
      waiting[premise].push(index)
    } else {
      reasons[clause.conclusion] = Reason { clause: index, step }
      step += 1
      due.append(waiting[clause.conclusion].take())
    }
  }

  reasons
}

fn is_known(reasons: [Reason?], fact: u32) -> Bool {
  fact < reasons.size and reasons[fact] is not none
}

fn Clause.missing_premise(self, reasons: [Reason?]) -> u32? {
  if @first is some(premise) and not is_known(reasons, premise) { return premise }
  if @second is some(premise) and not is_known(reasons, premise) { return premise }
  none
}

// Nothing that follows is missed.
internal spec fn is_closed(clauses: [Clause], reasons: [Reason?]) -> Bool {
  every clause in clauses {
    if holds(clause.first, reasons) and holds(clause.second, reasons) {
      holds(clause.conclusion, reasons)
    }
  }
}

// No argument is circular, so nothing else is found.
internal spec fn is_justified(clauses: [Clause], reasons: [Reason?]) -> Bool {
  every fact in 0..reasons.size {
    if reasons[fact] is some(reason) { justifies(reason, fact, clauses, reasons) }
  }
}

spec fn holds(premise: u32?, reasons: [Reason?]) -> Bool {
  fact = premise else return true
  fact < reasons.size and reasons[fact] is not none
}

// Whether the reason is a clause that concludes the fact from others that were found before it.
spec fn justifies(reason: Reason, fact: Int, clauses: [Clause], reasons: [Reason?]) -> Bool {
  clause = clauses.get(reason.clause) else return false
  clause.conclusion == fact
    and is_found_before(reason.step, clause.first, reasons)
    and is_found_before(reason.step, clause.second, reasons)
}

spec fn is_found_before(step: Int, premise: u32?, reasons: [Reason?]) -> Bool {
  fact = premise else return true
  fact < reasons.size and reasons[fact] is some(reason) and reason.step < step
}
