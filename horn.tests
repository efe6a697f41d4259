fn facts_that_follow(fact_count: Size, clauses: [Clause]) -> List<Bool> {
  solve(fact_count, clauses).map(reason => reason is not none)
}

test "a fact follows once both its premises do, whatever the clauses' order" {
  clauses = [
    Clause { conclusion: 0 },
    Clause { conclusion: 1, first: 0 },
    Clause { conclusion: 2, first: 0, second: 1 },
    Clause { conclusion: 3, first: 2, second: 4 },
  ]

  expect facts_that_follow(5, clauses) == [true, true, true, false, false]
  expect facts_that_follow(5, clauses.reversed()) == [true, true, true, false, false]
}

test "facts that only support each other don't follow" {
  clauses = [Clause { conclusion: 0, first: 1 }, Clause { conclusion: 1, second: 0 }]
  expect facts_that_follow(2, clauses) == [false, false]
}
