fn solved(fact_count: Size, clauses: [Clause]) -> List<Text> {
  solve(fact_count, clauses).map(cost => cost?.decimal() else "none")
}

test "a premise that's used twice is paid for twice, and a cycle derives nothing" {
  clauses = [
    Clause { conclusion: 0, price: u64.max_value() },
    Clause { conclusion: 1, price: 2, first: 0, second: 0 },
    Clause { conclusion: 2, price: 0, first: 1, second: 2 },
  ]

  expect solved(3, clauses) == ["18446744073709551615", "36893488147419103232", "none"]
}

type Fact = u32 where it < 6
type SmallPrice = u64 where it < 9

test "solving agrees with trying every clause until nothing gets cheaper" (
  drawn: List<(Fact, SmallPrice, Fact?, Fact?)>,
) {
  var slow = List<u64?>.filled(6, none)
  loop {
    before = copy slow
    for (conclusion, price, first, second) in drawn {
      var total: u64 = price
      if first is some(fact) { total += slow[fact] else continue }
      if second is some(fact) { total += slow[fact] else continue }
      slow[conclusion] = min(slow[conclusion] else total, total)
    }

    if slow == before { break }
  }

  clauses =
    drawn.map(((conclusion, price, first, second)) => Clause { conclusion, price, first, second })
  expect solve(6, clauses) == slow.map(cost => cost.map(Nat.from_u64))
}
