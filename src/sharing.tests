fn need(quantity: Quantity, unmet: Units, urgency: Urgency = :routine) -> Need {
  Need { urgency, quantity, unmet, most: unmet }
}

test "equally urgent needs end up with the same fraction unmet" {
  expect divide(60, [need(100, 100), need(20, 20)]).shares == [50, 10]
}

test "a need that's partly met waits for the others to catch up" {
  expect divide(50, [need(100, 50), need(100, 100)]).shares == [0, 50]
  expect divide(70, [need(100, 50), need(100, 100)]).shares == [10, 60]
}

test "a more urgent need is met in full first" {
  needs = [need(10, 10), need(10, 10, :urgent), need(100, 5, :critical)]
  expect divide(12, needs).shares == [0, 7, 5]
}

test "a tie goes to the earliest" {
  expect divide(4, [need(5, 5), need(5, 5), need(5, 5)]).shares == [2, 1, 1]
}

test "what nobody needs is left over" {
  expect divide(24, [need(20, 15), need(5, 0)]) == Division { shares: [15, 0], left_over: 9 }
  expect divide(7, []) == Division { shares: [], left_over: 7 }
}

test "what one need may not have goes to the next" {
  needs = [Need { ..need(10, 10, :critical), most: 3 }, Need { ..need(10, 10), most: 4 }]
  expect divide(5, needs) == Division { shares: [3, 2], left_over: 0 }
  expect divide(9, needs) == Division { shares: [3, 4], left_over: 2 }
}

test "the closest fractions of the largest needs are told apart" {
  most = units.max_quantity
  expect divide(1, [need(most - 1, most - 2), need(most, most - 1)]).shares == [0, 1]
  expect divide(most, [need(most, most), need(most, most)]).shares == [most / 2, most / 2]
}

// The rule as README.md gives it.
fn one_at_a_time(quantity: Int, needs: [Need]) -> List<Int> {
  var unmet: List<Int> = needs.map(each_need => each_need.unmet)
  for _ in 0..quantity {
    var best: Int? = none
    for at, candidate in needs {
      if candidate.unmet - unmet[at] == candidate.most { continue }
      so_far = best else at
      lead = candidate.urgency.rank - needs[so_far].urgency.rank
      is_shorter = unmet[at] * needs[so_far].quantity > unmet[so_far] * candidate.quantity
      best = if lead > 0 or (lead == 0 and is_shorter) { at } else { so_far }
    }

    unmet[best else break] -= 1
  }

  List.filled_by(needs.size, at => needs[at].unmet - unmet[at])
}

type Few = Int where 0 <= it <= 12

test "it agrees with handing out one unit at a time" (
  quantity: u8,
  drawn: List<(Few, Few, Urgency)>,
) {
  needs = drawn.map(((met, unmet, urgency)) => need(max(met + unmet, 1), unmet, urgency))
  expect divide(quantity, needs).shares == one_at_a_time(quantity, needs)
}

test "it agrees for needs of any size" (quantity: u8, needs: List<Need>) {
  expect divide(quantity, needs).shares == one_at_a_time(quantity, needs)
}

test "two shipments leave everyone where one of the same total would" (
  first: Units,
  second: Units,
  needs: List<Need>,
) {
  earlier = divide(first, needs).shares
  rest = List.filled_by(needs.size, at => Need {
    ..needs[at],
    unmet: needs[at].unmet - earlier[at],
    most: needs[at].most - earlier[at],
  })

  later = divide(second, rest).shares
  for at, share in divide(first + second, needs).shares { expect share == earlier[at] + later[at] }
}
