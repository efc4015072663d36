fn holding(quantity: Quantity, held: Units, urgency: Urgency = :urgent) -> Holding {
  Holding { urgency, quantity, received: held, held }
}

test "what's left over goes first" {
  expect take_back(550, 100, [holding(500, 500)]) == Loss { from_left_over: 50, from_needs: [0] }
  expect take_back(60, 100, [holding(500, 500)]) == Loss { from_left_over: 100, from_needs: [440] }
  expect take_back(2, 7, []) == Loss { from_left_over: 5, from_needs: [] }
}

test "nothing is taken if no more is held than arrived" {
  expect take_back(each(45, 50), 0, [holding(20, 15), holding(30, 30)]).from_needs == [0, 0]
}

test "the least urgent need loses first, then the best supplied, then the newest" {
  expect take_back(54, 0, [holding(60, 60, :critical), holding(40, 30)]).from_needs == [6, 30]
  expect take_back(10, 0, [holding(10, 9), holding(10, 3)]).from_needs == [2, 0]
  expect take_back(4, 0, [holding(5, 2), holding(5, 2), holding(5, 2)]).from_needs == [0, 1, 1]
}

test "a need is judged as it would be without the unit" {
  expect take_back(90, 0, [holding(1, 1), holding(100, 90)]).from_needs == [0, 1]
}

test "a need loses no more than it holds of this shipment" {
  well_supplied = Holding { ..holding(10, 2), received: 10 }
  expect take_back(1, 0, [well_supplied, holding(10, 4)]).from_needs == [2, 3]
}

test "what's confirmed is kept, or the receipt is refused" {
  holdings = [Holding { ..holding(50, 45, :routine), is_confirmed: true }, holding(50, 50)]
  expect take_back(45, 8, holdings) == Loss { from_left_over: 8, from_needs: [0, 50] }
  expect take_back(44, 8, holdings) fails error.Error { status: 409, .. }
}

// The rule as the ticket gives it. It returns none if there isn't enough to take.
fn one_at_a_time(missing: Int, left_over: Total, holdings: [Holding]) -> Loss? {
  var loss = Loss { from_left_over: min(missing, left_over), from_needs: holdings.map(_ => 0) }
  for _ in loss.from_left_over..missing {
    var next: Int? = none
    for at, one in holdings {
      if one.is_confirmed or loss.from_needs[at] == one.held { continue }
      so_far = next else at
      other = holdings[so_far]
      lead = one.urgency.rank - other.urgency.rank
      own_unmet = one.quantity - one.received + loss.from_needs[at] + 1
      others_unmet = other.quantity - other.received + loss.from_needs[so_far] + 1
      is_no_shorter = own_unmet * other.quantity <= others_unmet * one.quantity
      next = if lead < 0 or (lead == 0 and is_no_shorter) { at } else { so_far }
    }

    loss.from_needs[try next] += 1
  }

  loss
}

fn check_against_the_rule(missing: Int, left_over: Total, holdings: [Holding]) {
  in_all = left_over + holdings.sum(one => one.held)
  arrived = max(in_all - missing, 0)
  if one_at_a_time(in_all - arrived, left_over, holdings) is some(loss) {
    expect take_back(arrived, left_over, holdings) == loss
  } else {
    expect take_back(arrived, left_over, holdings) fails error.Error { status: 409, .. }
  }
}

type Few = Int where 0 <= it <= 12

test "it agrees with taking one unit at a time" (
  missing: u8,
  left_over: Few,
  drawn: List<(Few, Few, Few, Urgency, Bool)>,
) {
  holdings = drawn.map(((held, earlier, unmet, urgency, is_confirmed)) => {
    received = held + earlier
    Holding { urgency, quantity: max(received + unmet, 1), received, held, is_confirmed }
  })

  check_against_the_rule(missing, left_over, holdings)
}

test "it agrees for needs of any size" (missing: u8, left_over: Few, holdings: List<Holding>) {
  check_against_the_rule(missing, left_over, holdings)
}
