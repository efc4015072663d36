test "an order is rounded up to full cartons, after stock is taken off" {
  expect order(combined: 25, unmet: 25, from_stock: 0, carton_size: 12)
    == Order { asked: 36, rounding: 11 }
  expect order(combined: 25, unmet: 25, from_stock: 1, carton_size: 12)
    == Order { asked: 24, rounding: 0 }
}

test "rounding from further down is carried, and is still known to be rounding" {
  expect order(combined: 48, unmet: 30, from_stock: 0, carton_size: 50)
    == Order { asked: 50, rounding: 20 }
}

test "nothing is ordered for the sake of rounding alone" {
  expect order(combined: 48, unmet: 30, from_stock: 30, carton_size: 50)
    == Order { asked: 0, rounding: 0 }
}
