test "days out of stock are left out, and days with no sale are counted" {
  expect rate_of([:sold(2), :out_of_stock, :sold(0), :out_of_stock, :sold(1)])
    == Rate { sold: 3, days: 3 }
}

test "a size that was never in stock has no rate, unlike one that didn't sell" {
  expect rate_of([]) is none
  expect rate_of([:out_of_stock, :out_of_stock]) is none
  expect rate_of([:sold(0)]) == Rate { sold: 0, days: 1 }
}

test "weeks of stock are rounded down, and the pieces needed are rounded up" {
  three_a_week = Rate { sold: 6, days: 14 }
  expect three_a_week.tenths_of_weeks(6) == 20 and three_a_week.tenths_of_weeks(5) == 16
  expect three_a_week.pieces_for(2) == 6
  expect Rate { sold: 1, days: 28 }.pieces_for(2) == 1
}

test "stock that doesn't sell never runs out" {
  idle = Rate { sold: 0, days: 28 }
  expect idle.tenths_of_weeks(3) is none and idle.pieces_for(8) == 0
}
