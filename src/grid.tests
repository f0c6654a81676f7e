fn weeks_at_ten_a_week(stock: Size) -> Text { weeks_text(Rate { sold: 10, days: 7 }, stock) }

test "weeks of stock are rounded down to fit three characters" {
  expect [0, 19, 99, 100, 109, 999, 1000].map(stock => weeks_at_ten_a_week(stock))
    == ["0.0", "1.9", "9.9", "10w", "10w", "99w", ">99"]
}

test "only stock that's there lasts forever, and unknown sales say nothing" {
  idle = Rate { sold: 0, days: 7 }
  expect weeks_text(idle, 1) == "∞" and weeks_text(idle, 0) == "·"
  expect weeks_text(none, each(0, 1)) == "?"
}
