fn month_of(year: time.Year, month: time.Month) -> Month { month_number(YearMonth { year, month }) }

expect month_of(2027, 1) == month_of(2026, 12) + 1
expect month_of(0, 1) == 1 and month_of(9999, 12) == 120_000

test "a stamp gives back its month and its count" (month: Month, count: Count) {
  stamp = Stamp.new(month, count)
  expect stamp.month() == month and stamp.count() == count
}

test "a slot that was never used is empty, and belongs to no month" (month: Month) {
  expect Stamp.unused().is_empty(month) and Stamp.unused().month() != month
}

test "only an earlier month's slots are empty" {
  now = month_of(2026, 12)
  earlier = each(month_of(0, 1), month_of(2025, 12), month_of(2026, 11))
  other = each(now, month_of(2027, 1), month_of(2027, 2), 120_000)
  expect Stamp.new(earlier, 3).is_empty(now) and not Stamp.new(other, 3).is_empty(now)
}

test "later months' slots give way oldest first, and before this month's and next month's" {
  now = month_of(2026, 12)
  next = month_of(2027, 1)
  in_order = [
    Stamp.unused(),
    Stamp.new(month_of(2026, 11), max_count),
    Stamp.new(month_of(2027, 2), 1),
    Stamp.new(month_of(2027, 2), max_count),
    Stamp.new(month_of(2027, 3), 1),
    Stamp.new(120_000, max_count),
    Stamp.new(next, 1),
    Stamp.new(now, 2),
    Stamp.new(next, max_count),
  ]

  expect every at in 1..in_order.size { in_order[at - 1].rank(now) < in_order[at].rank(now) }
  expect Stamp.new(now, 3).rank(now) == Stamp.new(next, 3).rank(now)
}
