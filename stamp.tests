fn month_of(year: time.Year, month: time.Month) -> Month { month_number(YearMonth { year, month }) }

expect month_of(2027, 1) == month_of(2026, 12) + 1
expect month_of(0, 1) == 1 and month_of(9999, 12) == 120_000

test "a stamp gives back its month and its count" (month: Month, count: Count) {
  stamp = Stamp.new(month, count)
  expect stamp.month() == month and stamp.count() == count
}

test "a slot that was never used is empty, and belongs to no month" (month: Month) {
  expect Stamp.unused().weight(month) == 0 and Stamp.unused().month() != month
}

test "only this month's and next month's slots are occupied" {
  now = month_of(2026, 12)
  expect Stamp.new(now, 3).weight(now) == 3
  expect Stamp.new(month_of(2027, 1), 3).weight(now) == 3
  other = each(month_of(0, 1), month_of(2025, 12), month_of(2026, 11), month_of(2027, 2), 120_000)
  expect Stamp.new(other, 3).weight(now) == 0
}
