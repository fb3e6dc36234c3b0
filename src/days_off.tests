test "the arithmetic agrees with walking through the days" (listed: List<u8>) {
  days = listed.map(day => Size(day % 40))
  off = DaysOff.new(days)
  var worked = 0
  for day in 0..45 {
    expect off.worked_before(day) == worked
    expect off.has(day) == days.has(day)
    if days.has(day) { continue }
    expect off.nth_worked(worked) == day
    worked += 1
  }
}

test "work starts on the first day that it can, and pauses over the days off" {
  off = DaysOff.new([1, 2, 5])
  expect off.fit(0, 1) == (0, 1) and off.fit(0, 2) == (0, 4) and off.fit(1, 2) == (3, 5)
  expect off.fit(2, 3) == (3, 7) and off.fit(6, 2) == (6, 8)
}

test "work that's left until it's due pauses over them too" {
  off = DaysOff.new([1, 2, 5])
  expect off.start_before(3, 1) == 0 and off.start_before(6, 3) == 0 and off.start_before(7, 2) == 4
}
