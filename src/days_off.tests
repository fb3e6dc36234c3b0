test "the arithmetic agrees with walking through the days" (listed: List<u8>) {
  days = listed.map(day => Size(day % 40))
  off = DaysOff.new(days)
  var worked = 0
  for day in 0..45 {
    expect off.worked_before(day) == worked
    if days.has(day) { continue }
    expect off.nth_worked(worked) == day
    worked += 1
  }
}
