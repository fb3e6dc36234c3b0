import ./samples { away, date }

fn workdays_for(start: Date, listed: [listing.Absence]) -> Workdays {
  Workdays.new(start, listed.map(each => Absence {
    names: team.names_in(each.person),
    listed: each,
  }))
}

test "a day when everyone is away isn't a working day, even at the start or the end" {
  days = workdays_for(date("2027-01-11"), [away("everyone", 4, 12), away("Ana, EVERYONE", 18, 22)])
  expect days.date_of_day(0) == date("2027-01-13") and days.date_of_day(3) == date("2027-01-25")
  expect days.count_through(date("2027-01-12")) == 0 and days.count_through(date("2027-01-19")) == 3
}

test "a day when named people are away is still one" {
  days =
    workdays_for(date("2027-01-11"), [away("Ana and Ben", 11, 15), away("Everyone else", 11, 15)])
  expect days.date_of_day(0) == date("2027-01-11") and days.count_through(date("2027-01-15")) == 5
}

test "the arithmetic agrees with walking through the calendar" (seed: u64, start: Date) {
  last = start.plus_days(90) else return
  listed = samples.random_absences(seed, start)
  days = workdays_for(start, listed)
  var count = 0
  for today in start.through(last) {
    if samples.is_working_day(listed, today) {
      expect days.date_of_day(count) == today
      count += 1
    }

    expect days.count_through(today) == count
  }
}
