// The example that README.md walks through.
import system { FakeDisk }
import ../listing
import ../samples
import ./session {
  add_absence, app_for, campus_market, doubt, named_to_put_back, press, put_back, written_under,
}

with Fs, Disk, FileInfo, FileControl = FakeDisk.new()

test "the campus market is cut to fit as README.md shows" {
  var state = app_for(campus_market())
  expect press(edit state, "sddsw").contains("Finishes Tue 16 Feb 2027, 3 working days to spare")
  expect written_under("Cuts") == [
    "Simplified Live chat saves 11 working days",
    "Dropped Seller ratings saves 1 working day",
    "Dropped Recommendations saves 5 working days",
    "Simplified Card payments saves 6 working days",
  ]
}

test "the campus market's walk didn't need to drop Seller ratings" {
  var state = app_for(campus_market())
  expect named_to_put_back(press(edit state, "sdds")) == ["Seller ratings, value 3"]
  screen = press(edit state, put_back(state, "Seller ratings") + "w")
  expect screen.contains("Finishes Thu 18 Feb 2027, 1 working day to spare")
  expect named_to_put_back(screen).is_empty()
    and screen.contains("Simplified Card payments saves 10")
  expect Fs.files["plan.txt"].contains("Simplified  Card payments    saves 10 working days")
}

test "the campus market can be cut when its final report comes after the rest" {
  var listed = campus_market()
  edit report =
    listed.tasks.first_where(each => each.name == "Final report") else panic("it's listed")
  report.after = [
    "Listing pages",
    "Search page",
    "Chat window",
    "Refunds",
    "Photo gallery",
    "Rating API",
    "Profile page",
    "Recommender",
    "Dark theme",
  ]
  var state = app_for(listed)
  offer = press(edit state, "")
  expect offer.contains("Finishes Fri 19 Mar 2027, 20 working days late Start")
  expect offer.contains("Cut Live chat?") and offer.contains("Drop it saves 10 working days")
  expect press(edit state, "d").contains("Finishes Fri 5 Mar 2027, 10 working days late Start")
}

test "a week of exams for Ben makes the cut campus market late again" {
  var state = app_for(campus_market())
  _ = press(edit state, "sdds")
  expect state.queue.plan.history.map(step => step.saving) == [11, 1, 5, 6]
  offer = press(edit state, add_absence("Ben", "2027-02-01", "2027-02-05") + "1w")
  expect state.queue.plan.history.map(step => step.saving) == [7, 0, 10, 1]
  expect offer.contains("Finishes Tue 23 Feb 2027, 2 working days late Start")
  expect offer.contains("Not written") and not Fs.files.has("plan.txt")
  expect offer.contains("Cut Search?") and not offer.contains(doubt)
  expect offer.contains("value 5 saves 7 working days │\n│ Finishes Fri 12 Feb 2027")
  for key in "suuuuu".chars { expect not press(edit state, "{key}").contains(doubt) }
}

test "with a dozen absences, the campus market's finish is never in doubt" (seed: u8) {
  Fs.files.clear()
  var listed = campus_market(), draw = u64(seed) * 100
  while listed.away.size < 12 {
    drawn = samples.random_absences(
      draw,
      listed.start.plus_days(listed.away.size * 4) else panic("it's 2027"),
    )
    listed.away.append(drawn.map(each => listing.Absence {
      ..each,
      person: each.person.replace("Cy", "Cleo"),
    }))

    draw += 1
  }

  listed.away.truncate(12)
  var state = app_for(listed)
  for key in "1sdds".chars { expect not press(edit state, "{key}").contains(doubt) }
}
