// The Cut page: its offers and their keys, and the features that it names to put back.
import system { FakeDisk }
import ../listing { Listing }
import ../sample_plans { drops, plan_for }
import ../samples { feature, task, two_weeks }
import ./session {
  app_for, clear, down, named_to_put_back, press, put_back, reopened, shop_screen, written_under,
}

with Fs, Disk, FileInfo, FileControl = FakeDisk.new()

const others = "Others may fit too"

test "the best cut is offered, with what each choice saves" {
  screen = shop_screen("")
  expect screen.contains("Finishes Wed 3 Feb 2027, 8 working days late Start")
  expect screen.contains("Deadline Fri 22 Jan 2027")
  expect screen.contains("Cut Chat? Its value is 2")
  expect screen.contains(
    "d Drop it saves 9 working days │\n│ Finishes Thu 21 Jan 2027, 1 working day to spare"
  )
  expect screen.contains(
    "s Take Email link, value 1 saves 8 working days │\n│ Finishes Fri 22 Jan 2027, just in time"
  )
  expect screen.contains("Drops Sockets") and screen.contains("Adds Mailto")
  expect screen.contains("Map value 3, saves 6")
}

test "each choice gives the finish that was shown for it" {
  expect shop_screen("d").contains("Finishes Thu 21 Jan 2027, 1 working day to spare Start")
  expect shop_screen("s").contains("Finishes Fri 22 Jan 2027, just in time Start")
  expect shop_screen("k").contains("\nFinishes Wed 3 Feb 2027, 8 working days late Start")
}

test "a saving of zero is shown" {
  screen = shop_screen("kk")
  expect screen.contains("Cut Themes?") and screen.contains("Drop it saves 0 working days")
  expect screen.contains("The work that's left takes just as long.")
}

test "a task that has to stay is shown with what needs it" {
  tasks = [task("a", "Ana", 9), task("b", "Ana", 1), task("c", "Ana", 1, ["b"])]
  var state = app_for(two_weeks([feature("A", 1, ["a", "b"]), feature("C", 9, ["a", "c"])], tasks))
  expect press(edit state, "").contains("Leaves a (for A)")
  expect press(edit state, "k").contains("Leaves a (for C), b (for c)")
}

test "every choice stays on the screen, however many tasks it touches" {
  tasks = List.filled_by(90, at => task("A long task name {at}", "Ana", 1))
  names = tasks.map(each => each.name)
  simpler = listing.Version { name: "Less", value: 1, tasks: names[30..] }
  more = listing.Feature { ..feature("More", 1, names[..60]), simpler }
  var state = app_for(two_weeks([more, feature("Core", 99, names[30..60])], tasks))
  screen = press(edit state, "")
  expect screen.contains("Take Less, value 1 saves 0 working days") and screen.contains("k Keep it")
  expect screen.contains("q quit")
}

test "keys that aren't offered do nothing" {
  expect shop_screen("ks") == shop_screen("k") and shop_screen("ddk") == shop_screen("d")
  expect shop_screen("ur") == shop_screen("")
}

test "u takes back one decision at a time" {
  expect shop_screen("kdu") == shop_screen("k") and shop_screen("kduu") == shop_screen("")
}

test "u takes back a simpler version, and a reconsidering" {
  expect shop_screen("su") == shop_screen("") and shop_screen("kkkkru") == shop_screen("kkkk")
}

test "when all is kept and it's still late, r goes round again" {
  expect shop_screen("kkkk").contains("Still late")
  expect shop_screen("kkkkr").contains("Cut Chat?")
}

test "the Cut page names what could be put back, and says how, until there's nothing left to" {
  var state = app_for(samples.one_cut_too_many())
  expect not press(edit state, "dd").contains("put back")
  both = press(edit state, "d")
  expect named_to_put_back(both) == ["Ratings, value 3", "Dark mode, value 1"]
  expect both.contains("To put back a feature that's named below, press 4, select it and press b.")
  one = press(edit state, put_back(state, "Ratings"))
  expect named_to_put_back(one) == ["Dark mode, value 1"] and one.contains("press b")
  neither = press(edit state, put_back(state, "Dark mode"))
  expect named_to_put_back(neither).is_empty() and not neither.contains("press b")
}

test "each feature that's named fits on its own, and one that isn't can still be put back" {
  var state = app_for(samples.one_cut_too_many(deadline: 18))
  cut = press(edit state, "dds")
  expect cut.contains("2 working days to spare")
  expect named_to_put_back(cut) == ["Ratings, value 3", "Dark mode, value 1"]
  full = press(edit state, put_back(state, "Ratings"))
  expect full.contains("just in time Start") and named_to_put_back(full).is_empty()
  late = press(edit state, put_back(state, "Dark mode"))
  expect late.contains("Finishes Tue 19 Jan 2027, 1 working day late Start")
}

test "a later deadline makes room for a simpler feature, which goes by its full name and value" {
  var state = app_for(samples.one_cut_too_many())
  expect named_to_put_back(press(edit state, "ddst\t{clear}2027-01-26\r"))
    == ["Messaging, value 15", "Ratings, value 3", "Dark mode, value 1"]
}

test "on any height of screen, the features that there's no room to name are counted" {
  name = each("Extra", "Export each of the reports that the seller has, as format")
  features = List.filled_by(12, at => feature("{name} {at}", 20 - at, []))
  listed = two_weeks(features, [task("a", "Ana", 1)])
  var state = app_for(listed, drops(features.map(each => each.name)))
  rows = each(10..=40)
  screen = press(edit state, "", rows: rows)

  // The page needs 11 rows. With fewer, the advice gives way to the list.
  expect screen.contains("q quit") and screen.contains("press b") == (rows >= 11)
  shown = named_to_put_back(screen).join(" ").count(", value")
  var expected = features[..shown].map(each => "{each.name}, value {each.value}")
  if shown < 12 { expected.push("and {12 - shown} more") }
  expect named_to_put_back(screen).join(" ") == expected.join(" ")
  if name == "Extra" {
    expect shown == if rows >= 22 { 12 } else { max(rows - 11, 0) }
  }
}

test "with eleven cuts on a hard project, the list to put back isn't shown as whole without F9" {
  set_time_limit(120s)
  var state = app_for(samples.long_relay(), drops(List.filled_by(11, at => "F{at}")))
  screen = press(edit state, "")
  expect screen.contains("F9, value 1") or screen.contains(others)
  expect press(edit state, put_back(state, "F9")).contains("Finishes Mon 10 May 2027, just in time")
}

// Features with no tasks make up the number of cuts. One search may not settle whether f0 fits.
test "however many cuts a hard project has, a feature that fits is named, or the page says it may" {
  set_time_limit(120s)
  var listed = samples.relay(each(5, 6))
  best = plan_for(listed, [:choose("f9", :drop)])
  listed.deadline = best.finish_date(each(0, 1)) else panic("there's work to do")
  extras = List.filled_by(each(8, 9), at => feature("Extra {at}", 1, []))
  listed.features.extend(extras)
  var state = app_for(listed, drops(["f0", "f9"]) + drops(extras.map(each => each.name)))
  screen = press(edit state, "")
  current = state.queue.plan
  if current.fits() and not screen.contains(others) {
    for at in [0, 9] {
      expect named_to_put_back(screen).has("f{at}, value 1") == current.with_put_back(at).fits()
    }
  }

  if current.cuts().size <= 10 or not current.fits() { expect not screen.contains(others) }
}

test "the page says that others may fit even if it names none, and on any height of screen" {
  set_time_limit(120s)
  (deadline, count) = each(("2027-05-10", 9), ("2027-05-03", 0))
  listed = Listing { ..samples.long_relay(), deadline: samples.date(deadline) }
  var state = app_for(listed, drops(List.filled_by(11, at => "F{at}")))

  // With its line about a shorter schedule, the page has a row for the list from 11 rows on.
  for rows in 11..=24 {
    screen = press(edit state, "", rows: rows)
    shown = named_to_put_back(screen).count(row => row.contains(", value"))
    expect screen.contains(others) and screen.contains("press b") == (count > 0 and rows > 11)
    expect shown == count or screen.contains("and {count - shown} more")
  }
}

test "a Cut page that's sure of each cut doesn't say that others may fit" {
  var state = app_for(samples.one_cut_too_many())
  expect not press(edit state, each("dd", "ddd", "dds")).contains(others)
}

// The rows of the list of decisions, which is the panel on the right.
fn decided(screen: Str) -> List<Text> {
  (_, some(below)) = screen.cut_text("Decided, latest first") else return []
  rows = below.lines().filter_map(line => line.split_text("│").get(3).map(row => "{row.trim()}"))
  rows.filter(row => not row.is_empty())
}

test "just the cut that was put back is marked so, after reopening and under a new name too" {
  var state = app_for(samples.one_cut_too_many())
  screen = press(edit state, "dds" + put_back(state, "Messaging") + "krd")
  expect screen.contains("Finishes Wed 13 Jan 2027")
  expect decided(screen) == [
    "Dropped Messaging saves 9",
    "Reconsidered",
    "Kept Accounts",
    "Put back Messaging",
    "Simplified Messaging put back",
    "Dropped Ratings saves 2",
    "Dropped Dark mode saves 1",
  ]
  _ = press(edit state, "w")
  expect written_under("Cuts") == [
    "Dropped Dark mode saves 1 working day",
    "Dropped Ratings saves 2 working days",
    "Dropped Messaging saves 9 working days",
  ]

  state = reopened()
  expect press(edit state, "") == screen
  renamed = press(edit state, "4{down.repeat(3)}\r{clear}Talk\r1")
  expect decided(renamed) == decided(screen).map(row => row.replace("Messaging", "Talk"))
}
