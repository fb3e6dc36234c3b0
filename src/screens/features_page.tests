// The Features page, a feature's dialog and the key b, which puts one back.
import io
import system { FakeDisk }
import ../samples { two_weeks }
import ./session { app_for, clear, down, press, put_back, reopened, shop_screen }

with Fs, Disk, FileInfo, FileControl = FakeDisk.new()

test "a feature's dialog names the tasks that are ticked" {
  screen = shop_screen("4{down}\r")
  expect screen.contains("Needs Sockets") and screen.contains("It needs Mailto")
}

test "a new value changes which feature is offered" {
  expect shop_screen("4{down}\r\t{clear}20\r1").contains("Cut Map?")
  expect shop_screen("4\r\t{clear}0\r").contains("Write the value as a whole number")
}

test "a feature is removed after asking" {
  expect shop_screen("4x").contains("This isn't a cut.")
  expect shop_screen("4x\r3").contains("Basket Ben 5 Login (whole project)")
}

test "b puts a dropped feature back, and the written plan has it to build and not among the cuts" {
  var state = app_for(samples.one_cut_too_many())
  expect press(edit state, "ddd").contains("Finishes Wed 13 Jan 2027, 6 working days to spare")
  features = press(edit state, "4{down}{down}b")
  expect features.contains("Ratings 3 Stars full") and features.contains("Ratings is back in full.")
  expect features.contains("x remove b put back")
  cut = press(edit state, "1w")
  expect cut.contains("Finishes Fri 15 Jan 2027, 4 working days to spare")
  expect cut.contains("Put back Ratings") and cut.contains("Dropped Ratings put back")
  expect Fs.files["plan.txt"].contains("""
    Cuts
    ----
    Dropped  Dark mode  saves 1 working day
    Dropped  Messaging  saves 9 working days

    Tasks dropped
    -------------
    Ana  Theme  1 working day
    Ana  Chat   9 working days

    Only for simpler versions
    -------------------------
    Ana  Email  1 working day

    Features to build
    -----------------
    Accounts  value 20
    Ratings   value 3

    Schedule
    --------
    Ana  Login  Mon 11 Jan 2027  to Wed 13 Jan 2027
    Ana  Stars  Thu 14 Jan 2027  to Fri 15 Jan 2027
    """)
}

test "u takes back one put-back at a time, after the project is opened again" {
  var state = app_for(samples.one_cut_too_many())
  both = press(edit state, "ddd" + put_back(state, "Ratings") + put_back(state, "Dark mode"))
  expect both.contains("Finishes Mon 18 Jan 2027")
  state = reopened()
  expect press(edit state, "") == both
  expect press(edit state, "u").contains("Finishes Fri 15 Jan 2027")
  expect state.queue.plan.extents == [:full, :dropped, :full, :dropped]
  expect press(edit state, "u").contains("Finishes Wed 13 Jan 2027")
  expect state.queue.plan.extents == [:full, :dropped, :dropped, :dropped]
  offer = press(edit state, "u")
  expect offer.contains("Cut Messaging?") and offer.contains("3 working days late Start")
}

test "a simpler feature is put back even if that makes the plan late, and then counts as kept" {
  var state = app_for(samples.one_cut_too_many())
  late = press(edit state, "dds" + put_back(state, "Messaging") + "w")
  expect late.contains("Finishes Tue 26 Jan 2027, 3 working days late Start")
  expect late.contains("Not written") and not Fs.files.has("plan.txt")
  expect late.contains("Cut Accounts?") and state.queue.offers.size == 1
  schedule = press(edit state, "2")
  expect schedule.contains("Chat") and not schedule.contains("Email")
  again = press(edit state, "1kr")
  expect again.contains("Cut Messaging?") and again.contains("d Drop it")
  expect again.contains("s Take Mail link")
}

test "one b takes back both of a feature's cuts, and one u makes them again" {
  var state = app_for(samples.one_cut_too_many(deadline: 13))
  dropped = press(edit state, "ddskrd")
  expect dropped.contains("Simplified Messaging") and dropped.contains("Dropped Messaging")
  expect press(edit state, put_back(state, "Messaging")).contains("Finishes Tue 26 Jan 2027")
  expect state.queue.plan.extents[3] is :full
  expect press(edit state, "u") == dropped and dropped.contains("just in time Start")
}

test "b on a feature that's in full says so, and is no decision" {
  var state = app_for(samples.one_cut_too_many())
  at_first = press(edit state, "")
  _ = press(edit state, "d")
  saved = io.read_text("p.json")
  expect press(edit state, "4b").contains("Accounts is already in full.")
  expect io.read_text("p.json") == saved and press(edit state, "1u") == at_first
}

test "b does nothing on another page" {
  page = each("1", "2", "3", "5")
  expect shop_screen("d4{down}{page}b") == shop_screen("d{page}")
}

test "b does nothing if there are no features" {
  var state = app_for(two_weeks([], []))
  expect not press(edit state, "4b").contains("put back") and not Fs.files.has("p.json")
}
