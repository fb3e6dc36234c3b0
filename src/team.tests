// People's names: where one ends, and which spellings are one person, from the text to the screen.
import system { FakeDisk }
import ./listing { Listing }
import ./project { Project }
import ./sample_plans { plan_for }
import ./samples { task, two_weeks }
import ./screens/session { add_absence, app_for, clear, down, press, shop_screen }

with Fs, Disk, FileInfo, FileControl = FakeDisk.new()

test "names are separated by commas, &, /, +, ; and the word and" {
  typed = each(
    "Ana,Ben",
    " Ana & Ben ",
    "Ana/Ben",
    "Ana + Ben",
    "Ana; Ben",
    "Ana and Ben",
    "Ana AND Ben",
    "Ana\u{a0}and\u{a0}Ben",
  )
  expect names_in(typed) == ["Ana", "Ben"]
}

test "empty names are ignored" {
  expect names_in(each("Ana, and Ben", "and Ana,,Ben &", "Ana&and&Ben and and")) == ["Ana", "Ben"]
  expect names_in(each("", " ", ",", "&", "and", " , and & ")) == []
}

test "one name is left as it was typed, even with those letters in it" {
  name = each("Sandra", "Andy", "Roland", "Mary  Ann", "Armand Anders", "Rock-and-roll", "Éand")
  expect names_in(" {name} ") == [name]
}

test "a repeated name counts once, and keeps its first spelling" {
  team = Team.new([["Ana", "Ben", "ANA"], ["ben", "Cleo"]])
  expect team.people == ["Ana", "Ben", "Cleo"]
  expect team.taken_by(["cleo", "ana", "Cleo"]) == [0, 2]
  expect team.spell(["cleo", "ana", "Cleo"]) == "Cleo, Ana"
}

test "everyone is the whole team, in any case and in any company" {
  team = Team.new([["Ana"], ["everyone"], ["Everyone else"]])
  expect team.taken_by([each("Everyone", "EVERYONE")]) == [0, 1, 2]
  expect team.taken_by(["Ana", "everyone"]) == [0, 1, 2]
  expect team.taken_by(["Everyone else"]) == [2]
}

test "a person is the same however her name is typed" {
  project = Project.new(two_weeks([], [task("a", "Zoë", 1), task("b", " ZOË ", 1)]))
  expect project.people == ["Zoë"]
}

// Each row has the ways to type one letter of a person's name, or the space between two words.
const letters: List<List<Text>> = [
  ["i", "I", "İ", "ı", "I\u{307}", "i\u{307}"],
  ["í", "Í", "I\u{301}", "ı\u{301}", "İ\u{301}"],
  ["ị", "Ị", "ı\u{323}", "İ\u{323}"],
  ["e", "E"],
  ["é", "É", "e\u{301}"],
  ["ė", "Ė", "E\u{307}"],
  ["s", "S"],
  ["ş", "Ş", "s\u{327}"],
  ["σ", "Σ", "ς"],
  ["mj", "MJ"],
  ["m j", "M  J", "m   J", "m\u{a0}j", "m \u{a0}j"],
]

fn spell(rows: [Size], ways: [u8]) -> Text {
  List.filled_by(rows.size, at => letters[rows[at]][ways[at] % letters[rows[at]].size]).join("")
}

fn days_for(take listed: Listing) -> Int { plan_for(listed).schedule.length }

test "two names share their days and their absences just when they have the same letters" (
  picks: [u8; 3],
  ways: [u8; 3],
  other_ways: [u8; 3],
  changed: u8,
) {
  rows = picks.map(pick => Size(pick % letters.size))
  for row in 0..letters.size {
    var other_rows = copy rows
    other_rows[changed % 3] = row
    (one, other) = (spell(rows, ways), spell(other_rows, other_ways))
    is_one_person = rows == other_rows
    expect days_for(samples.login_and_chat(one, other)) == if is_one_person { 10 } else { 5 }
    expect days_for(samples.login_and_chat(one, "Ben", [samples.away(other, 12, 12)]))
      == if is_one_person { 6 } else { 5 }
  }
}

test "a name is one person in upper and lower case, in every alphabet" {
  for code in 0..0x20000 {
    letter = Char.of(u32(code)) else continue
    name = "x{letter}"
    for other in [unicode.upper(name), unicode.lower(name)] {
      if other[1..] != name[1..] { expect days_for(samples.login_and_chat(name, other)) == 10 }
    }
  }
}

test "several people can be named in several ways" {
  (typed, shown) = each(
    ("ben,ANA", "Finishes Tue 19 Jan"),
    ("Ana & Ben", "Finishes Tue 19 Jan"),
    ("Ana, Ben, and Ana", "Finishes Tue 19 Jan"),
    ("Sandra", "Finishes Thu 14 Jan"),
    (",", "Who does a task can't be blank."),
  )
  var state = app_for(samples.teamwork(designers: "Cleo"))
  expect press(edit state, "3{down}{down}\r\t{clear}{typed}\r").contains(shown)
}

test "Ana is on a task whose names are joined by /, + or ;, and on one for All or Everybody" {
  who = each("Ana/Ben", "Ana + Ben", "Ana; Ben", "All", "everybody")
  var state = app_for(samples.login_and_chat("Ana", "Cleo"))
  expect press(edit state, "3{down}\r\t{clear}{who}\r").contains("Finishes Fri 22 Jan 2027")
}

test "any other text is one more person" {
  who = each("Anna/Ben", "Allan", "Everyone but Ben")
  var state = app_for(samples.login_and_chat("Ana", who))
  expect press(edit state, "").contains("Finishes Fri 15 Jan 2027, just in time")
}

test "a separator alone is refused as blank" {
  (keys, what) = each(("3aDemo\t/\t1\r", "Who does a task"), ("5a+;\t2027-01-12\r", "Who is away"))
  expect shop_screen(keys).contains("{what} can't be blank.")
}

test "a name is one person whichever i it has, and however many spaces" {
  (one, other) =
    each(("İpek", "ipek"), ("Işık", "ışık"), ("Işık", "IŞIK"), ("Mary Jane", "Mary  Jane"))
  var state = app_for(samples.login_and_chat(one, other))
  expect press(edit state, "w").contains("Finishes Fri 22 Jan 2027, 5 working days late")
  expect not Fs.files.has("plan.txt")
}

test "another accent tells two people apart" {
  var state = app_for(samples.login_and_chat("Éva", "Eva"))
  expect press(edit state, "").contains("Finishes Fri 15 Jan 2027, just in time")
}

test "an absence is İpek's even if it's typed for ipek" {
  var state = app_for(samples.login_and_chat("İpek", "Ben"))
  screen = press(edit state, add_absence("ipek", "2027-01-12"))
  expect screen.contains("Finishes Mon 18 Jan 2027, 1 working day late")
  expect not screen.contains("has no task")
}

test "a day when All are away isn't a working day" {
  var state = app_for(samples.login_and_chat("İpek", "Ben"))
  screen = press(edit state, add_absence("All", "2027-01-12"))
  expect screen.contains("Finishes Mon 18 Jan 2027, 1 working day late")
  expect not screen.contains("has no task") and state.queue.plan.project.days_available() == 4
}
