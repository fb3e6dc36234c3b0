// Who does a task: one person, several, or everyone. "All" and "Everybody" are spellings of
// "Everyone".
import unicode

// In lower case, İ is an i followed by this accent.
const dot_above: Char = '\u{307}'

// The names between commas, "&", "/", "+", ";" and the word "and", without the empty ones.
pub fn names_in(typed: Str) -> List<Text> {
  var names = List<Text>(), name = "", word = ""
  for char in "{typed},".chars {
    is_separator = char is ',' | '&' | '/' | '+' | ';'
    if not is_separator and not char.is_space() {
      word.push_char(char)
      continue
    }

    is_and = word.equals_no_case_ascii("and")
    if not is_and { name.add(word) }
    word.clear()
    if is_separator or is_and {
      if not unicode.trim(name).is_empty() { names.push(unicode.trim(name)) }
      name.clear()
    } else {
      name.push_char(char)
    }
  }

  names
}

// Two names have the same key just when they're one person. "Ana" and "ana" have to be, or she
// could be given two tasks at once. Turkish pairs İ with i and I with ı, so those four are one
// letter.
fn person_key(name: Str) -> Text {
  folded = unicode.name_key(unicode.words(name).join(" "))
  if folded == "all" or folded == "everybody" { return "everyone" }

  var key = "", is_on_i = false
  for char in unicode.nfd(folded).chars {
    if unicode.category(char) is not :nonspacing_mark { is_on_i = char is 'i' | 'ı' }
    if is_on_i and char == dot_above { continue }
    key.push_char(if char == 'ı' { 'i' } else { char })
  }

  key
}

pub spec fn is_named(names: [Text], person: Str) -> Bool {
  any name in names { person_key(name) == person_key(person) }
}

// A task that has these names needs this person's time.
pub spec fn takes(names: [Text], person: Str) -> Bool {
  is_named(names, person) or is_named(names, "Everyone")
}

// Tasks that have these names can't share a day.
pub spec fn overlap(one: [Text], other: [Text]) -> Bool {
  is_named(one, "Everyone")
    or is_named(other, "Everyone")
    or any name in one { is_named(other, name) }
}

pub fn has_name(names: [Text], person: Str) -> Bool {
  claim result == is_named(names, person)

  key = person_key(person)
  names.any(name => person_key(name) == key)
}

pub fn is_everyone(names: [Text]) -> Bool { has_name(names, "Everyone") }

pub fn have_overlap(one: [Text], other: [Text]) -> Bool {
  claim result == overlap(one, other)

  is_everyone(one) or is_everyone(other) or one.any(name => has_name(other, name))
}

// Each person once, spelled as she was first named. "Everyone" is among them if a task names it, so
// that such a task has someone to take even if nobody else is named.
pub type Team { pub readonly people: List<Text> = [], keys: List<Text> = [] }
  claim @keys.size == @people.size and @keys.all_distinct(key => key)
  claim every at, person in @people { @keys[at] == person_key(person) }

// `named` has the names of each task's people.
pub fn Team.new(named: [List<Text>]) -> Team {
  claim every names in named {
    every name in names { is_named(result.people, name) }
  }

  var team = Team {}
  for names in named {
    for name in names {
      key = person_key(name)
      if not team.keys.has(key) {
        team.keys.push(key)
        team.people.push(name)
      }
    }
  }

  team
}

// The people in these lists of names, as first spelled and in that order, without "Everyone".
pub fn members(typed: [Text]) -> List<Text> {
  Team.new(typed.map(each => names_in(each))).people.filter(person => not is_everyone([person]))
}

// The positions of those whose time a task needs, if it has these names.
pub fn Team.taken_by(self, names: [Text]) -> List<Size> {
  claim every at in result { at < @people.size }
  claim every at, person in @people { result.has(at) == takes(names, person) }

  keys = names.map(name => person_key(name))
  takes_all = is_everyone(names)
  List.filled_by(@keys.size, at => Size(at)).filter(at => takes_all or keys.has(@keys[at]))
}

// These names as they're shown, with each person once.
pub fn Team.spell(self, names: [Text]) -> Text {
  proved require every name in names { is_named(@people, name) }

  var spelled = List<Text>()
  for name in names {
    at = @keys.find(person_key(name)) else panic("the team has all who are named")
    spelled.push_unique(@people[at])
  }

  spelled.join(", ")
}
