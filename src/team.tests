test "names are separated by commas, & and the word and" {
  typed = each("Ana,Ben", " Ana & Ben ", "Ana and Ben", "Ana AND Ben", "Ana\u{a0}and\u{a0}Ben")
  expect names_in(typed) == ["Ana", "Ben"]
}

test "empty names are ignored" {
  expect names_in(each("Ana, and Ben", "and Ana,,Ben &", "Ana&and&Ben and and")) == ["Ana", "Ben"]
  expect names_in(each("", " ", ",", "&", "and", " , and & ")) == []
}

test "one name is left as it was typed, even with those letters in it" {
  name = each("Sandra", "Andy", "Roland", "Mary  Ann", "Armand Anders", "Rock-and-roll", "Éand")
  expect names_in(" {name} ") == [name]
}

test "a repeated name counts once, and keeps its first spelling" {
  team = Team.new([["Ana", "Ben", "ANA"], ["ben", "Cleo"]])
  expect team.people == ["Ana", "Ben", "Cleo"]
  expect team.taken_by(["cleo", "ana", "Cleo"]) == [0, 2]
  expect team.spell(["cleo", "ana", "Cleo"]) == "Cleo, Ana"
}

test "everyone is the whole team, in any case and in any company" {
  team = Team.new([["Ana"], ["everyone"], ["Everyone else"]])
  expect team.taken_by([each("Everyone", "EVERYONE")]) == [0, 1, 2]
  expect team.taken_by(["Ana", "everyone"]) == [0, 1, 2]
  expect team.taken_by(["Everyone else"]) == [2]
}
