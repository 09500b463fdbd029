import ./samples { name }

test "case, outer spaces and the way an accent was typed don't matter" {
  expect name("Myrskyn jälkeen").is_same(name(each(" MYRSKYN JÄLKEEN ", "Myrskyn ja\u{308}lkeen")))
  expect not name("Myrskyn jälkeen").is_same(name("Myrskyn jalkeen"))
  expect "{name(" Yle Teema ")}" == "Yle Teema"
}

expect Name.read(each("", " \t")) is none
