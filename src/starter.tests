import ./linking

test "the starter set has no broken, unknown or circular entries" {
  expect linking.load(file, "").problems.is_empty()
}

test "every starter character has a reading, and no two parts have the same name" {
  characters = linking.load("", file).dictionary.characters
  expect characters.size > 150 and characters.all(character => not character.reading.is_empty())

  parts = Set.of(characters.flat_map(character => character.parts))
  expect Set.of(parts.map(part => characters[part].name())).size == parts.size
}
