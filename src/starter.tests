import ./linking
import ./screens { Screen, texts_in }

test "the starter set has no broken, unknown or circular entries" {
  expect linking.load(file, "").problems.is_empty()
}

test "every starter character has a reading, and no two parts have the same name" {
  characters = linking.load("", file).dictionary.characters
  expect characters.size > 150 and characters.all(character => not character.reading.is_empty())

  parts = Set.of(characters.flat_map(character => character.parts))
  expect Set.of(parts.map(part => characters[part].name())).size == parts.size
}

fn listed_by(parts: Str) -> Text {
  var screen = Screen("", starter: file)
  _ = screen.pick(parts)
  screen.candidates()
}

test "饭 is found by 饣 and the 又 inside its 反" {
  var screen = Screen("", starter: file)
  expect screen.pick("饣").text().contains("又 again")

  frame = screen.pick("又")
  expect screen.candidates() == "饭"
  expect texts_in(frame, "Details")[3..9] == [
    " 饭 fàn cooked rice",
    " ├─ 饣 shí food, left",
    " │  └─ 食 shí food",
    " └─ 反 fǎn opposite",
    "    └─ 又 yòu again",
    "",
  ]
}

test "a part that's in plain sight inside another finds its character" {
  (parts, listed) = each(
    ("火小", "炒"),
    ("木日", "香"),
    ("羊田", "鲜"),
    ("虫卜", "虾"),
    ("十甘", "甜"),
    ("人可", "歌"),
    ("口口大", "哭器"),
    ("木口", "杏呆和枯架桔椅"),
  )
  expect listed_by(parts) == listed
}
