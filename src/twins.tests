import ./linking
import ./samples { id_of }

// The pairs, as the ticket gives them.
const given = "口囗 土士 日目 人八 力刀 马鸟 未末 己已 礻衤"

fn loaded_twin(file: Str, glyph: Str) -> Text? {
  known = linking.load(file, "").dictionary
  known.characters[try known.twin_ids[id_of(known, glyph)]].glyph
}

test "each pair works both ways, with an entry or without" {
  for pair in given.words() {
    [one, other] = pair.char_list().map(char => "{char}") else panic("{pair} isn't a pair")
    file = "{one} | | one |\n全 | | all | {given}"
    expect loaded_twin(file, one) == other and loaded_twin(file, other) == one
  }
}

test "no other character has a twin, and nor has a twin's look-alike" {
  for code in 0x2e80..0xa000 {
    glyph = "{Char.of(u32(code)) else panic("it's a character")}"
    expect (twin_of(glyph) is not none) == given.contains(glyph)
  }

  expect twin_of("口\u{fe00}") is none
}

test "a twin that the file never names isn't loaded" {
  expect loaded_twin("未 | wèi | not yet |", "未") is none
}
