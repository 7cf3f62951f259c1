import extra/term_ui as ui
import ./linking
import ./samples { id_of }
import ./screens { Screen, tiles_in }
import ./starter

const right = "\x1b[C"
const back_tab = "\x1b[Z"
const backspace = "\x7f"

// The pairs, as the ticket gives them.
const given = "口囗 土士 日目 人八 力刀 马鸟 未末 己已 礻衤"

fn loaded_twin(file: Str, glyph: Str) -> Text? {
  known = linking.load(file, "").dictionary
  known.characters[try known.twin_ids[id_of(known, glyph)]].glyph
}

test "each pair works both ways, with an entry or without" {
  for pair in given.words() {
    [one, other] = pair.char_list().map(char => "{char}") else panic("{pair} isn't a pair")
    file = "{one} | | one |\n全 | | all | {given}"
    expect loaded_twin(file, one) == other and loaded_twin(file, other) == one
  }
}

test "no other character has a twin, and nor has a twin's look-alike" {
  for code in 0x2e80..0xa000 {
    glyph = "{Char.of(u32(code)) else panic("it's a character")}"
    expect (twin_of(glyph) is not none) == given.contains(glyph)
  }

  expect twin_of("口\u{fe00}") is none
}

test "a twin that the file never names isn't loaded" {
  expect loaded_twin("未 | wèi | not yet |", "未") is none
}

fn with_starter(file: Str = "") -> Screen { Screen(file, starter: starter.file) }

fn Screen.highlighted(edit self, keys: Str) -> Text { ui.highlighted_text(@press(keys)).trim() }

test "a pair stands where the earlier of the two stood, with that one first" {
  var screen = with_starter()
  frame = screen.press("")
  expect frame.text().contains("╭ Parts (88) ")
  expect tiles_in(frame, "Parts")[..2] == ["口 mouth", "囗 enclosure"]

  shown = screen.shown_parts().char_list().map(char => "{char}")
  expect shown[..16].join("") == "口囗木日目氵火女田十艹亻人八门大"
  expect [32, 35, 48].map(nth => shown[nth - 1] + shown[nth]) == ["马鸟", "力刀", "土士"]
}

const sisters = """
  末 | mò | end |
  女 | nǚ | woman |
  扌 | shǒu | hand |
  未 | wèi | not yet |
  妹 | mèi | younger sister | ⿰女未
  抹 | mǒ | wipe | ⿰扌末
  """

test "twins stand together with my own file alone" {
  expect Screen(sisters).shown_parts() == "末未女扌"
}

test "Enter on a twin adds that part and no other" {
  var screen = with_starter()
  _ = screen.press("{right}\r")
  expect screen.picks() == "囗" and screen.candidates() == "囗困回"
  _ = screen.press("c\r")
  expect screen.picks() == "口" and not screen.candidates().contains("困")
}

test "a twin that would leave no candidate isn't shown" {
  var screen = with_starter()
  _ = screen.pick("女")
  expect screen.shown_parts().contains("马") and not screen.shown_parts().contains("鸟")
}

test "a twin that's a part of no other character isn't shown" {
  expect Screen("己 | | self |\n已 | | already |\n记 | | note | 己").shown_parts() == "己"
}

test "the cursor follows its part to where the twins have put it" {
  (glyph, tile) = each(("囗", "囗 enclosure"), ("木", "木 tree"), ("鸟", "鸟 bird"))
  var screen = with_starter()
  _ = screen.press("/{glyph}")
  expect screen.highlighted("\x1b") == tile
  _ = screen.pick(glyph)
  expect screen.highlighted(backspace) == tile
}

test "parts with no twin are as before" {
  var screen = with_starter()
  _ = screen.pick("弓弓")
  expect screen.shown_parts() == "米"
  _ = screen.press("\r{back_tab}\x1b[H{right}")
  expect tiles_in(screen.press("w"), "Picked") == ["弓 bow", "弓 bow (left)", "米 rice"]
}
