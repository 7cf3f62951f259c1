// Which parts are twins, and where the palette puts them.
import ./keys { back_tab, backspace, enter, escape, home, right }
import ./linking
import ./samples { Glyph, Line, id_of }
import ./screens { Screen, tiles_in, with_starter }

// The pairs, as README.md gives them.
const given = "口囗 土士 日目 人八 力刀 马鸟 未末 己已 礻衤"

fn loaded_twin(file: Str, glyph: Str) -> Text? {
  known = linking.load(file, "").dictionary
  known.characters[try known.twin_ids[id_of(known, glyph)]].glyph
}

test "each pair works both ways, with an entry or without" {
  for pair in given.words() {
    [one, other] = pair.char_list().map(char => "{char}") else panic("{pair} isn't a pair")
    file = "{one} | | one |\n全 | | all | {given}"
    expect loaded_twin(file, one) == other and loaded_twin(file, other) == one
  }
}

test "no other character has a twin, and nor has a twin's look-alike" {
  for code in 0x2e80..0xa000 {
    glyph = "{Char.of(u32(code)) else panic("it's a character")}"
    expect (twin_of(glyph) is not none) == given.contains(glyph)
  }

  expect twin_of("口\u{fe00}") is none
}

test "a twin that the file never names isn't loaded" {
  expect loaded_twin("未 | wèi | not yet |", "未") is none
}

test "a pair stands where the earlier of the two stood, with that one first" {
  var screen = with_starter()
  frame = screen.press("")
  expect frame.text().contains("╭ Parts (88) ")
  expect tiles_in(frame, "Parts")[..2] == ["口 mouth", "囗 enclosure"]

  shown = screen.shown_parts().char_list().map(char => "{char}")
  expect shown[..16].join("") == "口囗木日目氵火女田十艹亻人八门大"
  expect [32, 35, 48].map(nth => shown[nth - 1] + shown[nth]) == ["马鸟", "力刀", "土士"]
}

const sisters = """
  末 | mò | end |
  女 | nǚ | woman |
  扌 | shǒu | hand |
  未 | wèi | not yet |
  妹 | mèi | younger sister | ⿰女未
  抹 | mǒ | wipe | ⿰扌末
  """

test "twins stand together with my own file alone" {
  expect Screen(sisters).shown_parts() == "末未女扌"
}

test "Enter on a twin adds that part and no other" {
  var screen = with_starter()
  _ = screen.press("{right}{enter}")
  expect screen.picks() == "囗" and screen.candidates() == "囗困回"
  _ = screen.press("c{enter}")
  expect screen.picks() == "口" and not screen.candidates().contains("困")
}

test "a twin that would leave no candidate isn't shown" {
  var screen = with_starter(picks: "女")
  expect screen.shown_parts().contains("马") and not screen.shown_parts().contains("鸟")
}

test "a twin that's a part of no other character isn't shown" {
  expect Screen("己 | | self |\n已 | | already |\n记 | | note | 己").shown_parts() == "己"
}

test "the cursor follows its part to where the twins have put it" {
  (glyph, tile) = each(("囗", "囗 enclosure"), ("木", "木 tree"), ("鸟", "鸟 bird"))
  var screen = with_starter()
  _ = screen.press("/{glyph}")
  expect screen.highlighted(escape) == tile
  _ = screen.pick(glyph)
  expect screen.highlighted(backspace) == tile
}

test "parts with no twin are offered, added and placed by themselves" {
  var screen = with_starter(picks: "弓弓")
  expect screen.shown_parts() == "米"
  _ = screen.press("{enter}{back_tab}{home}{right}")
  expect tiles_in(screen.press("w"), "Picked") == ["弓 bow", "弓 bow (left)", "米 rice"]
}

test "a name brings the twin along, and the title counts it" {
  var screen = with_starter(picks: "木")
  frame = screen.press("/mouth")
  expect frame.text().contains("╭ Parts (2) matching: mouth_")
  expect tiles_in(frame, "Parts") == ["口 mouth", "囗 enclosure"]
  _ = screen.press("{right}{enter}")
  expect screen.picks() == "木囗" and screen.candidates() == "困"
}

test "the part that was named comes first, and Enter adds it" {
  var screen = with_starter()
  _ = screen.press("/scholar")
  expect screen.shown_parts() == "士土"
  _ = screen.press(enter)
  expect screen.candidates() == "士吉桔"
  _ = screen.press("c/enclosure")
  expect screen.shown_parts() == "囗口"
  _ = screen.press(enter)
  expect screen.candidates() == "囗困回"
}

test "each match is followed by its twin" {
  (typed, shown) = each(("mu", "木目日相"), ("ren", "亻人八力刀"), ("tree", "木"), ("zzz", ""))
  var screen = with_starter()
  _ = screen.press("/{typed}")
  expect screen.shown_parts() == shown
}

test "a twin with no entry comes along" {
  var screen = with_starter(
    "礻 | shì | altar, left |\n社 | shè | society | ⿰礻土\n衬 | chèn | lining | ⿰衤寸"
  )
  expect tiles_in(screen.press("/altar"), "Parts") == ["礻 altar, left", "衤 (no entry)"]
  _ = screen.press("{right}{enter}")
  expect screen.candidates() == "衬"
}

test "twins that both match are shown once each" {
  (typed, shown) = each(("n", "末未女扌"), ("not", "未末"))
  var screen = Screen(sisters)
  _ = screen.press("/{typed}")
  expect screen.shown_parts() == shown
}

test "a name doesn't bring in a twin that would leave no candidate, or find a part by one" {
  (typed, shown) = each(("horse", "马"), ("bird", ""))
  var screen = with_starter(picks: "女")
  _ = screen.press("/{typed}")
  expect screen.shown_parts() == shown
}

// Both "tree" and "enclosure" match, and 囗 only stands ahead of 木 when 口 brings it along.
test "matches keep the order that they have without twins" {
  var screen = with_starter()
  expect screen.highlighted("/re") == "木 tree"
}

// Each part is followed by its twin, if that's offered and hasn't been shown yet.
fn model_with_twins(listed: Str, offered: Str) -> Text {
  var shown = ""
  for part in listed.chars {
    if not shown.contains("{part}") { shown.push_char(part) }
    pair = given.words().first_where(word => word.contains("{part}")) else continue
    twin = pair.replace("{part}", "")
    if offered.contains(twin) and not shown.contains(twin) { shown.add(twin) }
  }

  shown
}

// A file is written once with twins, and once with the samples' letters, which have none.
const with_pairs: List<Text> = ["口", "木", "日", "囗", "目", "己"]

fn as_twins(text: Str) -> Text {
  var written = copy text
  for at, glyph in Glyph.all { written = written.replace(glyph.name, with_pairs[at]) }
  written
}

// Each of these is inside the next, so a match may be exact or not. None has a glyph's letter.
type Name = ink | link | slink
data Named { parts: samples.Parts, signs: samples.Signs, name: Name? }

// A line may name any glyph as a part, and a glyph with no name has no line. Most random lines
// are cut as circular, which leaves a short palette unless one character has every glyph.
fn file_of(entries: [Named; 6], offers_all: Bool) -> Text {
  var file = if offers_all { "全 | | sum | a b c d e f\n" } else { "" }
  for at, entry in entries {
    name = entry.name else continue
    line = Line { glyph: Glyph.all[at], parts: entry.parts, signs: entry.signs }
    file.add("{line.glyph.name} | | {name.name} | {line.parts_field()}\n")
  }

  file
}

type Step = add(Name?) | drop_last | move_on
type Steps = List<Step> where it.size <= 8

test "twins change the palette as the model says, but not what a name adds or the picks list" (
  entries: [Named; 6],
  offers_all: Bool,
  steps: Steps,
) {
  file = file_of(entries, offers_all)
  var plain = Screen(file), screen = Screen(as_twins(file))
  for step in steps + [Step.drop_last] {
    offered = as_twins(plain.shown_parts())
    expect screen.shown_parts() == model_with_twins(offered, offered)
    for typed in ["", "ink", "link", "slink", "no"] {
      _ = plain.press("/{typed}")
      _ = screen.press("/{typed}")
      expect screen.shown_parts() == model_with_twins(as_twins(plain.shown_parts()), offered)
      _ = plain.press(escape)
      _ = screen.press(escape)
    }

    keys = match step {
      :add(name) => "/{name?.name else ""}{enter}{escape}"
      :drop_last => "{backspace}"
      :move_on => "w"
    }

    _ = plain.press(keys)
    _ = screen.press(keys)
    expect screen.picks() == as_twins(plain.picks())
    expect screen.candidates() == as_twins(plain.candidates())
  }
}
