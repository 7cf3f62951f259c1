// Giving a pick a place, as it's done on the screen.
import extra/term_ui as ui
import extra/tui { Frame }
import ./keys { back_tab, backspace, down, enter, escape, home, left, tab }
import ./samples { missigned, orchard, published }
import ./screens { Screen, green_in, highlighted_in, texts_in, tiles_in, with_starter }

// Presses w, and returns the last tile in Picked and the candidates that are drawn.
fn Screen.moved_on(edit self) -> (Text, Text) {
  frame = @press("w")
  drawn = texts_in(frame, "Candidates").filter_map(row => row.words().first()).join("")
  expect @candidates().starts_with(drawn)
  (tiles_in(frame, "Picked").last() else "", @candidates())
}

// Presses w until the last pick has this place, and returns the candidates.
fn Screen.put(edit self, place: Place) -> Text {
  for _ in Place.all {
    (tile, listed) = @moved_on()
    if tile.ends_with("({place.name})") { return listed }
  }

  panic("{place.name} was passed over")
}

test "w passes over the places that would leave nothing, and comes round" {
  var screen = with_starter(picks: "木口")
  expect screen.moved_on() == ("口 mouth (right)", "和枯架桔椅")
  expect screen.moved_on() == ("口 mouth (top)", "呆架") and screen.shown_parts() == "加力"
  expect screen.moved_on() == ("口 mouth (bottom)", "杏枯桔椅")
  expect screen.moved_on() == ("口 mouth (inside)", "椅")
  expect screen.moved_on() == ("口 mouth", "杏呆和枯架桔椅")
}

test "the first sign decides, and reaches through a line with one part" {
  var screen = with_starter(picks: "又")
  expect screen.moved_on() == ("又 again (left)", "对鸡双")
  expect screen.moved_on() == ("又 again (right)", "双树饭")

  screen = with_starter(picks: "水")
  expect screen.moved_on() == ("水 water (left)", "酒汁洋淡河湖")
  expect screen.moved_on().0 == "水 water"
}

test "a part that stands beside unlisted strokes is found in its place" {
  (part, presses, tile, listed) = each(
    ("小", 2, "小 small (top)", "少尖炒"),
    ("人", 4, "人 person (bottom)", "欠众歌"),
    ("又", 3, "又 again (inside)", "反饭"),
  )
  var screen = with_starter(picks: part)
  _ = screen.press("w".repeat(presses - 1))
  expect screen.moved_on() == ("{tile}", "{listed}")
  expect with_starter(picks: "又").candidates() == "又反对鸡双树饭"
}

test "a place that's given twice has to be filled twice" {
  var screen = with_starter(picks: "口")
  _ = screen.put(:top)
  _ = screen.pick("口")
  expect screen.candidates() == "品哭器哥歌" and screen.put(:top) == "哭器"

  _ = screen.pick("口")
  expect screen.candidates() == "器"
  for label in [" (left)", " (right)", " (bottom)", ""] {
    expect screen.moved_on() == ("口 mouth{label}", "器")
  }
}

test "a middle piece has no place, and in Picked w acts on the highlighted pick" {
  var screen = with_starter(picks: "弓米")
  expect screen.candidates() == "粥" and screen.moved_on() == ("米 rice", "粥")
  frame = screen.press("{back_tab}{left}w")
  expect tiles_in(frame, "Picked") == ["弓 bow (left)", "米 rice"]
  expect ui.highlighted_text(frame).trim() == "弓 bow (left)"

  _ = screen.press("cw")
  expect screen.picks() == ""
  _ = screen.press("/wo")
  expect screen.shown_parts().contains("女")
}

test "published breakdowns load, and their signs are never offered" {
  var screen = with_starter(published, picks: "夕")
  expect screen.put(:top) == "名多" and screen.put(:bottom) == "多梦"

  screen = with_starter(published, picks: "口")
  expect screen.put(:inside).starts_with("右")
  expect not with_starter(published).shown_parts().chars.any(char => char is '⿱' | '⿸' | '？')
}

test "a character whose places are unknown fits either, after those that are known to" {
  var screen = with_starter("杳 | yǎo | dim | 木 日", picks: "木日")
  expect screen.candidates() == "杳香"
  expect screen.put(:left) == "杳" and screen.put(:bottom) == "香杳"
}

test "signs that don't fit leave places unknown, and a cut leaves them as they were" {
  var screen = Screen(missigned)
  _ = screen.pick("木")
  expect screen.put(:top) == "杏" and screen.put(:bottom) == "呆杏"

  _ = screen.press("c")
  _ = screen.pick("口口")
  expect screen.candidates() == "杏"
}

test "outside Picked w acts on the last pick, wherever Picked's cursor was left" {
  var screen = with_starter(picks: "木口")
  frame = screen.press("{back_tab}{left}{tab}{each("", tab, "{tab}{tab}")}w")
  expect tiles_in(frame, "Picked") == ["木 tree", "口 mouth (right)"]
}

test "w is a change of picks like any other" {
  var screen = with_starter(picks: "口")
  frame = screen.press("{home}{down}{tab}{down}{down}w")
  expect highlighted_in(frame, "Candidates") == [texts_in(frame, "Candidates")[0]]
  expect screen.highlighted(back_tab) == "口 mouth"

  // A dropped pick comes back with no place, and the others keep theirs.
  expect tiles_in(screen.press("{enter}w{backspace}{enter}"), "Picked")
    == ["口 mouth (left)", "口 mouth"]
}

test "w does nothing with no picks, in a name, or behind the list of problems" {
  var screen = Screen("oops\n{orchard}")
  before = screen.press("{down}{tab}{down}")
  expect screen.press("w").runs() == before.runs()

  _ = screen.pick("木")
  expect screen.press("/w").text().contains("matching: w_")
  _ = screen.press(escape)
  _ = screen.press("pw")
  expect tiles_in(screen.press(escape), "Picked") == ["木 tree"]
}

test "Picked scrolls to the pick that was moved on" {
  var screen = Screen("全 | | all | {"⿰木".repeat(19)}木")
  _ = screen.press(enter.repeat(20))
  expect screen.press("{back_tab}{home}{tab}w").text().contains("(left)")
}

test "a tile's name is cut before its place is" (length: u8, is_wide: Bool, extra_columns: u8) {
  name = "n{(if is_wide { "宽" } else { "n" }).repeat(length % 30)}"
  var screen = Screen("囗 | | {name} |\n回 | | return | ⿴囗？", (20 + extra_columns % 110, 24))
  frame = screen.press("{enter}w")
  tile = texts_in(frame, "Picked")[0]
  expect green_in(frame, "Picked") == [tile]

  shown = tile.strip_prefix("囗 ")?.strip_suffix(" (outside)") else panic("it's {tile}")
  expect shown == name or (shown.strip_suffix("…") is some(start) and name.starts_with(start))
}

test "a tile that just fits is whole, and one that doesn't is cut by no more than it needs" {
  var screen = with_starter(picks: "囗")
  expect screen.moved_on().0 == "囗 encl… (outside)"
  screen = Screen("口 | | mouth |\n回 | | return | ⿴口？")
  expect tiles_in(screen.press("{enter}w"), "Picked") == ["口 mouth (outside)"]
}

fn hints_in(frame: Frame) -> Text { frame.text().lines()[frame.rows - 1].trim() }

test "with a pick the hints offer w, and all fit in 80 columns" {
  var screen = with_starter()
  expect not hints_in(screen.press("")).contains("w place")

  (keys, action) = each(("", "Enter add  "), (back_tab, "Enter drop  "), (tab, ""))
  _ = screen.pick("木")
  expect hints_in(screen.press(keys))
    == "Arrows/Tab move  {action}w place  Bksp drop last  / find  c clear  q quit"
  expect not hints_in(screen.press("/")).contains("w place")
}
