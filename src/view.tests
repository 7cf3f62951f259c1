// A Session runs the view with no terminal.
import extra/tui { Frame }
import ./linking
import ./samples { glyphs_of, orchard }

const right = "\x1b[C"
const up = "\x1b[A"
const end = "\x1b[F"
const down = "\x1b[B"
const back_tab = "\x1b[Z"
const backspace = "\x7f"

type Screen { state: App, session: ui.Session }

fn Screen.new(file: Str, size: (Int, Int) = (80, 24)) -> Screen {
  Screen { state: App.new(linking.load(file, "")), session: ui.Session.new(size) }
}

fn Screen.press(edit self, keys: Str) -> Frame {
  @session.send_keys(keys)
  @session.render((edit provider) => with ui.View = edit provider { show(edit @state) })
}

fn Screen.picks(self) -> Text { glyphs_of(@state.search.known.value, @state.search.picks) }

fn picks_after(keys: Str) -> Text {
  var screen = Screen(orchard)
  _ = screen.press(keys)
  screen.picks()
}

fn text_after(keys: Str, file: Str = orchard) -> Text {
  var screen = Screen(file)
  screen.press(keys).text()
}

test "the palette names its parts, and arrows move among them" {
  var screen = Screen(orchard)
  expect ui.highlighted_text(screen.press("")).trim() == "木 tree"
  expect ui.highlighted_text(screen.press(right)).trim() == "口 mouth"
  expect ui.highlighted_text(screen.press("\t{down}")).trim() == "口 kǒu    mouth"
}

test "picking a tree and a mouth narrows the candidates and the palette" {
  text = text_after("\r{right} ")
  expect text.contains("Candidates (2)") and text.contains("杏 xìng   apricot")
  expect text.contains("Parts (2)") and not text.contains("林")
}

test "the cursor stays on a part that can be picked again" {
  expect picks_after("{right}\r\r\r") == "口口口"
  expect text_after("{right}\r\r\r\r").contains("No part can be added.")
}

test "Backspace drops the last pick, Enter puts it back, and c drops them all" {
  expect picks_after("\r{right}\r{backspace}") == "木"
  expect picks_after("\r{right}\r{backspace}\r") == "木口"
  expect picks_after("\r{right}\rc{backspace}") == ""
}

test "an earlier pick can be dropped, and the keys go back to the palette after the last" {
  expect picks_after("\r{right}\r{back_tab}\x1b[D\r") == "口"
  expect picks_after("\r{back_tab}\r{right}\r") == "口"
}

// The rows inside the Details panel of an 80-column screen, without the blank ones.
fn details_in(frame: Frame) -> List<Text> {
  rows = frame.text().lines().filter_map(line => line.cut_text("││").1 else line.cut_text("┃│").1)
  rows
    .map(row => "{row.trim_suffix("│").trim_suffix("┃ ").trim_prefix(" ").trim_end()}")
    .filter(row => not row.is_empty() and not row.starts_with("─"))
}

test "the highlighted candidate shows its reading, its meaning and its tree" {
  var screen = Screen(orchard)
  expect details_in(screen.press("")) == ["木 mù", "tree; wood", "木 mù tree"]
  expect details_in(screen.press("\r{right}\r\t{down}")) == [
    "桔 jú",
    "tangerine",
    "桔 jú tangerine",
    "├─ 木 mù tree",
    "└─ 吉 jí lucky",
    "   ├─ 士 shì scholar",
    "   └─ 口 kǒu mouth",
  ]
  expect details_in(screen.press(backspace))[0] == "木 mù"
}

test "the tree marks what's circular or has no entry" {
  var screen = Screen("回 | huí | return | 回 口")
  expect details_in(screen.press(""))[2..] == ["回 huí return (circular)", "└─ 口 (no entry)"]
}

test "a tall tree scrolls, and the next one starts at its top" {
  var screen = Screen(samples.tower(40, 1))
  expect details_in(screen.press("\t{end}\t{end}")).last()?.ends_with("level 0") == true
  expect details_in(screen.press("{back_tab}{up}"))[1] == "level 39"
}

test "problems are announced and listed, and the rest of the file still works" {
  var screen = Screen("oops\n回 | huí | return | 回 口\n{orchard}")
  expect screen.press("").text().contains("Your file has 2 problems.")
  listed = screen.press("p").text()
  expect listed.contains("line 1: skipped") and listed.contains("line 2: 回 is circular")
  expect not screen.press("\x1b").text().contains("line 1")
  expect screen.press("{right}\r").text().contains("回 huí    return") and screen.picks() == "口"
}

test "the last of many problems can be reached, and a sound file has no notice" {
  expect text_after("p{end}", "oops\n".repeat(99)).contains("line 99:")
  expect not text_after("p").contains("roblem")
}

test "a part can be found by its name, a later meaning, its reading or its glyph" {
  typed = each("scholar", "SCH", "shi", "shì", "士", "\x1b[200~士\n\x1b[201~")
  expect picks_after("/{typed}\r") == "士"
  expect picks_after("/wood{right}\r") == "林"
  expect picks_after("/tree\r/mouth\r") == "木口"
}

test "an exact name comes before an earlier part that only contains it" {
  var screen = Screen("心 | xīn | heart |\n耳 | ěr | ear |\n恥 | chǐ | shame | 耳 心")
  expect ui.highlighted_text(screen.press("/ear")).trim() == "耳 ear"
}

test "a name doesn't bring back a part that would leave nothing" {
  expect text_after("\r\r/mouth\r").contains("No part by that name can be added.")
  expect picks_after("\r\r/mouth\r") == "木木"
}

test "keys aren't commands while a name is typed" {
  var screen = Screen(orchard)
  expect screen.press("\r/cq 木{backspace}").text().contains("matching: cq _")
  expect screen.picks() == "木" and not screen.session.has_quit()
}

test "Esc, Tab, or Backspace with nothing typed brings the whole palette back" {
  keys = each("\x1b", "\t", "\x7f\x7f")
  expect text_after("/m{keys}").contains("Parts (5) ─")
}

test "a name can be typed from any pane" { expect picks_after("\t/mouth\r") == "口" }

test "a resize keeps the picks, the cursor and the focus" {
  var screen = Screen(orchard)
  _ = screen.press("\r{right}")
  screen.session.resize((30, 12))
  expect ui.highlighted_text(screen.press("")).trim() == "口 mouth"
  _ = screen.press("\r")
  expect screen.picks() == "木口"
}

test "picks that don't fit in one row all stay in sight" {
  lines = text_after("\r".repeat(6), samples.tower(3, 2)).lines().map(line => "{line}")
  expect lines[1].count("level 0") == 4 and lines[2].count("level 0") == 2
  expect lines[4].contains("Parts")
}

test "an empty file leaves the keys harmless" {
  expect text_after("\r{down}\t\r{backspace}c", "").contains("Candidates (0)")
}

test "borders and columns line up, whatever the widths" {
  file =
    "木 | mù | tree |\nA | a | narrow |\n𠂇 | 手 | {"宽".repeat(50)} | 木 A\n有 | yǒu | have | 𠂇"
  var screen = Screen(file, (each(61, 80, 121), 24))
  frame = screen.press(each("", "\r", "\t{down}{down}"))
  lines = frame.text().lines().map(line => "{line}")
  for line in lines[..23] { expect unicode.display_width(line) == frame.columns }
  expect text_after("", file).contains("A  a      narrow")
    and text_after("", file).contains("𠂇 手     宽")
}

type Choices = List<u8> where it.size <= 30

test "no keys or clicks lead to an empty list, on a screen of any size" (
  choices: Choices,
  columns: u8,
  rows: u8,
) {
  var screen = Screen(orchard, (Int(columns), Int(rows) / 4))
  _ = screen.press("")
  for choice in choices {
    events = screen.session.active_events()
    screen.session.send_event(events[choice % events.size])
    _ = screen.press("")
    expect screen.state.candidate_cursor < screen.state.search.candidates.size
  }
}

test "the details are always those of the highlighted candidate" (choices: Choices) {
  var screen = Screen(orchard)
  _ = screen.press("")
  for choice in choices {
    events = screen.session.active_events()
    screen.session.send_event(events[choice % events.size])
    frame = screen.press("")
    candidate =
      screen.state.character(screen.state.search.candidates[screen.state.candidate_cursor])
    expect details_in(frame)[..2] == ["{candidate.glyph} {candidate.reading}", candidate.meaning]
  }
}
