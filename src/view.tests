// The keys that move, add and drop. AGENTS.md says where the screen's other tests are.
import ./keys { back_tab, backspace, delete, down, enter, home, left, right, tab }
import ./samples { orchard }
import ./screens { Screen, picks_after, text_after, texts_in, with_starter }

test "the lookup in README.md ends on the screen that it shows" {
  shown = """
    ╭ Picked (2) ──────────────────────────────────────────────────────────────────╮
    │木 tree            口 mouth (bottom)                                          │
    ╰──────────────────────────────────────────────────────────────────────────────╯
    ╭ Parts (8) ───────────────────────────────────────────────────────────────────╮
    │十 ten             大 big              古 ancient         可 can              │
    │丁 cube            士 scholar          吉 lucky           奇 strange          │
    │                                                                              │
    │                                                                              │
    │                                                                              │
    │                                                                              │
    ╰──────────────────────────────────────────────────────────────────────────────╯
    ╭ Candidates (4) ──────────────╮╭ Details ─────────────────────────────────────╮
    │杏 xìng   apricot             ││ 桔 jú                                        │
    │枯 kū     withered            ││ tangerine                                    │
    │桔 jú     tangerine           ││ ───────────────────────────────────────────  │
    │椅 yǐ     chair               ││ 桔 jú tangerine                              │
    │                              ││ ├─ 木 mù tree (left)                         │
    │                              ││ └─ 吉 jí lucky (right)                       │
    │                              ││    ├─ 士 shì scholar (right, top)            │
    │                              ││    └─ 口 kǒu mouth (right, bottom)           │
    │                              ││                                              │
    │                              ││                                              │
    ╰──────────────────────────────╯╰──────────────────────────────────────────────╯
     Arrows/Tab move  w place  Bksp drop last  / find  c clear  q quit
    """
  var screen = with_starter()
  frame = screen.press("/tree{enter}/mouth{enter}www{tab}{down}{down}")
  expect frame.text().lines().map(line => line.trim_end()) == shown.lines()
}

test "the palette names its parts, and arrows move among them" {
  var screen = Screen(orchard)
  expect screen.highlighted("") == "木 tree"
  expect screen.highlighted(right) == "口 mouth"
  expect screen.highlighted("{tab}{down}") == "口 kǒu    mouth"
}

test "picking a tree and a mouth narrows the candidates and the palette" {
  text = text_after("{enter}{right} ")
  expect text.contains("Candidates (2)") and text.contains("杏 xìng   apricot")
  expect text.contains("Parts (2)") and not text.contains("林")
}

test "the cursor stays on a part that can be picked again" {
  expect picks_after("{right}{enter}{enter}{enter}") == "口口口"
  expect text_after("{right}{enter}{enter}{enter}{enter}").contains("No part can be added.")
}

test "Backspace drops the last pick, Enter puts it back, and c drops them all" {
  expect picks_after("{enter}{right}{enter}{backspace}") == "木"
  expect picks_after("{enter}{right}{enter}{backspace}{enter}") == "木口"
  expect picks_after("{enter}{right}{enter}c{backspace}") == ""
}

test "an earlier pick can be dropped, and the keys go back to the palette after the last" {
  expect picks_after("{enter}{right}{enter}{back_tab}{left}{enter}") == "口"
  expect picks_after("{enter}{each(back_tab, "{tab}{tab}{tab}")}{enter}{right}{enter}") == "口"
}

test "Delete drops a pick only in Picked, and Enter in Parts puts it back last" {
  var screen = with_starter(picks: "木口十")
  _ = screen.press(delete)
  expect screen.picks() == "木口十" and screen.candidates() == "枯"
  _ = screen.press("{back_tab}{home}{delete}")
  expect screen.picks() == "口十" and screen.candidates() == "古叶舌枯胡苦甜糊湖"
  _ = screen.press("{tab}{enter}")
  expect screen.picks() == "口十木"
}

test "picks may share strokes" {
  var screen = with_starter(picks: "氵水")
  expect screen.candidates() == "氵酒汁洋淡河湖"
  _ = screen.press("c")
  _ = screen.pick("林木木")
  expect screen.candidates() == "林森"
  expect texts_in(screen.pick("木"), "Parts")[0] == "No part can be added."
  expect screen.candidates() == "森"
}

test "a resize keeps the picks, the cursor and the focus" {
  var screen = Screen(orchard)
  _ = screen.press("{enter}{right}")
  screen.session.resize((30, 12))
  expect screen.highlighted("") == "口 mouth"
  _ = screen.press(enter)
  expect screen.picks() == "木口"
}

test "picks that don't fit in one row all stay in sight" {
  lines = text_after(enter.repeat(6), samples.tower(3, 2)).lines().map(line => "{line}")
  expect lines[1].count("level 0") == 4 and lines[2].count("level 0") == 2
  expect lines[4].contains("Parts")
}

test "an empty file leaves the keys harmless" {
  expect text_after("{enter}{down}{tab}{enter}{backspace}c", "").contains("Candidates (0)")
}
