// What Details shows of a candidate, and how it scrolls.
import ./keys { back_tab, backspace, down, end, enter, right, tab, up, wheel_up_over_candidates }
import ./samples { orchard }
import ./screens { Screen, details_in, green_in, highlighted_in, with_starter }

test "the highlighted candidate shows its reading, its meaning and its tree" {
  var screen = Screen(orchard)
  expect details_in(screen.press("")) == ["木 mù", "tree; wood", "木 mù tree"]
  expect details_in(screen.press("{enter}{right}{enter}{tab}{down}")) == [
    "桔 jú",
    "tangerine",
    "桔 jú tangerine",
    "├─ 木 mù tree",
    "└─ 吉 jí lucky",
    "   ├─ 士 shì scholar",
    "   └─ 口 kǒu mouth",
  ]
  expect details_in(screen.press(backspace))[0] == "木 mù"
}

test "the tree notes what's circular or has no entry" {
  var screen = Screen("回 | huí | return | 回 口")
  expect details_in(screen.press(""))[2..] == ["回 huí return (circular)", "└─ 口 (no entry)"]
}

test "the tree shows the picked parts in green, at any depth, and no others" {
  var screen = with_starter(picks: "木口")
  frame = screen.press("{tab}{end}{up}")
  expect details_in(frame)[2..].map(row => row.trim_start()) == [
    "桔 jú tangerine",
    "├─ 木 mù tree (left)",
    "└─ 吉 jí lucky (right)",
    "├─ 士 shì scholar (right, top)",
    "└─ 口 kǒu mouth (right, bottom)",
  ]
  expect green_in(frame, "Details")[..8] == ["", "", "", "", "木 tree", "", "", "口 mouth"]
}

// The tree of a character in this file or the starter set.
fn tree_of(glyph: Str, file: Str = "") -> List<Text> {
  var screen = with_starter(file, (80, 30))
  at = screen.candidates().char_list().find_where(char => "{char}" == glyph)
    else panic("it's listed")
  _ = screen.press("")
  details_in(screen.press("{tab}{down.repeat(at)}"))[2..]
}

test "each row gives its known places in the whole character" {
  expect tree_of("想") == [
    "想 xiǎng think",
    "├─ 相 xiāng mutual (top)",
    "│  ├─ 木 mù tree (left, top)",
    "│  └─ 目 mù eye (right, top)",
    "└─ 心 xīn heart (bottom)",
  ]
  expect tree_of("湖") == [
    "湖 hú lake",
    "├─ 氵 shuǐ water, left (left)",
    "│  └─ 水 shuǐ water (left)",
    "└─ 胡 hú reckless (right)",
    "   ├─ 古 gǔ ancient (right)",
    "   │  ├─ 十 shí ten (right, top)",
    "   │  └─ 口 kǒu mouth (right, bottom)",
    "   └─ 月 yuè moon (right)",
  ]
  expect tree_of("右", samples.published) == ["右 yòu right", "└─ 口 kǒu mouth (inside)"]
}

test "the rows under a plain list have only the places that were decided above it" {
  file = "杳 | yǎo | dim | 木 日\n淋 | lín | drench | 水 林\n霖 | lín | rain | ⿱雨淋"
  expect tree_of("杳", file) == ["杳 yǎo dim", "├─ 木 mù tree", "└─ 日 rì sun"]
  expect tree_of("霖", file).last() == "      └─ 木 mù tree (bottom)"
}

test "a tall tree scrolls, and the next one starts at its top" {
  var screen = Screen(samples.tower(40, 1))
  expect details_in(screen.press("{tab}{end}{tab}{end}")).last()?.ends_with("level 0") == true
  expect details_in(screen.press("{back_tab}{up}"))[1] == "level 39"
}

test "a new candidate starts at its top, also while Details has the focus" {
  var screen = Screen(samples.tower(40, 1))
  _ = screen.pick("{samples.nth_glyph(30)}")
  _ = screen.press("{tab}{end}{tab}")
  expect details_in(screen.press(each(down, end)))[1] != "level 40"

  frame = screen.press(each("w", wheel_up_over_candidates))
  meaning = details_in(frame)[1]
  expect meaning.starts_with("level 3")
    and highlighted_in(frame, "Candidates")[0].ends_with(meaning)
}
