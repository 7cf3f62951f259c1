const tree = "木 | mù | tree |"

fn messages(file: [u8]) -> List<Text> { parse(file).problems.map(problem => problem.message()) }

test "a line has a character, a reading, a meaning and parts" {
  parsed = parse("# A comment\n\n杏 | xìng | apricot; almond | 木 口\n")
  expect parsed.problems.is_empty()
  expect parsed.entries == [
    Entry {
      line: 3,
      glyph: "杏",
      reading: "xìng",
      meaning: "apricot; almond",
      parts: ["木", "口"],
    },
  ]
}

test "spacing, wide bars, CR LF and a byte-order mark make no difference" {
  line = each(
    "林|lín|small woods|木木",
    "\u{feff}林｜lín｜small\u{3000}woods｜木\u{3000}木\r\n",
    " 林\t| lín | small \t woods | 木 木 \n\u{3000}",
  )
  expect parse(line).problems.is_empty()
  expect parse(line).entries
    == [Entry { line: 1, glyph: "林", reading: "lín", meaning: "small woods", parts: ["木", "木"] }]
}

test "the reading may be blank, and a glyph may be rare or have a variation selector" {
  expect parse("𠂇 | | hand | 葛\u{e0100}一").entries
    == [Entry { line: 1, glyph: "𠂇", reading: "", meaning: "hand", parts: ["葛\u{e0100}", "一"] }]
}

test "a broken line is reported, and its neighbors are kept" {
  layout = "and needs 4: character | reading | meaning | parts"
  cases: List<(Str, Text)> = [
    ("林", "it has 1 field {layout}"),
    ("林 | woods | 木 木", "it has 3 fields {layout}"),
    ("林 | lín | woods | 木 | 木", "it has 5 fields {layout}"),
    (" | lín | woods |", "its first field isn't one character"),
    ("森林 | sēnlín | forest |", "its first field isn't one character"),
    ("林 | lín | | 木 木", "it has no meaning"),
    ("林 | lín | \x1b[2Jwoods |", "it has a control character"),
    ("林 | lín | woods | 木\u{200b}木", "its character or one of its parts is invisible"),
    ("木 | mù | wood |", "木 is already on line 1"),
  ]
  for (line, reason) in cases {
    file = "{tree}\n{line}\n口 | kǒu | mouth |"
    expect messages(file) == ["line 2: skipped, as {reason}"]
    expect parse(file).entries.map(entry => entry.meaning) == ["tree", "mouth"]
  }
}

test "bytes that aren't UTF-8 spoil only their own line" {
  gbk: List<u8> = [0xc1, 0xd6]
  file = concat([gbk, " | lin | woods |\n# ", gbk, "\n", tree])
  expect messages(file) == ["line 1: skipped, as it isn't UTF-8"]
  expect parse(file).entries.size == 1
}

test "no bytes spoil the line before them, or go unreported" (noise: List<u8>) {
  parsed = parse(concat([tree, "\n", noise.replace("\n", " "), "!"]))
  expect parsed.entries[0].meaning == "tree"
  expect parsed.entries.size + parsed.problems.size == 2 or noise.has('#')
}
