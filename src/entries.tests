import ./places { anywhere }

const tree = "木 | mù | tree |"

fn plain(parts: [Str]) -> List<WrittenPart> {
  parts.map(glyph => WrittenPart { glyph, placement: anywhere })
}

fn messages(file: [u8]) -> List<Text> { parse(file).problems.map(problem => problem.message()) }

test "a line has a character, a reading, a meaning and parts" {
  parsed = parse("# A comment\n\n杏 | xìng | apricot; almond | 木 口\n")
  expect parsed.problems.is_empty()
  expect parsed.entries == [
    Entry {
      line: 3,
      glyph: "杏",
      reading: "xìng",
      meaning: "apricot; almond",
      parts: plain(["木", "口"]),
    },
  ]
}

test "spacing, wide bars, CR LF and a byte-order mark make no difference" {
  line = each(
    "林|lín|small woods|木木",
    "\u{feff}林｜lín｜small\u{3000}woods｜木\u{3000}木\r\n",
    " 林\t| lín | small \t woods | 木 木 \n\u{3000}",
  )
  expect parse(line).problems.is_empty()
  expect parse(line).entries == [
    Entry {
      line: 1,
      glyph: "林",
      reading: "lín",
      meaning: "small woods",
      parts: plain(["木", "木"]),
    },
  ]
}

test "the reading may be blank, and a glyph may be rare or have a variation selector" {
  expect parse("𠂇 | | hand | 葛\u{e0100}一").entries == [
    Entry {
      line: 1,
      glyph: "𠂇",
      reading: "",
      meaning: "hand",
      parts: plain(["葛\u{e0100}", "一"]),
    },
  ]
}

test "signs may be spaced in any way, and aren't parts" {
  field = each("⿱口⿰口口", "⿱ 口 ⿰ 口 口", "⿱口\u{3000}⿰\t口口")
  parsed = parse("品 | pǐn | goods | {field}")
  expect parsed.problems.is_empty()
  expect parsed.entries[0].parts.map(part => (part.glyph[..], part.placement.known_places()))
    == [("口", [:top]), ("口", [:left, :bottom]), ("口", [:right, :bottom])]
}

test "signs that don't fit are reported and their parts kept, unless the line is skipped" {
  file = "{tree}\n杏 | xìng | apricot | ⿱木口口\n木 | mù | wood | ⿱\n林 | lín | | ⿱"
  expect messages(file) == [
    "line 2: 杏 has signs that don't fit its parts, so their places are unknown",
    "line 3: skipped, as 木 is already on line 1",
    "line 4: skipped, as it has no meaning",
  ]
  expect parse(file).entries[1].parts == plain(["木", "口", "口"])
}

test "a broken line is reported, and its neighbors are kept" {
  layout = "and needs 4: character | reading | meaning | parts"
  cases: List<(Str, Text)> = [
    ("林", "it has 1 field {layout}"),
    ("林 | woods | 木 木", "it has 3 fields {layout}"),
    ("林 | lín | woods | 木 | 木", "it has 5 fields {layout}"),
    (" | lín | woods |", "its first field isn't one character"),
    ("森林 | sēnlín | forest |", "its first field isn't one character"),
    ("林 | lín | | 木 木", "it has no meaning"),
    ("林 | lín | \x1b[2Jwoods |", "it has a control character"),
    ("林 | lín | woods | 木\u{200b}木", "its character or its parts have something invisible"),
    ("木 | mù | wood |", "木 is already on line 1"),
  ]
  for (line, reason) in cases {
    file = "{tree}\n{line}\n口 | kǒu | mouth |"
    expect messages(file) == ["line 2: skipped, as {reason}"]
    expect parse(file).entries.map(entry => entry.meaning) == ["tree", "mouth"]
  }
}

const twelve_signs = "⿰⿱⿲⿳⿴⿵⿶⿷⿸⿹⿺⿻"

test "a meaning is refused just if the first thing to see in it is one of the twelve signs" {
  before = each("", "\t\u{3000}", "\u{200b} ", "written ", "; ")
  after = each("", "木口", " 木 口; apricot")
  parts = each("", "木 口", "⿱木口", "⿱木", "apricot")
  for first in "{twelve_signs}\u{2fef}\u{2ffc}\u{2fff}\u{31ef}？木a".chars {
    file = "杏 | xìng | {before}{first}{after} | {parts}"
    if twelve_signs.contains("{first}") and before is not "written " | "; " {
      expect parse(file).entries.is_empty()
      expect messages(file) == [
        "line 1: skipped, as its meaning begins with the sign {first}; the parts go in the fourth field",
      ]
    } else {
      expect parse(file).entries.size == 1
    }
  }
}

test "a sign with a variation selector may begin a meaning" {
  expect messages("杏 | xìng | ⿱\u{fe00} |").is_empty()
}

test "any other reason that a line can't be read comes before a sign in its meaning" {
  line = each(
    "杏 | xìng | MEANING",
    "杏 | xìng | MEANING | |",
    "杏子 | xìng | MEANING |",
    "杏\u{200d} | xìng | MEANING |",
    "杏 | xìng | MEANING | 木\u{200b}",
    "杏 | xìng | MEANING | \x1b",
  )
  expected = messages(line)
  expect expected.size == 1 and messages(line.replace("MEANING", "⿱木口")) == expected
}

test "a line with a sign for a meaning is neither a first line for its character nor a second" {
  parsed = parse("木 | mù | ⿻十人 |\n{tree}\n木 | mù | ⿻十人 |")
  expect parsed.entries.map(entry => entry.line) == [2]
  expect parsed.problems.map(problem => problem.message().contains("the sign ⿻")) == [true, true]
}

test "bytes that aren't UTF-8 spoil only their own line" {
  gbk: List<u8> = [0xc1, 0xd6]
  file = concat([gbk, " | lin | woods |\n# ", gbk, "\n", tree])
  expect messages(file) == ["line 1: skipped, as it isn't UTF-8"]
  expect parse(file).entries.size == 1
}

test "a line may end with LF, CR LF or CR, even after a comment" {
  first = each("\n", "\r\n", "\r")
  later = each("\n", "\r\n", "\r")
  parsed = parse("# Mine{first}{tree}{later}{later}oops{later}口 | kǒu | mouth |{later}")
  expect parsed.entries.map(entry => (entry.line, entry.meaning)) == [(2, "tree"), (5, "mouth")]
  expect parsed.problems == [Problem { line: 4, fault: :field_count(1) }]
}

test "a comment can't hide an entry behind a rarer kind of line break" {
  rare = each("\u{b}", "\u{c}", "\u{85}", "\u{2028}", "\u{2029}")
  expect messages("# Mine{rare}{tree}") == ["line 1: skipped, as it has a control character"]
  expect messages("{rare}# Mine{rare}\n{rare}\n{tree}").is_empty()
}

test "only a # that begins its line makes a comment" {
  expect parse("井 | jǐng | well; the # sign |").entries[0].meaning == "well; the # sign"
  expect parse("oops # Mine").problems == [Problem { line: 1, fault: :field_count(1) }]
  expect parse(" \t\u{3000}# Mine") == Parsed { entries: [], problems: [] }
}

test "no bytes spoil the lines around them, or go unreported" (noise: List<u8>) {
  // The ! keeps the line from being a comment, whatever is in it.
  noisy = concat(["!", noise.replace("\n", " ").replace("\r", " ")])
  parsed = parse(concat([tree, "\n", noisy, "\n口 | kǒu | mouth |"]))
  expect parsed.entries[0].meaning == "tree" and parsed.entries.last()?.meaning == "mouth"
  expect parsed.entries.size + parsed.problems.size == 3
}

// Random bytes seldom have a # and a line's end in the right places.
table Scrap | text: Str {
  hash      | "#"
  space     | " "
  feed      | "\n"
  carriage  | "\r"
  separator | "\u{2028}"
  word      | "oops"
  entry     | "木 | mù | tree |"
}

test "each line is blank, a comment, an entry or reported" (scraps: List<Scrap>) {
  var lines: List<List<Scrap>> = [[]]
  for at, scrap in scraps {
    match scrap {
      :carriage => lines.push([])
      :feed => if at == 0 or scraps[at - 1] is not :carriage { lines.push([]) }
      else => lines[lines.size - 1].push(scrap)
    }
  }

  parsed = parse(scraps.map(scrap => scrap.text).join(""))
  for index, line in lines {
    stretches = line
      .split_where(scrap => scrap is :separator)
      .filter_map(stretch => stretch.first_where(scrap => scrap is not :space))
    is_harmless = stretches.is_empty() or stretches == [Scrap.hash]
    mentions = parsed.entries.count(entry => entry.line == index + 1)
      + parsed.problems.count(problem => problem.line == index + 1)
    expect mentions == if is_harmless { 0 } else { 1 }
  }
}

test "bytes that begin with a # are a comment only as far as their line goes" (noise: List<u8>) {
  parsed = parse(concat(["#", noise, each("\n", "\r\n", "\r"), "𠂇 | | hand |"]))
  expect parsed.entries.last()?.glyph == "𠂇"
}

test "a character with an invisible joiner after it isn't taken for a new one" {
  line =
    each("木\u{200d} | mù | wood |", "杏 | xìng | apricot | 木\u{200c}", "\u{3164} | | filler |")
  expect messages("{tree}\n{line}")
    == ["line 2: skipped, as its character or its parts have something invisible"]
}

fn chars_with(property: Str) -> List<Char> {
  bounds = unicode.property_ranges(property) else panic("Unicode has that property")
  var chars = List<Char>()
  for range in bounds.chunks(2) {
    for code in range[0]..=range[1] {
      chars.push(Char.of(u32(code)) else panic("it's a character"))
    }
  }

  chars
}

test "every invisible character among the glyphs is reported, unless it selects a variant" {
  selectors = Set.of(chars_with("Variation_Selector"))
  (before, after) = each(("", ""), ("", "木"), ("木", ""), ("木", "\u{fe00}"), ("木 ", ""))
  for unseen in chars_with("Default_Ignorable_Code_Point") {
    field = "{before}{unseen}{after}"
    parsed = parse("\n{field} | | one |\n林 | | two | {field}")
    is_variant = before == "木" and selectors.has(unseen)
    expect (parsed.entries.size, parsed.problems.size) == if is_variant { (2, 0) } else { (0, 2) }
  }
}

test "a joiner between two visible characters makes one glyph" {
  farmer = "\u{1f9d1}\u{200d}\u{1f33e}"
  expect parse("{farmer} | | farmer |").entries.map(entry => entry.glyph) == [farmer]
}
