import ./samples { Glyph, Line, file_of, glyphs_of, id_of, orchard }

fn Loaded.character(self, glyph: Str) -> Character {
  @dictionary.characters[id_of(@dictionary, glyph)]
}

fn Loaded.parts(self, glyph: Str) -> Text { glyphs_of(@dictionary, @character(glyph).parts) }

fn Loaded.messages(self) -> List<Text> { @problems.map(problem => problem.message()) }

test "a part may be defined after the character that uses it" {
  loaded = load(orchard, "")
  expect loaded.problems.is_empty() and loaded.dictionary.size() == 10
  expect loaded.parts("森") == "木林" and loaded.parts("品") == "口口口"
  expect loaded.character("木").name() == "tree"
}

test "an unknown part is reported once, and stays in its character" {
  loaded = load("哭 | kū | cry | 口 口 犬\n犬 | quǎn | dog |", "")
  expect loaded.messages() == ["line 1: 哭 has the part 口, which has no entry"]
  expect loaded.parts("哭") == "口口犬" and loaded.character("口").name() == "(no entry)"
}

test "a circular entry loses only the parts that lead back to it" {
  loaded = load(
    "甲 | jiǎ | first | 乙 口\noops\n乙 | yǐ | second | 甲\n丙 | bǐng | third | 甲 丙",
    orchard,
  )
  expect loaded.problems.map(problem => problem.line) == [1, 2, 3, 4]
  expect loaded.messages()[0] == "line 1: 甲 is circular, so its part 乙 is left out"
  expect loaded.parts("甲") == "口" and loaded.parts("乙") == "" and loaded.parts("丙") == "甲"
}

test "the user's entry replaces the starter's, even inside other characters" {
  loaded = load("士 | shì | knight | 十 一\n十 | shí | ten |\n一 | yī | one |", orchard)
  expect loaded.problems.is_empty() and loaded.dictionary.size() == 12
  expect loaded.dictionary.characters[loaded.character("吉").parts[0]].meaning == "knight"
}

test "a circle through the starter set is cut at the user's line" {
  loaded = load("木 | mù | tree | 森", orchard)
  expect loaded.messages() == ["line 1: 木 is circular, so its part 森 is left out"]
  expect loaded.parts("森") == "木林" and loaded.parts("林") == "木木"
}

test "exactly the faulty lines are reported, and all the rest is kept" (lines: List<Line>) {
  loaded = load(file_of(lines), "")
  for index, line in lines {
    is_repeat = lines[..index].any(earlier => earlier.glyph == line.glyph)
    is_circular = line.parts.any(part => samples.leads_to(lines, part, line.glyph))
    has_unknown = line.parts.any(part => lines.all(other => other.glyph != part))
    expect loaded.problems.any(problem => problem.line == index + 1)
      == (is_repeat or is_circular or has_unknown)
    if is_repeat { continue }
    expect loaded.parts(line.glyph.name)
      == samples.kept_parts(lines, line.glyph).map(part => part.name).join("")
    expect loaded.character(line.glyph.name).status == if is_circular { :circular } else { :sound }
  }
}

test "any file can be laid over the starter set" (lines: List<Line>) {
  starter = "a | | one |\nb | | two | a a\nc | | three | b a\nd | | four | c"
  loaded = load(file_of(lines), starter)
  if lines.all(line => line.glyph is not :c) { expect loaded.parts("c") == "ba" }
}
