// Finding a part by typing its name.
import ./keys { backspace, enter, escape, pasted, right, tab }
import ./samples { orchard }
import ./screens { Screen, picks_after, text_after, with_starter }

fn Screen.found_by(edit self, typed: Str) -> Text {
  _ = @press("/{typed}")
  found = @shown_parts()
  _ = @press(escape)
  found
}

// What a name matches.

test "a part can be found by its name, a later meaning, its reading or its glyph" {
  typed = each("scholar", "SCH", "shi", "shì", "士", pasted("士\n"))
  expect picks_after("/{typed}{enter}") == "士"
  expect picks_after("/wood{right}{enter}") == "林"
  expect picks_after("/tree{enter}/mouth{enter}") == "木口"
}

test "a circular part is found by a later meaning, and one with no entry by those words" {
  var screen = Screen("环 | huán | ring; loop | 环\n甲 | jiǎ | armor | 环 乙")
  expect screen.found_by("loop") == "环" and screen.found_by("no entry") == "乙"
}

// None of these is inside another, or inside a reading.
table Sense | written: Str  | typed: Str {
  plain     | "ring"        | "ring"
  spaced    | "to go round" | "to go round"
  capital   | "Buddha"      | "buddha"
  accented  | "café"        | "cafe"
  chinese   | "圆圈"        | "圆圈"
}

type Senses = List<Sense> where 1 <= it.size <= 4
type Standing = sound | circular | has_unknown_part | from_starter | no_entry
data Described { standing: Standing, senses: Senses, has_wide_semicolons: Bool }

test "a part of any kind is found by its glyph, its reading and each meaning, and by no other's" (
  parts: [Described; 4],
) {
  glyphs = List.filled_by(parts.size, index => "{samples.nth_glyph(index)}")
  var file = "全 | | whole | {glyphs.join(" ")} 乙\n", starter_file = ""
  for index, part in parts {
    divider = if part.has_wide_semicolons { "；" } else { "; " }
    meaning = part.senses.map(sense => sense.written).join(divider)
    line = "{glyphs[index]} | yīn{index} | {meaning} |"
    match part.standing {
      :sound => file.add("{line}\n")
      :circular => file.add("{line} {glyphs[index]}\n")
      :has_unknown_part => file.add("{line} 乙\n")
      :from_starter => starter_file.add("{line}\n")
      :no_entry => {}
    }
  }

  var screen = Screen(file, starter_file: starter_file)
  var without_entries = ""
  for index, part in parts {
    has_entry = part.standing is not :no_entry
    if not has_entry { without_entries.add(glyphs[index]) }
    expect screen.found_by(glyphs[index]) == glyphs[index]
    expect screen.found_by("yin{index}") == if has_entry { glyphs[index][..] } else { "" }
  }

  expect screen.found_by("no entry").char_list().sorted() == "乙{without_entries}".char_list()
  for sense in Sense.all {
    var expected = ""
    for index, part in parts {
      if part.standing is not :no_entry and part.senses.has(sense) { expected.add(glyphs[index]) }
    }

    for typed in [sense.written, sense.typed] {
      expect screen.found_by(typed).char_list().sorted() == expected.char_list()
    }
  }
}

test "a name is found however it's spaced, as it is in the file" {
  space = each(" ", "  ", "\u{3000}", "\u{a0}")
  typed =
    each("{space}wine{space}jar{space}", "wine{pasted("{space}jar")}", "{pasted("wine{space}")}jar")
  var screen = Screen("酉 | yǒu | wine{space}jar |\n酒 | jiǔ | alcohol | 酉")
  _ = screen.press("/{typed}")
  expect screen.shown_parts() == "酉"
}

test "a name doesn't bring back a part that would leave nothing" {
  expect text_after("{enter}{enter}/mouth{enter}").contains("No part by that name can be added.")
  expect picks_after("{enter}{enter}/mouth{enter}") == "木木"
}

// Exact matches come first.

test "an exact name comes before an earlier part that only contains it" {
  var screen = Screen("心 | xīn | heart |\n耳 | ěr | ear |\n恥 | chǐ | shame | 耳 心")
  expect screen.highlighted("/ear") == "耳 ear"
}

test "a later meaning or one of several readings is an exact match too" {
  file = """
    心 | xīn | heart |
    耳 | ěr | handle; ear |
    上 | shàng | up |
    行 | xíng, háng | walk |
    全 | | all | 心 耳 上 行
    """
  (typed, part) = each(("ear", "耳"), ("hang", "行"))
  var screen = Screen(file)
  _ = screen.press("/{typed}{enter}")
  expect screen.picks() == part
}

// Each of these is inside the next, so most matches aren't exact.
type Word = an | han | shan
type Words = List<Word> where it.size <= 3
data Labeled { readings: Words, senses: Words }

table Divider    | text: Str {
  space          | " "
  comma          | ", "
  semicolon      | "; "
  slash          | "/"
  wide_comma     | "，"
  wide_semicolon | "；"
  list_comma     | "、"
}

test "exact matches come first, wherever they are among a part's readings and meanings" (
  parts: [Labeled; 4],
  divider: Divider,
  typed: Word,
) {
  var file = "", glyphs = "", exact = "", partial = ""
  for index, part in parts {
    glyph = "{samples.nth_glyph(index)}"
    reading = part.readings.map(word => word.name.replace("a", "à")).join(divider.text)
    senses = part.senses.map(word => "; {word.name}").join("")
    file.add("{glyph} | {reading} | first{senses} |\n")
    glyphs.add(glyph)

    words = part.readings + part.senses
    if words.has(typed) {
      exact.add(glyph)
    } else if words.any(word => word.name.contains(typed.name)) {
      partial.add(glyph)
    }
  }

  var screen = Screen("{file}全 | | whole | {glyphs}")
  _ = screen.press("/{typed.name}")
  expect screen.shown_parts() == exact + partial
}

// A tone mark or a ü puts its own reading ahead of those.

const roads = """
  路 | lù | road |
  露 | lù | dew | ⿱雨路
  吕 | lǚ | spine | ⿱口口
  侣 | lǚ | companion | ⿰亻吕
  """

// The name shows these parts, and Enter adds the first.
fn expect_found(take screen: Screen, typed: Str, shown: Str) {
  _ = screen.press("/{typed}")
  expect screen.shown_parts() == shown
  _ = screen.press(enter)
  expect screen.picks() == "{shown.char_list()[0]}"
}

test "a tone mark puts the parts with that very reading first" {
  (typed, shown) = each(
    ("shì", "士土十饣食豕"),
    ("SHI\u{300}", "士土十饣食豕"),
    ("shi", "十饣食豕士土"),
    ("shī", "十饣食豕士土"),
    ("yú", "鱼雨月"),
    ("nu", "女分"),
  )
  expect_found(with_starter(), typed, shown)
}

test "ü with no tone mark puts that reading first, in any tone" {
  for typed in ["lǚ", "lü"] { expect_found(with_starter(roads), typed, "吕路吉") }
  for typed in ["lu", "lù", "lǔ"] { expect_found(with_starter(roads), typed, "路吕吉") }
}

test "each starter part's reading adds a part with that very reading" {
  var screen = with_starter()
  for part in copy screen.state.shown_parts {
    reading = screen.state.character(part).reading
    _ = screen.press("c/{reading}{enter}")
    expect screen.state.character(screen.state.search.picks[0].part).reading == reading
  }
}

// Each is spelled with no tone, and then with the four. Some are inside others.
table Sound | letters: Str | spellings: Str {
  lu        | "lu"         | "lu lū lú lǔ lù"
  lv        | "lu"         | "lü lǖ lǘ lǚ lǜ"
  lue       | "lue"        | "lue luē lué luě luè"
  lve       | "lue"        | "lüe lüē lüé lüě lüè"
}

type Tone = neutral | first | second | third | fourth
data Syllable { sound: Sound, tone: Tone }
type Syllables = List<Syllable> where it.size <= 3
data Voiced { readings: Syllables, sense: Syllable?, style: Style }
data Style { is_upper: Bool, has_separate_accents: Bool }

fn Syllable.written(self, style: Style) -> Text {
  plain = @sound.spellings.words().list()[Int(@tone)]
  cased = if style.is_upper { unicode.upper(plain) } else { "{plain}" }
  if style.has_separate_accents { unicode.nfd(cased) } else { cased }
}

// Whether the marks that were typed single out this reading.
fn Syllable.asks_for(self, reading: Syllable) -> Bool {
  if @tone is :neutral { @sound is :lv | :lve and reading.sound == @sound } else { reading == self }
}

test "marks bring their own readings to the front, and change nothing else" (
  parts: [Voiced; 6],
  style: Style,
  has_wide_commas: Bool,
) {
  glyphs = List.filled_by(parts.size, at => "{samples.nth_glyph(at)}")
  var file = "全 | | whole | {glyphs.join("")}\n"
  for at, part in parts {
    divider = if has_wide_commas { "，" } else { " / " }
    reading = part.readings.map(syllable => syllable.written(part.style)).join(divider)
    file.add("{glyphs[at]} | {reading} | thing; {part.sense?.written(part.style) else ""} |\n")
  }

  var screen = Screen(file)
  for typed in Sound.all.flat_map(sound => Tone.all.map(tone => Syllable { sound, tone })) {
    var asked_for = "", exact = "", partial = ""
    for at, part in parts {
      var words = copy part.readings[..]
      if part.sense is some(sense) { words.push(sense) }
      if part.readings.any(reading => typed.asks_for(reading)) {
        asked_for.add(glyphs[at])
      } else if words.any(word => word.sound.letters == typed.sound.letters) {
        exact.add(glyphs[at])
      } else if words.any(word => word.sound.letters.contains(typed.sound.letters)) {
        partial.add(glyphs[at])
      }
    }

    screen.state.find_parts(Query(typed.written(style)))
    expect (typed, screen.shown_parts()) == (typed, asked_for + exact + partial)
  }
}

test "marks count in a reading of several words, however it's spaced, and on any letter" {
  file = """
    甲 | qián wǎ | one |
    乙 | qiān wǎ | two |
    丙 | ńg, ḿ | three |
    丁 | ǹg, m\u{300} | four |
    戊 | \u{300} | five |
    全 | | all | 甲乙丙丁戊
    """
  (typed, part) =
    each((" qiān\u{3000} wǎ ", "乙"), (pasted("ǹg\n"), "丁"), ("m\u{300}", "丁"), ("\u{300}", "戊"))
  var screen = Screen(file)
  _ = screen.press("/{typed}{enter}")
  expect screen.picks() == part
}

// The keys, while a name is typed.

test "keys aren't commands while a name is typed" {
  var screen = Screen(orchard)
  expect screen.press("{enter}/cq 木{backspace}").text().contains("matching: cq _")
  expect screen.picks() == "木" and not screen.session.has_quit()
}

test "Esc, Tab, or Backspace with nothing typed brings the whole palette back" {
  keys = each(escape, tab, "{backspace}{backspace}")
  expect text_after("/m{keys}").contains("Parts (5) ─")
}

test "a name can be typed from any pane" { expect picks_after("{tab}/mouth{enter}") == "口" }
