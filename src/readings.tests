// Finding a part by a reading that's typed with its marks.
import unicode
import ./keys { enter, pasted }
import ./samples
import ./screens { Screen, with_starter }

const roads = """
  路 | lù | road |
  露 | lù | dew | ⿱雨路
  吕 | lǚ | spine | ⿱口口
  侣 | lǚ | companion | ⿰亻吕
  """

// The name shows these parts, and Enter adds the first.
fn expect_found(take screen: Screen, typed: Str, shown: Str) {
  _ = screen.press("/{typed}")
  expect screen.shown_parts() == shown
  _ = screen.press(enter)
  expect screen.picks() == "{shown.char_list()[0]}"
}

test "a tone mark puts the parts with that very reading first" {
  (typed, shown) = each(
    ("shì", "士土十饣食豕"),
    ("SHI\u{300}", "士土十饣食豕"),
    ("shi", "十饣食豕士土"),
    ("shī", "十饣食豕士土"),
    ("yú", "鱼雨月"),
    ("nu", "女分"),
  )
  expect_found(with_starter(), typed, shown)
}

test "ü with no tone mark puts that reading first, in any tone" {
  for typed in ["lǚ", "lü"] { expect_found(with_starter(roads), typed, "吕路吉") }
  for typed in ["lu", "lù", "lǔ"] { expect_found(with_starter(roads), typed, "路吕吉") }
}

test "each starter part's reading adds a part with that very reading" {
  var screen = with_starter()
  for part in copy screen.state.shown_parts {
    reading = screen.state.character(part).reading
    _ = screen.press("c/{reading}{enter}")
    expect screen.state.character(screen.state.search.picks[0].part).reading == reading
  }
}

// Each is spelled with no tone, and then with the four. Some are inside others.
table Sound | letters: Str | spellings: Str {
  lu        | "lu"         | "lu lū lú lǔ lù"
  lv        | "lu"         | "lü lǖ lǘ lǚ lǜ"
  lue       | "lue"        | "lue luē lué luě luè"
  lve       | "lue"        | "lüe lüē lüé lüě lüè"
}

type Tone = neutral | first | second | third | fourth
data Syllable { sound: Sound, tone: Tone }
type Syllables = List<Syllable> where it.size <= 3
data Voiced { readings: Syllables, sense: Syllable?, style: Style }
data Style { is_upper: Bool, has_separate_accents: Bool }

fn Syllable.written(self, style: Style) -> Text {
  plain = @sound.spellings.words().list()[Int(@tone)]
  cased = if style.is_upper { unicode.upper(plain) } else { "{plain}" }
  if style.has_separate_accents { unicode.nfd(cased) } else { cased }
}

// Whether the marks that were typed single out this reading.
fn Syllable.asks_for(self, reading: Syllable) -> Bool {
  if @tone is :neutral { @sound is :lv | :lve and reading.sound == @sound } else { reading == self }
}

test "marks bring their own readings to the front, and change nothing else" (
  parts: [Voiced; 6],
  style: Style,
  has_wide_commas: Bool,
) {
  glyphs = List.filled_by(parts.size, at => "{samples.nth_glyph(at)}")
  var file = "全 | | whole | {glyphs.join("")}\n"
  for at, part in parts {
    divider = if has_wide_commas { "，" } else { " / " }
    reading = part.readings.map(syllable => syllable.written(part.style)).join(divider)
    file.add("{glyphs[at]} | {reading} | thing; {part.sense?.written(part.style) else ""} |\n")
  }

  var screen = Screen(file)
  for typed in Sound.all.flat_map(sound => Tone.all.map(tone => Syllable { sound, tone })) {
    var asked_for = "", exact = "", partial = ""
    for at, part in parts {
      var words = copy part.readings[..]
      if part.sense is some(sense) { words.push(sense) }
      if part.readings.any(reading => typed.asks_for(reading)) {
        asked_for.add(glyphs[at])
      } else if words.any(word => word.sound.letters == typed.sound.letters) {
        exact.add(glyphs[at])
      } else if words.any(word => word.sound.letters.contains(typed.sound.letters)) {
        partial.add(glyphs[at])
      }
    }

    screen.state.find_parts(typed.written(style))
    expect (typed, screen.shown_parts()) == (typed, asked_for + exact + partial)
  }
}

test "marks count in a reading of several words, however it's spaced, and on any letter" {
  file = """
    甲 | qián wǎ | one |
    乙 | qiān wǎ | two |
    丙 | ńg, ḿ | three |
    丁 | ǹg, m\u{300} | four |
    戊 | \u{300} | five |
    全 | | all | 甲乙丙丁戊
    """
  (typed, part) =
    each((" qiān\u{3000} wǎ ", "乙"), (pasted("ǹg\n"), "丁"), ("m\u{300}", "丁"), ("\u{300}", "戊"))
  var screen = Screen(file)
  _ = screen.press("/{typed}{enter}")
  expect screen.picks() == part
}
