// Small files for the tests to share, and a slow model of what they mean.
import ./dictionary { Dictionary, Id }
import ./ways { Sign, Way }

pub const orchard = """
  森 | sēn | forest | 木 林
  杏 | xìng | apricot | 木 口
  林 | lín | woods | 木 木
  木 | mù | tree; wood |
  口 | kǒu | mouth |
  品 | pǐn | goods | 口 口 口
  桔 | jú | tangerine | 木 吉
  吉 | jí | lucky | 士 口
  士 | shì | scholar |
  山 | shān | mountain |
  """

// The first of these needs the starter set.
pub const published = "梦 | mèng | dream | ⿱林夕\n右 | yòu | right | ⿸ ？ 口"
pub const missigned = """
  木 | mù | tree |
  口 | kǒu | mouth |
  杏 | xìng | apricot | ⿱木口口
  呆 | dāi | dull | ⿳口呆木
  """

// Its first two lines have their parts where the meaning goes. It needs the starter set.
pub const misplaced = """
  笼 | lóng | ⿱⺮龙 |
  林 | lín | ⿰木木 | woods
  杳 | yǎo | dim, written ⿱木日 | ⿱木日
  """

// These three go on top of the starter set. The first has slips that can't be reported.
pub const without_parts = "氵 | shuǐ | three drops |\n笼 | lóng | ⺮ 龙 |"
pub const tree_of_woods = "木 | mù | tree | 林\n林 | lín | woods | ⿰木木"
pub const radical_symbols = """
  \u{2f4a} | mù | tree |
  杰 | jié | hero | ⿱\u{2f4a}灬
  骑 | qí | ride | ⿰\u{2ee2}奇
  """

pub fn id_of(known: Dictionary, glyph: Str) -> Id {
  known.characters.find_where(character => character.glyph == glyph) else panic("no {glyph}")
}

pub fn glyphs_of(known: Dictionary, ids: [Id]) -> Text {
  ids.map(id => known.characters[id].glyph).join("")
}

// With so few glyphs, generated files are full of repeats, circles and unknown parts.
pub type Glyph = a | b | c | d | e | f
pub type Parts = List<Glyph> where it.size <= 3
pub data Line { glyph: Glyph, parts: Parts, signs: Signs = :plain }

// How a line's parts are written. Question marks fill the pieces that a sign has left over.
pub type Signs =
  | plain
  | with_strokes
  | misfit(Sign)
  | flat(Sign, first_part_at: u8)
  | nested(outer: Sign, inner: Sign, inner_at: u8, first_part_at: u8)

fn Sign.piece_count(self) -> Int { @pieces.words().count() }

// Returns the parts among enough question marks to make `count` pieces.
fn padded(parts: [Text], count: Int, first_part_at: u8) -> List<Text> {
  spare = max(count - parts.size, 0)
  before = first_part_at % (spare + 1)
  List<Text>.filled(before, "？") + parts + List<Text>.filled(spare - before, "？")
}

pub fn Line.parts_field(self) -> Text {
  parts = @parts.map(part => "{part.name}")
  match @signs {
    :plain => parts.join(" ")
    :with_strokes => "{parts.join(" ")} ？"
    :misfit(sign) => "{parts.join(" ")} {sign.glyph}"
    :flat(sign, at) => "{sign.glyph} {padded(parts, sign.piece_count(), at).join(" ")}"
    :nested(outer, inner, inner_at, at) => {
      var pieces = padded(parts, outer.piece_count() + inner.piece_count() - 1, at)
      pieces.insert(inner_at % outer.piece_count(), inner.glyph)
      "{outer.glyph}{pieces.join("")}"
    }
  }
}

// No two lines have the same reading or meaning, so one that's taken from the wrong line shows.
pub fn reading_at(number: Int) -> Text {
  if number % 4 == 0 { "" } else { "yīn {number}" }
}

pub fn meaning_at(number: Int) -> Text { "thing {number}; 物 #{number}" }

// The four fields of the line that has this number.
pub fn Line.fields(self, number: Int) -> List<Text> {
  ["{@glyph.name}", reading_at(number), meaning_at(number), @parts_field()]
}

pub fn file_of(lines: [Line]) -> Text {
  List.filled_by(lines.size, index => lines[index].fields(index + 1).join(" | ")).join("\n")
}

// The first line for a glyph is the one that counts.
pub fn written_parts(lines: [Line], whole: Glyph) -> List<Glyph> {
  if lines.first_where(line => line.glyph == whole) is some(line) { line.parts } else { [] }
}

pub fn leads_to(lines: [Line], from: Glyph, to: Glyph) -> Bool {
  var reached = Set.of([from])
  for _ in Glyph.all {
    for glyph in reached.keys() { reached.extend(written_parts(lines, glyph)) }
  }

  reached.has(to)
}

pub fn kept_parts(lines: [Line], whole: Glyph) -> List<Glyph> {
  written_parts(lines, whole).filter(part => not leads_to(lines, part, whole))
}

// The kept parts, each with the way to it as it was written.
pub fn kept_ways(lines: [Line], whole: Glyph) -> List<(Glyph, Way)> {
  line = lines.first_where(each => each.glyph == whole) else return []
  written = ways.ways_in(line.parts_field())
  kept = kept_parts(lines, whole)
  List
    .filled_by(written.size, at => (line.parts[at], written[at]))
    .filter(((part, _)) => kept.has(part))
}

// The model writes every character out in full, and counts what it sees.
pub fn expanded(lines: [Line], whole: Glyph) -> List<Glyph> {
  kept_parts(lines, whole).flat_map(part => expanded(lines, part)) + [whole]
}

// The way to every occurrence of a part.
fn ways_to(lines: [Line], whole: Glyph, part: Glyph) -> List<Way> {
  if whole == part { return [[]] }
  kept_ways(lines, whole)
    .flat_map(((inner, step)) => ways_to(lines, inner, part).map(way => step + way))
}

// A pick in the model, whose place is a word, or else empty.
pub data Choice { part: Glyph, place: Text = "" }

fn fits(way: [Text], place: Str, allows_unknown: Bool) -> Bool {
  pair = ways.pairs.first_where(words => words.any(word => word == place)) else panic("no {place}")
  word = ways.word_for(way, pair) else return false
  word == place or (allows_unknown and word == "unknown")
}

pub fn model_candidates(
  lines: [Line],
  picks: [Choice],
  allows_unknown: Bool = true,
) -> List<Glyph> {
  Glyph.all.filter(
    whole => lines.any(line => line.glyph == whole) and picks.all(pick => {
      found = ways_to(lines, whole, pick.part)
      found.size >= picks.count(other => other.part == pick.part)
        and (pick.place == ""
          or found.count(way => fits(way, pick.place, allows_unknown))
            >= picks.count(other => other == pick))
    })
  )
}

pub fn model_palette(lines: [Line], picks: [Choice]) -> List<Glyph> {
  Glyph.all.filter(
    part => Glyph.all.any(whole => kept_parts(lines, whole).has(part))
      and not model_candidates(lines, picks + [Choice { part }]).is_empty()
  )
}

pub fn model_move_on(lines: [Line], edit picks: List<Choice>, index: Size) {
  round: List<Text> = ["", "left", "right", "top", "bottom", "outside", "inside"]
  loop {
    at = round.find(picks[index].place) else panic("it's a place")
    picks[index].place = round[(at + 1) % round.size]
    if not model_candidates(lines, picks).is_empty() { return }
  }
}

// Glyphs of every width, some of which are several code points.
pub table Shape | glyph: Str {
  wide          | "木"
  narrow        | "A"
  rare          | "𠂇"
  selected      | "葛\u{e0100}"
  accented      | "e\u{301}"
  halfwidth     | "\u{ff71}"
  emoji         | "\u{2764}\u{fe0f}"
  oversized     | "\u{1100}\u{1100}"
}

// The nth of a long run of distinct characters.
pub fn nth_glyph(n: Int) -> Char { Char.of(u32(0x20000 + n)) else panic("it's a character") }

// Each character is made of the one before it, repeated so many times.
pub fn tower(height: Int, repeats: Size) -> Text {
  var file = "{nth_glyph(0)} | | level 0 |\n"
  for level in 1..=height {
    file.add("{nth_glyph(level)} | | level {level} | {"{nth_glyph(level - 1)}".repeat(repeats)}\n")
  }

  file
}
