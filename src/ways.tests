// A slow model of signs and places. It works in words, and from the whole character down, so that
// it shares nothing with the code.

pub table Sign | glyph: Str | pieces: Str {
  across       | "⿰"       | "left right"
  across_3     | "⿲"       | "left between right"
  down         | "⿱"       | "top bottom"
  down_3       | "⿳"       | "top halfway bottom"
  around       | "⿴"       | "outside inside"
  from_above   | "⿵"       | "outside inside"
  from_corner  | "⿹"       | "outside inside"
  over         | "⿻"       | "overlaid overlaid"
}

// What each sign or list says of a part, on the way down to it.
pub type Way = List<Text>

pub const pairs: [[Str; 3]; 3] = [
  ["left", "between", "right"],
  ["top", "halfway", "bottom"],
  ["outside", "", "inside"],
]

// The word that decides this pair, if any does.
pub fn word_for(way: [Text], pair: [Str; 3]) -> Text? {
  way.first_where(word => word == "unknown" or pair.any(each => each == word))
}

pub fn known_places(way: [Text]) -> List<Text> {
  pairs
    .filter_map(pair => word_for(way, pair))
    .filter(word => word is not "unknown" | "between" | "halfway")
}

// Each glyph in these fields is one code point.
fn glyphs_in(field: Str) -> List<Text> {
  field.char_list().filter(char => char != ' ').map(char => "{char}")
}

fn sign_for(glyph: Str) -> Sign? { Sign.all.first_where(sign => sign.glyph == glyph) }

pub fn parts_in(field: Str) -> List<Text> {
  glyphs_in(field).filter(glyph => sign_for(glyph) is none and glyph != "？")
}

// Takes one piece from the front of `rest`, and returns none if that runs out.
fn take_piece(edit rest: List<Text>, way: [Text]) -> List<Way>? {
  if rest.is_empty() { return none }
  glyph = rest.remove(0)
  var ways = List<Way>()
  if sign_for(glyph) is some(sign) {
    for word in sign.pieces.words() { ways.append(try take_piece(edit rest, way + ["{word}"])) }
  } else if glyph != "？" {
    ways.push(way)
  }

  ways
}

fn as_one_piece(field: Str) -> List<Way>? {
  var rest = glyphs_in(field)
  ways = try take_piece(edit rest, [])
  if rest.is_empty() { ways } else { none }
}

pub fn is_misfit(field: Str) -> Bool {
  as_one_piece(field) is none and glyphs_in(field).any(glyph => sign_for(glyph) is not none)
}

// The way to each of the field's parts.
pub fn ways_in(field: Str) -> List<Way> {
  unknown: Way = ["unknown"]
  as_one_piece(field) else List.filled(parts_in(field).size, unknown)
}
