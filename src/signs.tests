import ./places { Pair }
import ./ways

fn field_of(text: Str) -> Field { read_field(text.char_list().map(char => "{char}")) }

// Each part and its known places, or a ~ if they're all unknown.
fn described(text: Str) -> Text {
  field_of(text).parts
    .map(part => if part.placement == anywhere {
      "{part.glyph}~"
    } else {
      "{part.glyph}{part.placement.known_places().map(place => " {place.name}").join("")}"
    })
    .join("; ")
}

test "each sign places its pieces" {
  expect described("⿰ab") == "a left; b right" and described("⿲abc") == "a left; b; c right"
  expect described("⿱ab") == "a top; b bottom" and described("⿳abc") == "a top; b; c bottom"
  expect described("⿻ab") == "a; b"
  for sign in "⿴⿵⿶⿷⿸⿹⿺".chars { expect described("{sign}ab") == "a outside; b inside" }
}

test "the first sign of each pair decides, even for a middle piece" {
  expect described("⿱口⿰口口") == "口 top; 口 left bottom; 口 right bottom"
  expect described("⿰a⿰bc") == "a left; b right; c right"
  expect described("⿲a⿰b⿱cde") == "a left; b; c top; d bottom; e right"
  expect described("⿻⿴ab⿰cd") == "a outside; b inside; c left; d right"
}

test "a question mark is a piece, but not a part" {
  strokes = each("?", "？")
  expect described("⿸{strokes}口") == "口 inside" and described("{strokes}口") == "口~"
  expect described(strokes) == "" and not field_of("⿰{strokes}{strokes}").has_misfit_signs
}

test "a plain list of one piece decides nothing, and one of several leaves its places unknown" {
  expect described("木") == "木" and described("木日") == "木~; 日~" and described("") == ""
  expect not field_of(each("", "木", "木日", "⿼木日")).has_misfit_signs
}

test "signs that don't fit keep their parts, whose places are unknown" {
  misfit = each("⿲木口", "木⿰口", "木口⿰", "⿰木口?", "⿰木口⿰", "⿰⿰木口", "?⿰木口")
  expect described(misfit) == "木~; 口~" and field_of(misfit).has_misfit_signs
  expect described("⿰木") == "木~" and field_of("⿰").has_misfit_signs
}

test "signs may be nested thousands deep" {
  parts = field_of("⿱{"⿰".repeat(50_000)}{"口".repeat(50_001)}木").parts
  expect parts.size == 50_002 and parts[0].placement.known_places() == [:left, :top]
}

type Token = sign(ways.Sign) | tree | mouth | strokes

fn Token.glyph(self) -> Str {
  match self {
    :sign(sign) => sign.glyph
    :tree => "木"
    :mouth => "口"
    :strokes => "？"
  }
}

table side_for(word: Str) -> places.Side {
  "left" or "top" or "outside"    => :first
  "between" or "halfway"          => :middle
  "right" or "bottom" or "inside" => :second
  "unknown"                       => :unknown
  else                            => :undecided
}

fn expect_as_modeled(text: Str) {
  field = field_of(text)
  expect field.parts.map(part => part.glyph) == ways.parts_in(text)
  expect field.has_misfit_signs == ways.is_misfit(text)
  for at, way in ways.ways_in(text) {
    expect Pair.all.map(pair => field.parts[at].placement.side(pair))
      == ways.pairs.map(pair => side_for(ways.word_for(way, pair) else ""))
  }
}

// Few random lists fit, so each is also tried with every number of parts after it.
test "any field is read as the model reads it" (tokens: List<Token>) {
  for end in 0..=min(tokens.size, 12) {
    start = tokens[..end].map(token => token.glyph()).join("")
    for extra in 0..=2 * end { expect_as_modeled(start + "木".repeat(extra)) }
  }
}
