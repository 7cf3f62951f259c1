import ./places { Pair }

fn field_of(text: Str) -> Field { read_field(text.char_list().map(char => "{char}")) }

// Each part and its known places, or a ~ if they're all unknown.
fn described(text: Str) -> Text {
  field_of(text).parts
    .map(part => if part.placement == anywhere {
      "{part.glyph}~"
    } else {
      "{part.glyph}{part.placement.known_places().map(place => " {place.name}").join("")}"
    })
    .join("; ")
}

test "each sign places its pieces" {
  expect described("⿰ab") == "a left; b right" and described("⿲abc") == "a left; b; c right"
  expect described("⿱ab") == "a top; b bottom" and described("⿳abc") == "a top; b; c bottom"
  expect described("⿻ab") == "a; b"
  for sign in "⿴⿵⿶⿷⿸⿹⿺".chars { expect described("{sign}ab") == "a outside; b inside" }
}

test "the first sign of each pair decides, even for a middle piece" {
  expect described("⿱口⿰口口") == "口 top; 口 left bottom; 口 right bottom"
  expect described("⿰a⿰bc") == "a left; b right; c right"
  expect described("⿲a⿰b⿱cde") == "a left; b; c top; d bottom; e right"
  expect described("⿻⿴ab⿰cd") == "a outside; b inside; c left; d right"
}

test "a question mark is a piece, but not a part" {
  mark = each("?", "？")
  expect described("⿸{mark}口") == "口 inside" and described("{mark}口") == "口~"
  expect described(mark) == "" and not field_of("⿰{mark}{mark}").has_misfit_signs
}

test "a plain list of one piece decides nothing, and one of several leaves its places unknown" {
  expect described("木") == "木" and described("木日") == "木~; 日~" and described("") == ""
  expect not field_of(each("", "木", "木日", "⿼木日")).has_misfit_signs
}

test "signs that don't fit keep their parts, whose places are unknown" {
  misfit = each("⿲木口", "木⿰口", "木口⿰", "⿰木口?", "⿰木口⿰", "⿰⿰木口", "?⿰木口")
  expect described(misfit) == "木~; 口~" and field_of(misfit).has_misfit_signs
  expect described("⿰木") == "木~" and field_of("⿰").has_misfit_signs
}

test "signs may be nested thousands deep" {
  parts = field_of("⿱{"⿰".repeat(50_000)}{"口".repeat(50_001)}木").parts
  expect parts.size == 50_002 and parts[0].placement.known_places() == [:left, :top]
}

// The model reads from the top down, and keeps the words of every sign on the way to a part.
table Token | glyph: Str | pieces: Str {
  across    | "⿰"       | "left right"
  across_3  | "⿲"       | "left between right"
  down      | "⿱"       | "top bottom"
  down_3    | "⿳"       | "top halfway bottom"
  around    | "⿵"       | "outside inside"
  over      | "⿻"       | "overlaid overlaid"
  tree      | "木"       | ""
  mouth     | "口"       | ""
  strokes   | "？"       | ""
}

// Takes one piece from the front of `rest`, and returns none if that runs out.
fn model_ways(edit rest: List<Token>, way: [Text]) -> List<List<Text>>? {
  token = try rest.first()
  rest.remove(0)
  var ways = List<List<Text>>()
  if token is :tree | :mouth { ways.push(way) }
  for word in token.pieces.words() { ways.append(try model_ways(edit rest, way + ["{word}"])) }
  ways
}

table words_of(pair: Pair) -> [Str; 3] {
  :horizontal => ["left", "between", "right"]
  :vertical   => ["top", "halfway", "bottom"]
  :enclosure  => ["outside", "", "inside"]
}

fn expect_as_modeled(tokens: [Token]) {
  field = read_field(tokens.map(token => "{token.glyph}"))
  expect field.parts.map(part => part.glyph)
    == tokens.filter(token => token is :tree | :mouth).map(token => "{token.glyph}")

  var rest = copy tokens
  if model_ways(edit rest, []) is some(ways) and rest.is_empty() {
    expect not field.has_misfit_signs
    for at, way in ways {
      for pair in Pair.all {
        decided = way.filter_map(word => words_of(pair).find_where(each => each == word)).first()
        sides: [places.Side; 4] = [:first, :middle, :second, :undecided]
        expect field.parts[at].placement.side(pair) == sides[decided else 3]
      }
    }
  } else {
    expect field.has_misfit_signs == tokens.any(token => token.pieces != "")
    expect field.parts.all(part => Pair.all.all(pair => part.placement.side(pair) is :unknown))
  }
}

// Few random lists fit, so each is also tried with every number of parts after it.
test "any field is read as the model reads it" (tokens: List<Token>) {
  for end in 0..=min(tokens.size, 12) {
    for extra in 0..=2 * end {
      expect_as_modeled(tokens[..end] + List.filled(extra, Token.tree))
    }
  }
}
