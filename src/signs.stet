// Reads the glyphs of a parts field, which are a plain list such as 木 口, or a sign and then its
// pieces, such as ⿱口⿰口口.
import ./places { Placement, anywhere }

// An immediate part, and where it is in the line's character.
pub data WrittenPart { glyph: Text, placement: Placement }

pub data Field { parts: List<WrittenPart>, has_misfit_signs: Bool }

const left = Placement { horizontal: :first }
const between = Placement { horizontal: :middle }
const right = Placement { horizontal: :second }
const top = Placement { vertical: :first }
const halfway = Placement { vertical: :middle }
const bottom = Placement { vertical: :second }
const outside = Placement { enclosure: :first }
const inside = Placement { enclosure: :second }
const overlaid = Placement {}

// Where a sign puts each of its pieces. Any other glyph has none.
table pieces_of(glyph: Str) -> List<Placement> {
  "⿰" => [left, right]
  "⿲" => [left, between, right]
  "⿱" => [top, bottom]
  "⿳" => [top, halfway, bottom]
  "⿴" or "⿵" or "⿶" or "⿷" or "⿸" or "⿹" or "⿺" => [outside, inside]
  "⿻" => [overlaid, overlaid]
  else => []
}

pub fn is_sign(glyph: Str) -> Bool { not pieces_of(glyph).is_empty() }

// A question mark stands for strokes that aren't listed.
fn is_part(glyph: Str) -> Bool { not is_sign(glyph) and glyph is not "？" | "?" }

pub fn read_field(glyphs: [Text]) -> Field {
  // Whatever the signs say, and whether or not they fit, the parts are the same.
  claim result.parts.map(part => part.glyph) == glyphs.filter(glyph => is_part(glyph))

  if placed_parts(glyphs) is some(parts) { return Field { parts, has_misfit_signs: false } }
  Field {
    parts: glyphs
      .filter(glyph => is_part(glyph))
      .map(glyph => WrittenPart { glyph, placement: anywhere }),
    has_misfit_signs: glyphs.any(glyph => is_sign(glyph)),
  }
}

// Returns none unless the glyphs are exactly one piece, as a plain list of one is too. It doesn't
// recurse, since signs may be nested to any depth.
fn placed_parts(glyphs: [Text]) -> List<WrittenPart>? {
  // Where each piece that's still to come will be, with the next one last.
  var waiting: List<Placement> = [Placement {}]
  var parts = List<WrittenPart>()
  for glyph in glyphs {
    placement = try waiting.pop()
    for _, piece in reverse pieces_of(glyph) { waiting.push(placement.then(piece)) }
    if is_part(glyph) { parts.push(WrittenPart { glyph, placement }) }
  }

  if waiting.is_empty() { parts } else { none }
}
