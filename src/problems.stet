// What can be wrong with a line of the user's file, and how to say so.

pub data Problem { line: Size, fault: Fault }

pub type Fault =
  | not_utf8
  | control_character
  | field_count(Size)
  | not_one_character
  | invisible_character
  | no_meaning
  | sign_for_meaning(sign: Text)
  | duplicate(glyph: Text, first_line: Size)
  | misfit_signs(glyph: Text)
  | unknown_part(glyph: Text, part: Text, look_alike: Text?)
  | circular(glyph: Text, part: Text)

pub fn Problem.message(self) -> Text { "line {@line}: {@fault.message()}" }

fn Fault.message(self) -> Text {
  match self {
    :not_utf8 => "skipped, as it isn't UTF-8"
    :control_character => "skipped, as it has a control character"
    :field_count(count) => "skipped, as it has {count.with_noun("field", "fields")} and needs 4: character | reading | meaning | parts"
    :not_one_character => "skipped, as its first field isn't one character"
    :invisible_character => "skipped, as its character or its parts have something invisible"
    :no_meaning => "skipped, as it has no meaning"
    :sign_for_meaning(sign) =>
      "skipped, as its meaning begins with the sign {sign}; the parts go in the fourth field"
    :duplicate(glyph, first_line) => "skipped, as {glyph} is already on line {first_line}"
    :misfit_signs(glyph) =>
      "{glyph} has signs that don't fit its parts, so their places are unknown"
    :unknown_part(glyph, part, none) => "{glyph} has the part {part}, which has no entry"
    :unknown_part(glyph, part, some(look_alike)) => "{glyph} has the part {with_codes(part)}, which has no entry; it isn't {with_codes(look_alike)}"
    :circular(glyph, part) => "{glyph} is circular, so its part {part} is left out"
  }
}

fn with_codes(glyph: Str) -> Text {
  codes = glyph.char_list().map(char => "U+{Int(char).hex(4).upper_ascii()}")
  "{glyph} ({codes.join(" ")})"
}
