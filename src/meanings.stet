// A character's meaning may list several senses, as "tree; wood" does.
import unicode

// Leaves out those with nothing to see. A Chinese keyboard layout types the wide semicolon.
pub fn senses(meaning: Str) -> List<Str> {
  unicode
    .split_where(meaning, char => char is ';' | '；')
    .map(sense => unicode.trim(sense))
    .filter(sense => sense.chars.any(is_visible))
}

pub fn first_visible_glyph(meaning: Str) -> Str? {
  unicode.graphemes(meaning).first_where(glyph => glyph.chars.any(is_visible))
}

fn is_visible(char: Char) -> Bool {
  not char.is_space() and not unicode.is_default_ignorable(char)
}
