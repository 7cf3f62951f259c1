// Characters that a person can't tell apart, such as 木 and the radical symbol U+2F4A. They're
// separate characters everywhere, and this only serves to word a report.
import unicode
import ./entries { Entry, is_variation_selector }

// Each plain form, and the first glyph with an entry that has that form.
pub type LookAlikes { by_form: Map<Text, Text> }

pub fn LookAlikes.new(listed: [Entry]) -> LookAlikes {
  var by_form = Map<Text, Text>()
  for entry in listed {
    _ = by_form.get_or_insert(plain_form(entry.glyph), entry.glyph)
  }

  LookAlikes { by_form }
}

pub fn LookAlikes.first_for(self, glyph: Str) -> Text? { @by_form.get(plain_form(glyph)) }

// Two glyphs are look-alikes if they have the same plain form. The selectors go first, since one
// would keep an accent from joining its letter.
fn plain_form(glyph: Str) -> Text {
  unicode.nfkc(unicode.split_where(glyph, is_variation_selector).join(""))
}
