// Characters that a person can't tell apart, such as 木 and the radical symbol U+2F4A. They're
// separate characters everywhere, and this only serves to word a report.
import unicode
import ./entries { Entry, is_variation_selector }

// Each plain form, and the first glyph with an entry that has that form.
pub type LookAlikes { by_form: Map<Text, Text> }

// A proof has to allow for a glyph that's too long to normalize in memory.
spec fn form_of(glyph: Str) -> Text? {
  if plain_form(glyph) returns _ { plain_form(glyph) } else { none }
}

pub spec fn first_look_alike(listed: [Entry], glyph: Str) -> Text? {
  listed.first_where(entry => form_of(entry.glyph) == form_of(glyph))?.glyph
}

pub spec fn LookAlikes.stored_for(self, glyph: Str) -> Text? { @by_form.get(try form_of(glyph)) }

pub fn LookAlikes.new(listed: [Entry]) -> LookAlikes {
  claim every glyph: Text { result.stored_for(glyph) == first_look_alike(listed, glyph) }

  var by_form = Map<Text, Text>()
  for entry in listed {
    _ = by_form.get_or_insert(plain_form(entry.glyph), entry.glyph)
  }

  LookAlikes { by_form }
}

pub fn LookAlikes.first_for(self, glyph: Str) -> Text? {
  claim result == @stored_for(glyph)

  @by_form.get(plain_form(glyph))
}

// Two glyphs are look-alikes if they have the same plain form. The selectors go first, since one
// would keep an accent from joining its letter.
fn plain_form(glyph: Str) -> Text {
  unicode.nfkc(unicode.split_where(glyph, is_variation_selector).join(""))
}
