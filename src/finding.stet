// Finds the palette's parts by a name that's typed.
import text_search
import unicode
import ./dictionary { Character, Id }
import ./meanings
import ./readings { Marks }
import ./search { Search }

// A typed name. Its letters decide which parts match, and its marks only which come first.
pub type Query {
  pub readonly typed: Text,
  // Without its case, accents or extra spaces.
  folded: Text,
  marks: Marks,
}
  claim @folded == text_search.fold(spaced(@typed)) and @marks == readings.marks_of(spaced(@typed))

pub fn Query.new(typed: Str) -> Query {
  claim result.typed == typed

  name = spaced(typed)
  Query { typed, folded: text_search.fold(name), marks: readings.marks_of(name) }
}

// Leaves one space between words, as the file's fields have.
fn spaced(typed: Str) -> Text { unicode.words(typed).join(" ") }

// The offered parts that the name fits, with the best first.
pub fn Query.matches(self, search: Search) -> List<Id> {
  spec characters = search.known.characters
  claim result.all_distinct(id => id)
  claim every id: Id {
    result.has(id) == (search.palette.has(id) and @fits(characters[id]))
  }

  claim every id in result {
    Int(@rank(characters[result[0]])) <= Int(@rank(characters[id]))
  }

  claim every id in result {
    if @asks_for(characters[id]) { @asks_for(characters[result[0]]) }
  }

  search.palette
    .filter(id => @fits(search.known.characters[id]))
    .sorted_by(id => Int(@rank(search.known.characters[id])))
}

// Whether the name is anywhere in the part's glyph, reading or meaning.
pub fn Query.fits(self, part: Character) -> Bool {
  labels(part).any(label => label.contains(@folded))
}

// Whether the name has a tone mark or a ü, and the part has that very reading.
pub fn Query.asks_for(self, part: Character) -> Bool { @marks.ask_for(part.reading) }

// The best comes first.
type Rank =
  | asked_for  // "shì" finds 士 before 十, which is shí.
  | exact      // "ear" finds 耳 before 心, the heart.
  | partial

fn Query.rank(self, part: Character) -> Rank {
  claim (result is :asked_for) == @asks_for(part)

  if @asks_for(part) { return :asked_for }
  if not @folded.is_empty() and @fits_exactly(part) { :exact } else { :partial }
}

// Whether the name is a whole label, or one of several readings or senses.
fn Query.fits_exactly(self, part: Character) -> Bool {
  [glyph, reading, meaning] = labels(part)
  @folded == glyph
    or @folded == meaning
    or readings.has(reading, @folded)
    or meanings.senses(meaning).has(@folded)
}

fn labels(part: Character) -> [Text; 3] {
  meaning = if part.status is :undefined { part.name() } else { part.meaning[..] }
  [text_search.fold(part.glyph), text_search.fold(part.reading), text_search.fold(meaning)]
}
