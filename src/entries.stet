// Reads a file of characters, which has a line for each:
//
//     杏 | xìng | apricot | 木 口
//
// Each line is judged by itself, so a broken one can't spoil another.
import unicode
import ./problems { Fault, Problem }

// A glyph is one character as a person sees it, which may be several code points.
pub data Entry { line: Size, glyph: Text, reading: Text, meaning: Text, parts: List<Text> }

// The entries are in the file's order, and no two have the same glyph.
pub data Parsed { entries: List<Entry>, problems: List<Problem> }

const byte_order_mark = "\u{feff}"

pub fn parse(file: [u8]) -> Parsed {
  var parsed = Parsed { entries: [], problems: [] }, first_lines = Map<Text, Size>()
  for index, bytes in with_plain_ends(file).split('\n').list() {
    line = index + 1
    if is_ignored(bytes) { continue }
    entry = parse_entry(line, bytes.trim()) catch fault {
      parsed.problems.push(Problem { line, fault })
      continue
    }

    if first_lines.get(entry.glyph) is some(first_line) {
      parsed.problems.push(Problem { line, fault: :duplicate(entry.glyph, first_line) })
    } else {
      first_lines[entry.glyph] = line
      parsed.entries.push(entry)
    }
  }

  parsed
}

// A line may end with LF, CR LF or CR. This makes them all LF, and drops a byte-order mark.
fn with_plain_ends(file: [u8]) -> List<u8> {
  (file.strip_prefix(byte_order_mark) else file).replace("\r\n", "\n").replace("\r", "\n")
}

// Blank lines and comments are ignored, even a comment that isn't UTF-8. One with a rarer kind of
// line break inside it isn't, since an editor may show what follows that as an entry.
fn is_ignored(bytes: [u8]) -> Bool {
  text = bytes.utf8_lossy()
  content = unicode.trim(text)
  content.is_empty() or (content.starts_with("#") and not content.char_list().any(is_rare_break))
}

fn is_rare_break(char: Char) -> Bool {
  char is '\u{b}' | '\u{c}' | '\u{85}' | '\u{2028}' | '\u{2029}'
}

fn parse_entry(line: Size, bytes: [u8]) -> Entry {
  text = bytes.utf8() else fail Fault.not_utf8
  if text.char_list().any(char => char != '\t' and char.is_unsafe_to_print()) {
    fail Fault.control_character
  }

  // A Chinese keyboard layout types the wide bar.
  fields = text.replace("｜", "|").split('|').map(field => unicode.words(field).join(" "))
  [character, reading, meaning, parts] = fields else fail Fault.field_count(fields.size)
  characters = glyphs(character)
  [glyph] = characters else fail Fault.not_one_character
  if meaning.is_empty() { fail Fault.no_meaning }

  Entry { line, glyph, reading, meaning, parts: glyphs(parts) }
}

// Spaces between the glyphs are optional.
fn glyphs(field: Str) -> List<Text> {
  var found = List<Text>()
  for word in field.words() {
    for glyph in unicode.graphemes(word) {
      if unicode.display_width(glyph) == 0 { fail Fault.invisible_character }
      found.push(glyph)
    }
  }

  found
}
