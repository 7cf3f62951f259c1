// Reads a file of characters, which has a line for each:
//
//     杏 | xìng | apricot | ⿱木口
//
// Each line is judged by itself, so a broken one can't spoil another.
import unicode
import ./meanings
import ./problems { Fault, Problem }
import ./signs { Field, WrittenPart }

// A glyph is one character as a person sees it, which may be several code points.
pub data Entry {
  line: Size,
  glyph: Text,
  reading: Text,
  meaning: Text,
  parts: List<WrittenPart>,
  has_misfit_signs: Bool = false,
}

// The entries are in the file's order.
pub data Parsed { entries: List<Entry>, problems: List<Problem> }

// What one line says, taken by itself.
type Content = ignored | broken(Fault) | readable(Entry)

const byte_order_mark = "\u{feff}"

pub fn parse(file: [u8]) -> Parsed {
  spec lines = lines_in(without_byte_order_mark(file))
  claim result.entries.all_distinct(entry => entry.glyph)

  // No line is lost without a word.
  claim every index in 0..lines.size {
    is_accounted_for(result, index + 1, read_line(index + 1, lines[index]))
  }

  // Each entry is what its line says, and no line is reported wrongly.
  claim every entry in result.entries {
    1 <= entry.line <= lines.size
      and read_line(entry.line, lines[entry.line - 1]) == :readable(entry)
  }

  claim every problem in result.problems {
    1 <= problem.line <= lines.size
      and is_deserved(result.entries, problem, read_line(problem.line, lines[problem.line - 1]))
  }

  // An entry whose signs don't fit is kept, and reported too.
  claim every entry in result.entries {
    if entry.has_misfit_signs { result.problems.any(problem => says_misfit(problem, entry)) }
  }

  // One line by itself can't show that a part is unknown.
  claim every problem in result.problems { problem.fault is not :unknown_part(_, _, _) }

  var parsed = Parsed { entries: [], problems: [] }, first_lines = Map<Text, Size>()
  for index, bytes in split_lines(without_byte_order_mark(file)) {
    invariant every entry in parsed.entries { first_lines.get(entry.glyph) == entry.line }
    invariant every glyph, first in first_lines {
      first <= index and parsed.entries.any(entry => entry.glyph == glyph and entry.line == first)
    }

    invariant every problem in parsed.problems {
      1 <= problem.line <= index
        and is_deserved(parsed.entries, problem, read_line(problem.line, lines[problem.line - 1]))
    }

    invariant every problem in parsed.problems { problem.fault is not :unknown_part(_, _, _) }

    line = index + 1
    match take read_line(line, bytes) {
      :ignored => {}
      :broken(fault) => parsed.problems.push(Problem { line, fault })
      :readable(entry) => if first_lines.get(entry.glyph) is some(first_line) {
        parsed.problems.push(Problem { line, fault: :duplicate(entry.glyph, first_line) })
      } else {
        first_lines[entry.glyph] = line
        if entry.has_misfit_signs {
          parsed.problems.push(Problem { line, fault: :misfit_signs(entry.glyph) })
        }

        parsed.entries.push(entry)
      }
    }
  }

  parsed
}

spec fn is_accounted_for(parsed: Parsed, line: Int, content: Content) -> Bool {
  match content {
    :ignored => true
    :broken(fault) =>
      parsed.problems.any(problem => problem.line == line and problem.fault == fault)
    :readable(entry) => parsed.entries.has(entry)
      or parsed.problems.any(problem => problem.line == line and problem.fault is :duplicate(_, _))
  }
}

spec fn is_deserved(kept: [Entry], problem: Problem, content: Content) -> Bool {
  match content {
    :ignored => false
    :broken(fault) => problem.fault == fault
    :readable(entry) => if problem.fault is :duplicate(glyph, first_line) {
      glyph == entry.glyph
        and first_line < problem.line
        and kept.any(first => first.glyph == glyph and first.line == first_line)
    } else {
      says_misfit(problem, entry) and entry.has_misfit_signs and kept.has(entry)
    }
  }
}

spec fn says_misfit(problem: Problem, entry: Entry) -> Bool {
  problem.line == entry.line and problem.fault is :misfit_signs(glyph) and glyph == entry.glyph
}

fn without_byte_order_mark(file: [u8]) -> [u8] { file.strip_prefix(byte_order_mark) else file }

// A line ends with LF, CR LF or CR.
spec fn lines_in(file: [u8]) -> [[u8]] {
  claim every line in result { not line.has('\n') and not line.has('\r') }
  decreases file.size

  end = file.find_where(byte => byte == '\n' or byte == '\r') else return [file]
  next = if file[end] == '\r' and file.get(end + 1) == '\n' { end + 2 } else { end + 1 }
  [file[..end]] + lines_in(file[next..])
}

fn split_lines(file: [u8]) -> List<[u8]> {
  claim result == lines_in(file)

  var lines = List<[u8]>(), rest = file
  while rest.find_where(byte => byte is '\n' | '\r') is some(end) {
    invariant lines + lines_in(rest) == lines_in(file)

    lines.push(rest[..end])
    rest = rest[end..].strip_prefix("\r\n") else rest[end + 1..]
  }

  lines.push(rest)
  lines
}

fn read_line(line: Size, bytes: [u8]) -> Content {
  claim if result is :readable(entry) { entry.line == line }
  claim result is not :broken(:unknown_part(_, _, _))

  if is_ignored(bytes) { return :ignored }
  entry = parse_entry(line, bytes.trim()) catch fault { return :broken(fault) }
  :readable(entry)
}

// Blank lines and comments are ignored, even a comment that isn't UTF-8. One with a rarer kind of
// line break inside it isn't, since an editor may show what follows that as an entry.
fn is_ignored(bytes: [u8]) -> Bool {
  text = bytes.utf8_lossy()
  content = unicode.trim(text)
  content.is_empty() or (content.starts_with("#") and not content.char_list().any(is_rare_break))
}

fn is_rare_break(char: Char) -> Bool {
  char is '\u{b}' | '\u{c}' | '\u{85}' | '\u{2028}' | '\u{2029}'
}

fn parse_entry(line: Size, bytes: [u8]) -> Entry {
  claim if succeeds { result.line == line }

  text = bytes.utf8() else fail Fault.not_utf8
  if text.char_list().any(char => char != '\t' and char.is_unsafe_to_print()) {
    fail Fault.control_character
  }

  // A Chinese keyboard layout types the wide bar.
  fields = text.replace("｜", "|").split('|').map(field => unicode.words(field).join(" "))
  [character, reading, meaning, pieces] = fields else fail Fault.field_count(fields.size)
  characters = glyphs(character)
  [glyph] = characters else fail Fault.not_one_character
  if meanings.senses(meaning).is_empty() { fail Fault.no_meaning }

  Field { parts, has_misfit_signs } = signs.read_field(glyphs(pieces))

  // This comes last, since any other reason is reported in its place.
  if meanings.first_visible_glyph(meaning) is some(first) and signs.is_sign(first) {
    fail Fault.sign_for_meaning(first)
  }

  Entry { line, glyph, reading, meaning, parts, has_misfit_signs }
}

// Spaces between the glyphs are optional.
fn glyphs(field: Str) -> List<Text> {
  var found = List<Text>()
  for word in field.words() {
    for glyph in unicode.graphemes(word) {
      if has_invisible_end(glyph) { fail Fault.invisible_character }
      found.push(glyph)
    }
  }

  found
}

// Such a glyph looks blank, or like another one. A variation selector isn't counted, since it's
// there to choose a shape.
fn has_invisible_end(glyph: Str) -> Bool {
  last = glyph.char_list().last_where(char => not is_variation_selector(char)) else return true
  unicode.is_default_ignorable(last) or unicode.display_width(glyph) == 0
}

pub fn is_variation_selector(char: Char) -> Bool {
  char is '\u{180b}'..='\u{180d}' | '\u{180f}' | '\u{fe00}'..='\u{fe0f}' | '\u{e0100}'..='\u{e01ef}'
}
