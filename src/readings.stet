// A character's reading may list several, as "xíng, háng" does. A name matches them whatever its
// marks, which only say which of the matches was meant. The marks are the four tones and ü's dots.
import unicode

// What a typed name says of the reading that's wanted. Each text is as `spelling` gives it.
pub type Marks = unmarked | in_any_tone(Text) | with_tone(Text)

pub fn marks_of(typed: Str) -> Marks {
  spelled = spelling(typed)
  if spelled.chars.any(is_tone_mark) { return :with_tone(spelled) }
  if spelled.contains("u\u{308}") { :in_any_tone(spelled) } else { :unmarked }
}

pub fn Marks.ask_for(self, reading: Str) -> Bool {
  match self {
    :unmarked => false
    :in_any_tone(wanted) => has(without_tones(spelling(reading)), wanted)
    :with_tone(wanted) => has(spelling(reading), wanted)
  }
}

// Whether the text is the whole reading, or one of several.
pub fn has(reading: Str, wanted: Str) -> Bool {
  wanted == reading or unicode.split_where(reading, is_separator).has(wanted)
}

fn is_separator(char: Char) -> Bool { char is ' ' | ',' | ';' | '/' | '，' | '；' | '、' }

// Like text_search.fold, but each accent is kept, as a code point of its own.
fn spelling(text: Str) -> Text { unicode.fold_full(unicode.nfkd(text)) }

fn is_tone_mark(char: Char) -> Bool { char is '\u{304}' | '\u{301}' | '\u{30c}' | '\u{300}' }

fn without_tones(spelled: Str) -> Text { unicode.split_where(spelled, is_tone_mark).join("") }
