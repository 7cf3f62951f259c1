import unicode
import ./places
import ./problems { Fault }
import ./samples { Glyph, Line, file_of, glyphs_of, id_of, orchard }
import ./ways

fn Loaded.character(self, glyph: Str) -> Character {
  @dictionary.characters[id_of(@dictionary, glyph)]
}

fn Loaded.parts(self, glyph: Str) -> Text { glyphs_of(@dictionary, @character(glyph).part_ids()) }

fn Loaded.messages(self) -> List<Text> { @problems.map(problem => problem.message()) }

test "a part may be defined after the character that uses it" {
  loaded = load(orchard, "")
  expect loaded.problems.is_empty() and loaded.dictionary.size() == 10
  expect loaded.parts("森") == "木林" and loaded.parts("品") == "口口口"
  expect loaded.character("木").name() == "tree"
}

test "an unknown part is reported once, and stays in its character" {
  loaded = load("哭 | kū | cry | 口 口 犬\n犬 | quǎn | dog |", "")
  expect loaded.messages() == ["line 1: 哭 has the part 口, which has no entry"]
  expect loaded.parts("哭") == "口口犬" and loaded.character("口").name() == "(no entry)"
}

test "a circular entry loses only the parts that lead back to it" {
  loaded = load(
    "甲 | jiǎ | first | 乙 口\noops\n乙 | yǐ | second | 甲\n丙 | bǐng | third | 甲 丙",
    orchard,
  )
  expect loaded.problems.map(problem => problem.line) == [1, 2, 3, 4]
  expect loaded.messages()[0] == "line 1: 甲 is circular, so its part 乙 is left out"
  expect loaded.parts("甲") == "口" and loaded.parts("乙") == "" and loaded.parts("丙") == "甲"
}

test "cutting a circular part leaves the others' places as they were" {
  loaded = load("呆 | dāi | dull | ⿳口呆木\n困 | kùn | sleepy | 困 木", orchard)
  expect loaded.parts("呆") == "口木"
  expect loaded.character("呆").parts.map(part => part.placement.known_places())
    == [[:top], [:bottom]]
  expect loaded.character("困").parts.map(part => part.placement) == [places.anywhere]
}

test "a sign or a question mark is never a part, even if it has a line" {
  loaded =
    load("⿸ | | sign |\n？ | | mark |\n右 | yòu | right | ⿸？口\n左 | zuǒ | left | ⿸?", orchard)
  expect loaded.problems == [Problem { line: 4, fault: :misfit_signs("左") }]
  expect loaded.parts("右") == "口" and loaded.parts("左") == ""
}

test "the user's entry replaces the starter's, even inside other characters" {
  loaded = load("士 | shì | knight | 十 一\n十 | shí | ten |\n一 | yī | one |", orchard)
  expect loaded.problems.is_empty() and loaded.dictionary.size() == 12
  expect loaded.dictionary.characters[loaded.character("吉").parts[0].id].meaning == "knight"
}

test "a circle through the starter set is cut at the user's line" {
  loaded = load("木 | mù | tree | 森", orchard)
  expect loaded.messages() == ["line 1: 木 is circular, so its part 森 is left out"]
  expect loaded.parts("森") == "木林" and loaded.parts("林") == "木木"
}

test "exactly the faulty lines are reported, and all the rest is kept" (lines: List<Line>) {
  loaded = load(file_of(lines), "")
  for index, line in lines {
    is_repeat = lines[..index].any(earlier => earlier.glyph == line.glyph)
    is_circular = line.parts.any(part => samples.leads_to(lines, part, line.glyph))
    has_unknown = line.parts.any(part => lines.all(other => other.glyph != part))
    expect loaded.problems.any(problem => problem.line == index + 1)
      == (is_repeat or is_circular or has_unknown or ways.is_misfit(line.parts_field()))
    if is_repeat { continue }
    expect loaded.parts(line.glyph.name)
      == samples.kept_parts(lines, line.glyph).map(part => part.name).join("")
    expect loaded.character(line.glyph.name).status == if is_circular { :circular } else { :sound }
  }
}

test "any file can be laid over the starter set" (lines: List<Line>) {
  starter = "a | | one |\nb | | two | a a\nc | | three | b a\nd | | four | c"
  loaded = load(file_of(lines), starter)
  if lines.all(line => line.glyph is not :c) { expect loaded.parts("c") == "ba" }
}

table Layout | bar: Str | space: Str {
  spaced     | " | "    | " "
  tight      | "|"      | " "
  tabbed     | "\t|\t"  | " \t"
  wide       | "｜"     | "\u{3000}"
}

type Flaw =
  | not_utf8
  | control
  | short
  | long
  | two_glyphs
  | invisible
  | no_meaning
  | sign_for_meaning

type Written = readable(Line, Layout) | broken(Line, Flaw) | comment(Line) | blank

fn Written.bytes(self, number: Int) -> List<u8> {
  match self {
    :readable(line, layout) =>
      concat([line.fields(number).map(field => field.replace(" ", layout.space)).join(layout.bar)])
    :broken(line, flaw) => flaw.spoil(line.fields(number))
    :comment(line) => concat(["# ", line.fields(number).join(" | ")])
    :blank => []
  }
}

fn Flaw.spoil(self, take fields: List<Text>) -> List<u8> {
  match self {
    :not_utf8 => return concat([fields.join("|"), [u8(0xff)]])
    :control => fields[1].add("\x1b")
    :short => fields.remove(1)
    :long => fields.push("")
    :two_glyphs => fields[0].add("x")
    :invisible => fields[3].add(" \u{200b}")
    :no_meaning => fields[2] = " "
    :sign_for_meaning => fields[2].insert(0, "⿱")
  }

  concat([fields.join("|")])
}

table fault_for(flaw: Flaw) -> Fault {
  :not_utf8         => :not_utf8
  :control          => :control_character
  :short            => :field_count(3)
  :long             => :field_count(5)
  :two_glyphs       => :not_one_character
  :invisible        => :invisible_character
  :no_meaning       => :no_meaning
  :sign_for_meaning => :sign_for_meaning("⿱")
}

// The number of the line that counts for this glyph.
fn number_of(file: [Written], glyph: Glyph) -> Size? {
  1 + try file.find_where(written => written is :readable(line, _) and line.glyph == glyph)
}

// `lines` has the file's readable lines, and then the starter's.
fn model_faults(file: [Written], lines: [Line], number: Size) -> List<Fault> {
  if file[number - 1] is :broken(_, flaw) { return [fault_for(flaw)] }
  :readable(line, _) = file[number - 1] else return []
  first = number_of(file, line.glyph) else panic("it has a line")
  if first != number { return [:duplicate(line.glyph.name, first)] }

  var faults = List<Fault>()
  for part in line.parts {
    if lines.all(other => other.glyph != part) {
      faults.push_unique(:unknown_part(line.glyph.name, part.name, none))
    } else if samples.leads_to(lines, part, line.glyph) {
      faults.push_unique(:circular(line.glyph.name, part.name))
    }
  }

  if ways.is_misfit(line.parts_field()) { faults.push(:misfit_signs(line.glyph.name)) }
  faults
}

// Returns the glyph's reading, meaning and parts, or none if nothing names it.
fn model_character(file: [Written], starter: [Line], lines: [Line], glyph: Glyph) -> List<Text>? {
  if number_of(file, glyph) is some(number) {
    return Line { glyph, parts: samples.kept_parts(lines, glyph) }.fields(number)[1..]
  }

  if starter.find_where(line => line.glyph == glyph) is some(index) {
    return starter[index].fields(index + 1)[1..]
  }

  is_named = Glyph.all.any(whole => samples.written_parts(lines, whole).has(glyph))
  if is_named { ["", "", ""] } else { none }
}

fn expect_as_modeled(file: [Written], starter: [Line], line_end: Str) {
  var bytes = List<u8>(), readable = List<Line>()
  for index, written in file {
    bytes.extend(concat([written.bytes(index + 1), line_end]))
    if written is :readable(line, _) { readable.push(line) }
  }

  loaded = load(bytes, file_of(starter))
  lines = readable + starter
  var expected = List<Problem>()
  for line in 1..=file.size {
    for fault in model_faults(file, lines, line) { expected.push(Problem { line, fault }) }
  }

  expect loaded.problems == expected

  characters = loaded.dictionary.characters
  expect characters.size
    == Glyph.all.count(glyph => model_character(file, starter, lines, glyph) is not none)
  for glyph in Glyph.all {
    fields = model_character(file, starter, lines, glyph) else continue
    found = loaded.character(glyph.name)
    parts = found.parts.map(part => characters[part.id].glyph).join(" ")
    expect [found.reading, found.meaning, parts] == fields
    expect (found.status is :undefined) == lines.all(line => line.glyph != glyph)
    expect (found.status is :circular)
      == expected.any(problem => problem.fault is :circular(whole, _) and whole == glyph.name)
  }
}

test "the characters and the problems are the model's, whatever is mixed in a file" (
  file: List<Written>,
  has_starter: Bool,
) {
  starter: List<Line> = [
    Line { glyph: :d, parts: [:c] },
    Line { glyph: :a, parts: [] },
    Line { glyph: :c, parts: [:b, :a] },
    Line { glyph: :b, parts: [:a, :a] },
  ]
  expect_as_modeled(file, if has_starter { starter } else { [] }, each("\n", "\r\n", "\r"))
}

test "circles are found in every way that three characters can be each other's parts" {
  glyphs = Glyph.all[..3]
  for links in 0..1 << 9 {
    file = glyphs.map(
      glyph => Written.readable(
        Line {
          glyph,
          parts: glyphs.filter(part => (links >> (3 * Int(glyph) + Int(part))) % 2 == 1),
        },
        :spaced,
      )
    )
    expect_as_modeled(file, [], "\n")
  }
}

test "a part's name ends at a wide semicolon too, and is never blank" {
  expect load("木 | mù | tree；wood |", "").character("木").name() == "tree"
  expect load("木 | mù | ; tree |", "").character("木").name() == "tree"
  expect load("木 | mù | \u{200b} |", "").messages() == ["line 1: skipped, as it has no meaning"]
}

table Piece      | text: Str {
  word           | "w"
  semicolon      | ";"
  wide_semicolon | "；"
  space          | " "
  wide_space     | "\u{3000}"
  unseen         | "\u{200b}"
}

test "a character is named by its first visible meaning, or else reported" (pieces: List<Piece>) {
  loaded = load("木 | mù | {pieces.map(piece => piece.text).join("")} |", "")
  stretches = pieces.split_where(piece => piece is :semicolon | :wide_semicolon)
  if stretches.first_where(stretch => stretch.has(:word)) is some(first) {
    expect loaded.problems.is_empty()
    expect loaded.character("木").name()
      == unicode.words(first.map(piece => piece.text).join("")).join(" ")
  } else {
    expect loaded.problems == [Problem { line: 1, fault: :no_meaning }]
  }
}

// Those of one family look alike. The families and the code points are written out by hand, so that
// they share nothing with the code.
table Form         | glyph: Str                 | family: Int | codes: Str {
  tree             | "木"                       | 1           | "U+6728"
  radical          | "\u{2f4a}"                 | 1           | "U+2F4A"
  circled          | "\u{328d}"                 | 1           | "U+328D"
  selected         | "木\u{e0100}"              | 1           | "U+6728 U+E0100"
  selected_radical | "\u{2f4a}\u{fe00}\u{180b}" | 1           | "U+2F4A U+FE00 U+180B"
  bracketed        | "\u{322d}"                 | 2           | "U+322D"
  woods            | "林"                       | 3           | "U+6797"
  compatible       | "\u{f9f4}"                 | 3           | "U+F9F4"
  accented         | "\u{e9}"                   | 4           | "U+00E9"
  combined         | "e\u{fe0f}\u{301}"         | 4           | "U+0065 U+FE0F U+0301"
  letter           | "e"                        | 5           | "U+0065"
  wide_letter      | "\u{ff45}"                 | 5           | "U+FF45"
  capital          | "E"                        | 6           | "U+0045"
}

type Forms = List<Form> where it.size <= 4
data FormLine { whole: Form, parts: Forms, is_broken: Bool }

fn FormLine.text(self) -> Text {
  meaning = if @is_broken { "" } else { "thing" }
  "{@whole.glyph} | | {meaning} | {@parts.map(part => part.glyph).join(" ")}\n"
}

fn expect_look_alikes_named(lines: [FormLine], starter: [Form]) {
  with_entries = lines.filter(line => not line.is_broken).map(line => line.whole) + starter
  var expected = List<Text>(), seen = Set<Form>()
  for index, line in lines {
    if line.is_broken or seen.has(line.whole) { continue }
    seen.add(line.whole)
    for part in Set.of(line.parts) {
      if with_entries.has(part) { continue }
      start = "line {index + 1}: {line.whole.glyph} has the part {part.glyph}"
      expected.push(
        if with_entries.first_where(form => form.family == part.family) is some(other) {
          "{start} ({part.codes}), which has no entry; it isn't {other.glyph} ({other.codes})"
        } else {
          "{start}, which has no entry"
        }
      )
    }
  }

  loaded = load(
    lines.map(line => line.text()).join(""),
    starter.map(form => "{form.glyph} | | thing |\n").join(""),
  )
  expect loaded.messages().filter(message => message.contains("no entry")) == expected
}

test "a part with no entry is told from the first look-alike that has one" (
  lines: List<FormLine>,
  starter: Forms,
) {
  expect_look_alikes_named(lines, starter)
}

test "any two entries, in the file or the starter set, are told from any part that they resemble" {
  user = FormLine { whole: :capital, parts: [each(Form.all)], is_broken: false }
  for first in Form.all {
    for second in Form.all {
      lines = [first, second].map(whole => FormLine { whole, parts: [], is_broken: false })
      expect_look_alikes_named([user] + lines, [])
      expect_look_alikes_named([user, lines[0]], [second])
      expect_look_alikes_named([user], [first, second])
    }
  }
}
