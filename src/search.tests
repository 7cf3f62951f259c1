import ./linking
import ./samples {
  Choice, Glyph, Line, glyphs_of, id_of, model_candidates, model_palette, nth_glyph, orchard,
}

fn picking(file: Str, parts: Str) -> Search {
  var search = Search.new(linking.load(file, "").dictionary)
  for part in parts.chars { expect search.add(id_of(search.known.value, "{part}")) }
  search
}

fn Search.listed(self) -> Text { glyphs_of(@known.value, @candidates) }
fn Search.offered(self) -> Text { glyphs_of(@known.value, @palette) }

test "at first every entry is listed, simplest first, and every part is offered, commonest first" {
  search = picking(orchard, "")
  expect search.listed() == "木口士山杏林吉品森桔" and search.offered() == "木口林吉士"
}

test "a tree and a mouth are found at any depth" {
  search = picking(orchard, "木口")
  expect search.listed() == "杏桔" and search.offered() == "吉士"
}

test "a part that's picked again has to be there again" {
  expect picking(orchard, "木").listed() == "木杏林森桔"
  expect picking(orchard, "木木").listed() == "林森"
  expect picking(orchard, "木木木").listed() == "森"
  expect picking(orchard, "木木木").offered() == "林"
}

test "a part that would leave nothing is refused" {
  var search = picking(orchard, "木木")
  expect not search.add(id_of(search.known.value, "口")) and search.listed() == "林森"
}

test "any pick can be dropped" {
  var search = picking(orchard, "木口士")
  search.drop(0)
  expect search.listed() == "吉桔"
  search.clear()
  expect search.picks.is_empty() and search.candidates.size == 10
}

test "a part with no entry can be picked, but isn't a candidate" {
  expect picking("林 | lín | woods | 木 木", "木").listed() == "林"
}

test "an empty file has no candidates and no parts" {
  expect picking("", "").listed() == "" and picking("", "").offered() == ""
}

test "a part is found thousands of levels down" {
  expect picking(samples.tower(3000, 1), "{nth_glyph(0)}").candidates.size == 3001
}

test "a part that's there 2^200 times can be counted" {
  search = picking(samples.tower(200, 2), "{nth_glyph(0)}".repeat(5))
  expect search.candidates.size == 198 and search.listed().starts_with("{nth_glyph(3)}")
}

test "a place is decided by a sign thousands of levels above or below" {
  top = nth_glyph(3000)
  file = "{nth_glyph(0)} | | level 0 | ⿱木？\n{samples.tower(3000, 1)}全 | | all | ⿰？{top}"
  var search = picking(file, "木")
  search.move_on(0)
  expect search.picks[0].place == :right and search.listed() == "全"
  search.move_on(0)
  expect search.picks[0].place == :top and search.candidates.size == 3002
}

test "one occurrence may answer for two places, if there are two in all" {
  var search = picking("林 | | woods | ⿻⿰⿱木？？木\n杜 | | pear | ⿰⿱木？？", "木木")
  search.move_on(0)
  search.move_on(1)
  expect search.picks.map(pick => pick.place) == [:left, :top] and search.listed() == "林"
}

fn names(glyphs: [Glyph]) -> List<Text> { glyphs.map(glyph => "{glyph.name}") }

type Step = add(u8) | drop(u8) | move_on(u8)
type Steps = List<Step> where it.size <= 12

fn expect_as_modeled(lines: [Line], steps: [Step]) {
  var search = picking(samples.file_of(lines), ""), picks = List<Choice>()
  by_size = Set.of(lines.map(line => line.glyph))
    .keys()
    .sorted_by(whole => samples.expanded(lines, whole).size)
  for step in steps {
    offers = model_palette(lines, picks)
    match step {
      :add(choice) => if not offers.is_empty() {
        part = offers[choice % offers.size]
        expect search.add(id_of(search.known.value, part.name))
        picks.push(Choice { part })
      }
      :drop(choice) => if not picks.is_empty() {
        search.drop(choice % picks.size)
        picks.remove(choice % picks.size)
      }
      :move_on(choice) => if not picks.is_empty() {
        index = choice % picks.size
        search.move_on(index)
        samples.model_move_on(lines, edit picks, index)
      }
    }

    characters = search.known.characters
    expect search.picks.map(pick => (characters[pick.part].glyph[..], pick.place?.name else ""))
      == picks.map(pick => (pick.part.name, pick.place[..]))

    possible = model_candidates(lines, picks)
    certain = model_candidates(lines, picks, allows_unknown: false)
    expect search.candidates.map(id => characters[id].glyph) == names(
      by_size.filter(whole => certain.has(whole))
        + by_size.filter(whole => possible.has(whole) and not certain.has(whole))
    )
    expect search.palette.map(id => characters[id].glyph).sorted()
      == names(model_palette(lines, picks))
  }
}

test "the candidates and the palette agree with the model" (lines: List<Line>, steps: Steps) {
  expect_as_modeled(lines, steps)
}

// Most random lines are cut as circular, which leaves few deep trees and few repeats.
test "so they do in deep trees, as two picks go through their places" (
  drawn: [Line; 6],
  first: u8,
  second: u8,
  steps: Steps,
) {
  lines = List.filled_by(drawn.size, at => Line {
    glyph: Glyph.all[at],
    parts: if at == 0 { [] } else { drawn[at].parts.map(part => Glyph.all[Int(part) % at]) },
    signs: drawn[at].signs,
  })

  turns: List<Step> = [:move_on(0), :move_on(1), :move_on(1), :move_on(0)]
  expect_as_modeled(lines, [Step.add(first), :move_on(0), :add(second)] + turns + turns + steps)
}

test "until a place is given, signs make no difference" (lines: List<Line>, choices: [u8; 4]) {
  var signed = picking(samples.file_of(lines), "")
  var plain = picking(samples.file_of(lines.map(line => Line { ..line, signs: :plain })), "")
  for choice in choices {
    expect signed.listed() == plain.listed() and signed.offered() == plain.offered()
    if plain.palette.is_empty() { break }
    at = choice % plain.palette.size
    expect signed.add(signed.palette[at]) and plain.add(plain.palette[at])
  }
}

test "both lists are in the model's order, and ties go by the lines" (lines: List<Line>) {
  search = picking(samples.file_of(lines), "")
  listed = Set.of(lines.map(line => line.glyph)).keys()
  expect search.listed()
    == names(listed.sorted_by(whole => samples.expanded(lines, whole).size)).join("")

  // Parts with no entry come after those with one, in the order that they're first named.
  named = Set.of(listed + listed.flat_map(whole => samples.written_parts(lines, whole))).keys()
  counts =
    named.map(part => (part, listed.count(whole => samples.kept_parts(lines, whole).has(part))))
  offered = counts.filter(((_, count)) => count > 0).sorted_by(((_, count)) => -count)
  expect search.offered() == names(offered.map(((part, _)) => part)).join("")
}

test "in a tie, the user's lines come before the starter's" {
  known = linking.load("山 | shān | hill |\n一 | yī | one |", orchard).dictionary
  expect Search.new(known).listed().starts_with("山一木口士")
}
