// The list of problems on the screen, and how a faulty file behaves there.
import ./keys { end, enter, escape, right }
import ./samples { orchard }
import ./screens { Screen, text_after, texts_in, with_starter }

test "problems are announced and listed, and the rest of the file still works" {
  var screen = Screen("oops\n回 | huí | return | 回 口\n{orchard}")
  expect screen.press("").text().contains("Your file has 2 problems.")
  listed = screen.press("p").text()
  expect listed.contains("line 1: skipped") and listed.contains("line 2: 回 is circular")
  expect not screen.press(escape).text().contains("line 1")
  expect screen.press("{right}{enter}").text().contains("回 huí    return")
    and screen.picks() == "口"
}

test "a line with its parts for a meaning leaves the starter's entry, and the next line works" {
  var screen = with_starter(samples.misplaced)
  expect texts_in(screen.pick("木木"), "Candidates")[0] == "林 lín    woods"
  expect screen.candidates() == "林森"
  _ = screen.press("c")
  _ = screen.pick("木日")
  expect screen.candidates() == "杳香"
}

test "the last of many problems can be reached, and a sound file has no notice" {
  expect text_after("p{end}", "oops\n".repeat(99)).contains("line 99:")
  expect not text_after("p").contains("roblem")
}

test "a look-alike is told apart in the list of problems, and stays apart in the search" {
  var screen = with_starter("杰 | jié | hero | \u{2f4a} 灬", (each(60, 80, 120), 24))
  report = "line 1: 杰 has the part \u{2f4a} (U+2F4A), which has no entry; it isn't 木 (U+6728)"
  rows = texts_in(screen.press("p"), "Problems")
  expect rows[..rows.size - 1].join(" ").words().list() == report.words().list()

  _ = screen.press(escape)
  _ = screen.pick("木")
  expect screen.candidates().contains("林") and not screen.candidates().contains("杰")
  _ = screen.press("c/no entry{enter}")
  expect screen.picks() == "\u{2f4a}" and screen.candidates() == "杰"
}

test "a report that wraps can be read to its end, as the last of many" {
  var screen = with_starter("{"oops\n".repeat(99)}杰 | jié | hero | \u{2f4a}")
  _ = screen.press("p")
  expect screen.press(end).text().contains("(U+6728)")
}

test "a blank parts field leaves no parts, whatever the starter set or the meaning says" {
  var screen = with_starter(samples.without_parts)
  expect texts_in(screen.press("/water"), "Parts")[0] == "No part by that name can be added."
  _ = screen.press(escape)
  _ = screen.press("/three drops{enter}")
  expect screen.candidates() == "氵酒汁洋淡河湖"
  _ = screen.press("c")
  _ = screen.pick("⺮")
  expect screen.candidates() == "⺮箱"
}

test "a radical symbol is a separate part, with a line of its own or without" {
  var screen = with_starter(samples.radical_symbols)
  _ = screen.press("/tree")
  expect screen.shown_parts() == "木\u{2f4a}"
  _ = screen.press("{right}{enter}")
  expect screen.candidates() == "\u{2f4a}杰"
  _ = screen.press("c")
  _ = screen.pick("马")
  expect screen.candidates() == "马吗妈"
}

test "both of my lines on a circle are cut and listed, and the starter's line is whole" {
  var screen = with_starter(samples.tree_of_woods, picks: "林")
  expect screen.candidates() == "林森"
  _ = screen.pick("木")
  expect screen.candidates() == "森"
  expect texts_in(screen.press("p"), "Problems")[..3].map(row => row.trim()) == [
    "line 1: 木 is circular, so its part 林 is left out",
    "line 2: 林 is circular, so its part 木 is left out",
    "",
  ]
}
