// These tests run the real main on a fake terminal. Time is simulated, so waiting takes no time.
import sockets { FakeSignals }
import system { FakeDisk, FakeEnv, FakeLog, FakeStdin, FakeStdout }
import unix { FakeTerminal }
import ./keys { ctrl_c, enter }
import ./samples

with Env = FakeEnv.new(),
  Fs, Disk = FakeDisk.new(),
  Log = FakeLog.new(),
  Signals = FakeSignals.new(),
  Stdin = FakeStdin { input: [], stays_open: true },
  Stdout, Console = FakeStdout.new(),
  Terminal = FakeTerminal.new()

test "q quits, and the terminal is put back" {
  // If the q were lost, the program would rightly keep running.
  run_as_written()
  Stdin.after(1s, enter)
  Stdin.after(2s, "q")
  expect main() == 0 and Terminal.mode is :normal
  expect Stdout.out.contains("Picked (1)")
}

test "q quits with 0 while the list of problems is open" {
  run_as_written()
  Env.arguments = ["mine.txt"]
  Fs.files["mine.txt"] = copy samples.tree_of_woods.bytes
  Stdin.after(1s, "p")
  Stdin.after(2s, "q")
  expect main() == 0 and Stdout.out.contains("Problems in your file")
}

test "Ctrl-C isn't a success" {
  run_as_written()
  Stdin.after(1s, ctrl_c)
  expect main() == 130
}

test "the terminal is put back after SIGTERM" {
  run_as_written()  // If the signal were lost, the program would rightly keep running.
  Signals.after(1s, :term)
  _ = main()
  expect Terminal.mode is :normal and Signals.exit_signal == :term
}

test "it says so if there's no terminal" {
  Terminal.attached = false
  expect main() == 2 and Log.lines.any(line => line.contains("can't use the terminal"))
}

test "a file adds to the starter set, or stands alone" {
  run_as_written()
  Fs.files["mine.txt"] = copy "森 | sēn | jungle |\n龘 | dá | dragons |".bytes
  is_alone = each(false, true)
  Env.arguments = if is_alone { ["mine.txt", "--no-starter"] } else { ["mine.txt"] }
  Stdin.after(1s, "q")
  count = if is_alone { 2 } else { linking.load("", starter.file).dictionary.size() + 1 }
  expect main() == 0 and Stdout.out.contains("Candidates ({count})")
  expect Stdout.out.contains("jungle")
}

test "a file that's missing is an error" {
  run_as_written()
  Env.arguments = ["mine.txt"]
  expect main() == 2 and Log.lines.any(line => line.contains("mine.txt"))
}

test "--no-starter needs a file" {
  run_as_written()
  Env.arguments = ["--no-starter"]
  expect main() == 2
}

test "--check lists the problems, and needs no terminal" {
  run_as_written()
  Terminal.attached = false
  Env.arguments = ["--check", "mine.txt"]
  Fs.files["mine.txt"] = copy "呆 | dāi | dull | 口 木".bytes
  expect main() == 0 and Stdout.out == ""

  Fs.files["mine.txt"] = copy "呆 | dāi | dull | 口 呆".bytes
  expect main() == 1 and Stdout.out == "line 1: 呆 is circular, so its part 呆 is left out\n"
}

test "--check reads past a comment in a file whose lines end in CR" {
  run_as_written()
  Env.arguments = ["--check", "mine.txt"]
  Fs.files["mine.txt"] = copy "# Mine\r呆 | dāi | dull | 口 呆\r".bytes
  expect main() == 1 and Stdout.out == "line 2: 呆 is circular, so its part 呆 is left out\n"
}

fn checked(file: Str, options: [Text]) -> (u8, Text) {
  run_as_written()
  Env.arguments = options + ["--check", "mine.txt"]
  Fs.files["mine.txt"] = copy file.bytes
  code = main()
  (code, Stdout.out.utf8_lossy())
}

test "--check tells a part with no entry from its look-alike in the starter set" {
  (part, codes) = each(("\u{2f4a}", "U+2F4A"), ("木\u{fe00}", "U+6728 U+FE00"))
  expect checked("杰 | jié | hero | {part} 灬", [])
    == (1, "line 1: 杰 has the part {part} ({codes}), which has no entry; it isn't 木 (U+6728)\n")
}

test "--check gives no code points if no look-alike has an entry" {
  report = """
    line 1: 杰 has the part \u{2f4a}, which has no entry
    line 1: 杰 has the part 灬, which has no entry
    """
  expect checked("杰 | jié | hero | \u{2f4a} 灬", ["--no-starter"]) == (1, "{report}\n")
}

test "--check names the look-alike when that's the rare one" {
  expect checked("\u{2f4a} | mù | tree |\n林 | lín | woods | 木 木", ["--no-starter"])
    == (1, "line 2: 林 has the part 木 (U+6728), which has no entry; it isn't \u{2f4a} (U+2F4A)\n")
}

test "--check has nothing to say of signs that fit, or of a question mark" {
  expect checked(samples.published, []) == (0, "")
}

test "--check reports signs that don't fit, and a circular piece" {
  report = """
    line 3: 杏 has signs that don't fit its parts, so their places are unknown
    line 4: 呆 is circular, so its part 呆 is left out
    """
  expect checked(samples.missigned, ["--no-starter"]) == (1, "{report}\n")
}

test "--check reports parts that are written in the meaning's field" {
  report = """
    line 1: skipped, as its meaning begins with the sign ⿱; the parts go in the fourth field
    line 2: skipped, as its meaning begins with the sign ⿰; the parts go in the fourth field
    """
  expect checked(samples.misplaced, []) == (1, "{report}\n")
}

test "--check has nothing to say of blank parts, or of a plain list for a meaning" {
  expect checked(samples.without_parts, []) == (0, "")
}

test "--check passes over a look-alike with a line, and names none that NFKC doesn't join" {
  expect checked(samples.radical_symbols, [])
    == (1, "line 3: 骑 has the part \u{2ee2}, which has no entry\n")
}

test "--check with no file prints nothing" {
  run_as_written()
  Env.arguments = ["--check"]
  expect main() == 0 and Stdout.out == ""
}
