#!/usr/bin/env python3
"""Runs the built program on files with about as many characters as Unicode has Chinese ones."""
import contextlib, fcntl, os, pty, select, struct, subprocess, termios, time, unicodedata

PROGRAM = os.environ["PROGRAM"]
COUNT = 100_000
END = "\x1b[F"

BLOCKS = [range(0x20000, 0x2FFFE), range(0x30000, 0x3FFFE)]
GLYPHS = [chr(code) for block in BLOCKS for code in block][:COUNT]


def write(name, parts_of, signs_of=lambda n: ""):
    with open(name, "w", encoding="utf-8") as file:
        for n, glyph in enumerate(GLYPHS):
            parts = " ".join(GLYPHS[part] for part in parts_of(n))
            file.write(f"{glyph} | | number {n}. | {signs_of(n)}{parts}\n")
    return name


def play(file, steps):
    """Types each step's keys, and waits for its text to be drawn."""
    terminal, far_end = pty.openpty()
    fcntl.ioctl(terminal, termios.TIOCSWINSZ, struct.pack("HHHH", 30, 120, 0, 0))
    child = subprocess.Popen([PROGRAM, "--no-starter", file], stdin=far_end, stdout=far_end)
    os.close(far_end)
    try:
        for keys, text in steps:
            os.write(terminal, keys.encode())
            drawn, deadline = b"", time.monotonic() + 30
            while text.encode() not in drawn:
                assert time.monotonic() < deadline, f"{file}: {keys!r} didn't show {text!r}"
                if select.select([terminal], [], [], 1)[0]:
                    drawn += os.read(terminal, 1 << 16)

        os.write(terminal, b"q")
        with contextlib.suppress(OSError):  # Reading fails once the program has gone.
            while select.select([terminal], [], [], 30)[0] and os.read(terminal, 1 << 16):
                pass
        assert child.wait(30) == 0
    finally:
        child.kill()


# Each character is two of the one before, so the last has 2^99999 of the first.
play(write("deep.txt", lambda n: [n - 1, n - 1] if n else []), [
    ("", f"Candidates ({COUNT})"),
    ("\r", "Picked (1)"),
    ("\r\r", f"Candidates ({COUNT - 2})"),
    ("\t" + END, f"number {COUNT - 1}."),
    ("\t" + END, "(as above)"),
])

# The first character is made of all the others.
play(write("wide.txt", lambda n: [] if n else range(1, COUNT)), [
    ("", f"Parts ({COUNT - 1})"),
    ("/number 777.\r", "Candidates (2)"),
    ("\r", "Candidates (1)"),
])

# The same, but with twins at the two ends of the palette.
with open("twins.txt", "w", encoding="utf-8") as file:
    file.write(f"全 | | all | 口 {' '.join(GLYPHS)} 囗\n口 | | mouth |\n")
    file.writelines(f"{glyph} | | number {n}. |\n" for n, glyph in enumerate(GLYPHS))
    file.write("囗 | | enclosure |\n")
play("twins.txt", [
    ("", "enclosure"),
    ("/enclosure\x1b[C\r", "Picked (1)"),
    ("/mouth", "No part by that name"),  # 口 is what was added, and it's there only once.
    ("\t", "Bksp"),
])

# Every part is an exact match, and only the last has the marks that are typed.
with open("tones.txt", "w", encoding="utf-8") as file:
    file.write(f"全 | | all | {' '.join(GLYPHS)} 吕\n")
    file.writelines(f"{glyph} | lù, lǜ | number {n}. |\n" for n, glyph in enumerate(GLYPHS))
    file.write("吕 | lǚ | spine; backbone |\n")
play("tones.txt", [("", f"Parts ({COUNT + 1})"), ("/lǚ\r", "backbone")])

# Every line has its parts where its meaning goes.
with open("misplaced.txt", "w", encoding="utf-8") as file:
    file.writelines(f"{glyph} | | ⿰木木 |\n" for glyph in GLYPHS)
check = subprocess.run([PROGRAM, "--check", "misplaced.txt"], capture_output=True, timeout=60)
assert check.returncode == 1 and check.stdout.count(b"begins with the sign") == COUNT

# Each character is two of the one before, side by side, so the first is left and right in them all.
play(write("deep_signs.txt", lambda n: [n - 1, n - 1] if n else [], lambda n: "⿰" if n else ""), [
    ("", f"Candidates ({COUNT})"),
    ("\rw", f"Candidates ({COUNT - 1})"),
    ("\rw", f"Candidates ({COUNT - 2})"),
    ("w", f"Candidates ({COUNT - 1})"),
    ("\t" + END, f"number {COUNT - 1}."),
    ("\t" + END, "(right)"),
])

# The first character is all the others, under signs that are nested as deeply as they can be.
nested = "⿴" + "⿱" * (COUNT - 3)
play(write("wide_signs.txt", lambda n: [] if n else range(1, COUNT), lambda n: "" if n else nested), [
    ("", f"Parts ({COUNT - 1})"),
    ("/number 777.\r", "Candidates (2)"),
    ("w", "(top)"),
    ("\t\t" + END, "(inside)"),
])

# All the characters are in one circle.
ring = write("ring.txt", lambda n: [n - 1])
play(ring, [("", f"{COUNT:,} problems"), ("p" + END, f"line {COUNT}:")])
check = subprocess.run([PROGRAM, "--check", ring], capture_output=True, timeout=60)
assert check.returncode == 1 and check.stdout.count(b"is circular") == COUNT

# Each character's part is a variant of itself, with no entry. Some of the characters are
# compatibility forms, which have a look-alike on an earlier line.
first_of, expected = {}, []
with open("alike.txt", "w", encoding="utf-8") as file:
    for line, glyph in enumerate(GLYPHS, 1):
        file.write(f"{glyph} | | thing | {glyph}\ufe00\n")
        first = first_of.setdefault(unicodedata.normalize("NFKC", glyph), glyph)
        expected.append(f"line {line}: {glyph} has the part {glyph}\ufe00 (U+{ord(glyph):X} U+FE00), "
                        f"which has no entry; it isn't {first} (U+{ord(first):X})")
check = subprocess.run([PROGRAM, "--check", "alike.txt"], capture_output=True, timeout=60)
assert check.returncode == 1 and check.stdout.decode().splitlines() == expected
play("alike.txt", [("", f"{COUNT:,} problems"), ("p" + END, f"(U+{ord(GLYPHS[-1]):X})")])
