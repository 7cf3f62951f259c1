# hanzi

This program helps a learner identify a Chinese character that they can't pronounce. You pick the parts that you can see in it, and it lists the characters that have them all, however deeply nested, with each one's reading, meaning and breakdown. It comes with a starter set of about 170 simplified characters, and you can add your own in a file.

## Looking a character up
Say that a menu has 桔, and you can see a tree (木) in it, and a mouth (口) at the bottom. Open a UTF-8 terminal with a Chinese font, 80 by 24 or larger, and build and start the program:

    stet build
    tmp/main

1. Type `/tree` and press Enter to pick 木.
2. Type `/mouth` and press Enter to pick 口. Seven characters have both, and these are the *candidates*.
3. Press `w` three times to say where the mouth is. It goes to right, top and then bottom, which leaves four.
4. Press Tab to go to Candidates, and then Down twice to reach 桔.

Details now has the answer, which is that 桔 is read jú and means tangerine. Press `q` to quit.

    ╭ Picked (2) ──────────────────────────────────────────────────────────────────╮
    │木 tree            口 mouth (bottom)                                          │
    ╰──────────────────────────────────────────────────────────────────────────────╯
    ╭ Parts (8) ───────────────────────────────────────────────────────────────────╮
    │十 ten             大 big              古 ancient         可 can              │
    │丁 cube            士 scholar          吉 lucky           奇 strange          │
    │                                                                              │
    │                                                                              │
    │                                                                              │
    │                                                                              │
    ╰──────────────────────────────────────────────────────────────────────────────╯
    ╭ Candidates (4) ──────────────╮╭ Details ─────────────────────────────────────╮
    │杏 xìng   apricot             ││ 桔 jú                                        │
    │枯 kū     withered            ││ tangerine                                    │
    │桔 jú     tangerine           ││ ───────────────────────────────────────────  │
    │椅 yǐ     chair               ││ 桔 jú tangerine                              │
    │                              ││ ├─ 木 mù tree (left)                         │
    │                              ││ └─ 吉 jí lucky (right)                       │
    │                              ││    ├─ 士 shì scholar (right, top)            │
    │                              ││    └─ 口 kǒu mouth (right, bottom)           │
    │                              ││                                              │
    │                              ││                                              │
    ╰──────────────────────────────╯╰──────────────────────────────────────────────╯
     Arrows/Tab move  w place  Bksp drop last  / find  c clear  q quit

You don't have to know a part's name, since you can also move to it with the arrows and press Enter. Parts shows the *palette*, which has only the parts that would still leave a candidate. Pick a part twice for characters that have it at least twice.

| Key | What it does |
|-|-|
| Arrows, Page Up, Page Down, Home, End | Move within a pane |
| Tab, Shift-Tab | Go to the next or the previous pane |
| Enter, Space | In Parts, add the highlighted part. In Picked, drop it |
| Delete | In Picked, drop the highlighted part |
| w | Move a pick on to its next place. In Picked that's the highlighted pick, and elsewhere the last |
| Backspace | Drop the last pick |
| c | Drop every pick |
| / | Find a part by typing its name or reading. Esc cancels |
| p | List the problems in your file, if it has any |
| q | Quit |

## Writing your own file
Your file is UTF-8 text, with a line for each character. Save this one as mine.txt. [src/starter.txt](src/starter.txt) is a longer example.

    # character | reading | meaning | immediate parts
    龙 | lóng | dragon |
    笼 | lóng | cage; steamer basket | ⿱⺮龙
    杳 | yǎo | dim | 木 日

Then run the program in one of these ways:

    tmp/main mine.txt                 # your file, on top of the starter set
    tmp/main mine.txt --no-starter    # your file alone
    tmp/main mine.txt --check         # list its problems, and exit with 1 if it has any

Lines can be in any order. The reading and the parts may be blank. List a part as many times as it occurs. The palette calls a part by its first meaning, so put a semicolon between meanings.

Your line for a starter character replaces its parts too, so list them again if you only want to rename it.

The parts may be a plain list, or one sign and then its pieces, as in published breakdowns. A piece is a part, or another sign with its pieces, so 品 is `⿱口⿰口口`. Spaces are optional. `？` or `?` is a piece that stands for unlisted strokes, as in `⿸？口` for 右. Neither it nor a sign is ever a part.

| Sign | Its pieces |
|-|-|
| ⿰ | left, right |
| ⿲ | left, middle, right |
| ⿱ | top, bottom |
| ⿳ | top, middle, bottom |
| ⿴ ⿵ ⿶ ⿷ ⿸ ⿹ ⿺ | outside, inside |
| ⿻ | two, overlaid |

## The fine points
### The terminal
Characters of ambiguous width, such as the borders and vowels with tone marks, count as one column, and the terminal has to draw them so. Some that are set up for Chinese draw them wide until you change that setting.

Only `--check` works with standard input redirected, since the screen reads its keys from there.

Only Tab, Shift-Tab, a click and `/` take you to another pane, except that emptying Picked while you're in it takes you to Parts. Closing the list of problems leaves you where you were.

### What's found, and in which order
A part is found only where the lines list it. How far a character breaks down is a judgment: the starter set has 又 in 反 and 木 in 禾, but not 十 in 士 or 口 in 田. To break one down further, give it a line in your file.

Candidates with the smallest breakdown come first, and so do the parts that the most characters use directly.

A name finds the same parts with or without its marks, and exact matches come first. Type a tone mark to put those with that very reading ahead of the rest, so that `/shì` and Enter add 士 and not 十 (shí). A ü with no tone mark does the same for that reading in any tone.

### Twins
Some parts are easy to mistake for each other, so the palette shows them side by side. The pairs are fixed, and work both ways, with the starter set or your own file:

口 and 囗, 土 and 士, 日 and 目, 人 and 八, 力 and 刀, 马 and 鸟, 未 and 末, 己 and 已, 礻 and 衤.

A pair stands where the earlier of the two would, with that one first. While you type a name, each match brings its twin along, so `/mouth` shows 口 and then 囗. They're still different parts, and picking 口 doesn't find 困.

Like any tile, a twin is shown only if it's a part of some character, and adding it would leave a candidate. With 女 picked, 马 is there for 妈, but 鸟 isn't.

### Places
A new pick has no place. `w` moves it on through left, right, top, bottom, outside, inside and no place again, and passes over any that would leave no candidate. Put two picks of 口 on top, and a candidate needs two there. Each row of the tree gives its known places in the whole character, if it has room.

Places come from the signs in the lines, and are in three pairs: left and right, top and bottom, outside and inside. On the way down from the whole character to a part, the first sign of each pair decides it. So 木 in 想 is left and top, and 又 in 树 is right, though it's left in 对.
- A middle piece, such as 米 in 粥, has neither place of its pair, and nor has anything inside it. The same goes for a pair that no sign decides, so a character has no place in itself.
- ⿻ decides nothing, and nor does a plain list of one piece.
- A plain list of several pieces, or signs that don't fit, make every pair that's still undecided unknown. That fits both places, so the character isn't hidden, but it comes after those that are known to fit.

Places follow the signs, and not the eye. In `⿺辶元`, 辶 is outside, and not left. If you can't find a character, try another place for the part, or none.

### Problems in your file
Each problem is reported with its line number, and the rest of the file still works:
- A line that can't be read, or a second line for the same character, is skipped.
- A line whose meaning begins with one of the twelve signs can't be read, since its parts are in the wrong field. A plain list of parts can't be told from a meaning, so `笼 | lóng | ⺮ 龙 |` isn't reported, and has no parts.
- A circular entry loses the parts that lead back to it, and the others keep their places.
- An entry whose signs don't fit keeps its parts, and their places are unknown.
- A part with no line of its own is shown as "(no entry)", and can still be picked.

Text that's copied from a PDF may have a look-alike in place of a character, such as a radical symbol or a form with a variation selector. That's a separate character, so picking the usual one won't find it. If a part has no entry and a look-alike has one, the report tells them apart:

    line 1: 杰 has the part ⽊ (U+2F4A), which has no entry; it isn't 木 (U+6728)

It knows only the look-alikes that Unicode's NFKC form makes equal, once variation selectors are dropped. Some radical symbols aren't among them, so ⻢ (U+2EE2) is reported as having no entry, with no mention of 马. A look-alike that has a line of its own isn't reported.

## What's proved
The compiler proves these for any file, and after any keys. They're about the answers that the program works out, and don't say that it can't crash. They rely on some jobs that aren't proved, which [the last section](#whats-only-tested) lists.

**Loading** ([entries.stet](src/entries.stet), [linking.stet](src/linking.stet))
- Apart from blank lines and comments, every line becomes an entry or is reported with its number. A line ends at LF, CR LF or CR.
- A line that can be read is skipped only if an earlier one has the same character. An entry is reported for its signs exactly when they were judged not to fit.
- Each entry is loaded with its own reading, meaning and parts, in order, with their repeats and in the places that its line gave them. It loses a part only if that part is reported as circular on its line.
- A starter character is loaded whole, unless your file has an entry for it. No character is loaded twice, and one with no entry has no parts.
- A part of one of your entries is reported as unknown exactly when it has no entry of its own. If any of its look-alikes has an entry, the report names the first, with your file before the starter set. Otherwise it names none.

**Searching** ([search.stet](src/search.stet), [dictionary.stet](src/dictionary.stet))
- The candidates are exactly the characters with an entry that contain each picked part, at any depth, at least as many times as it was picked. A character contains itself once.
- Places narrow that list by count too. If you put two 口 on top, a candidate needs two that are on top, or that may be because the pair is unknown. The first sign of a pair on the way down decides it.
- Candidates that fit only because a pair is unknown come after the rest.
- The palette has exactly the parts that would leave at least one candidate if added with no place, and only those can be added. A character counts as a part only if some other character has it.
- Nothing is listed twice, among the candidates or in the palette.
- Adding or dropping a part, or moving it on, never leaves you without a candidate, and changes no other pick.
- Moving a pick on gives it the first later place that leaves a candidate, or no place if there's none.

**The screen** ([app.stet](src/app.stet), [finding.stet](src/finding.stet), [pairing.stet](src/pairing.stet), [view.stet](src/view.stet), [breakdown.stet](src/breakdown.stet))
- With no name typed, the Parts list has the whole palette, once each. With a name, it has just the palette's parts that match, and their twins if those are in the palette too.
- No other part stands between twins in that list. Each twin goes right after the earlier of its pair, and the rest keep their order.
- Typing a name puts the cursor on the first match, and never on a twin that was brought along.
- If any match has a reading that the name's marks ask for, the first match has one too.
- Every tile in Parts is a part of the palette, and adding the part at the cursor adds just that part.
- The cursors in Picked, Parts and Candidates stay inside their lists, unless those are empty.
- The heading and the tree in Details are made from the candidate at the cursor.
- In that tree, each row has exactly its character's parts, in order, unless an earlier row for that character has them. A row's places are those that the signs decide on the way down to it.

## What's checked at run time
The program checks that no circle survives loading, that each character is stored after its parts, and that each entry that it names has a name. It would panic if one of these failed.

## What's only tested
These jobs are tested, and not proved:
- **Understanding a single line.** That covers whether it's blank, a comment or broken, what its fields are, whether its signs fit and where they put each part. It also covers dropping a byte-order mark.
- **Finding the circles,** so that every line on one is reported, and no other is called circular.
- **Telling which characters look alike.**
- **Matching a name.** That covers what counts as a match, and which readings a tone mark or a ü asks for.
- **Ordering** the problems, and the candidates, the palette and the matches beyond what's said above.
- **Keeping the fixed lists right.** These are the six places with their names and order, the nine pairs of twins, and the starter set.
- **Taking input.** That covers which action each key takes, which pane has the focus, and the options and exit codes.
- **Drawing and printing.** That covers the messages and how wide characters line up. It also covers that tiles and rows are all drawn, in order and with the right branch lines, and that the highlighted one is the one at the cursor.

Besides trying examples, the tests do the following:
- Loading is compared with a slow model on generated files that mix sound, broken, repeated and circular lines, with and without signs or a starter set. So is the reading of signs, and so are the search's lists and their order, on files of readable lines, as picks are added, dropped and moved on.
- Until a place is given, generated files give the same lists, in the same order, with their signs and without.
- Generated files are loaded with twins, and with other glyphs in their place. The two palettes differ just as a model of the twins' rule says, and the same names add the same parts and list the same candidates, in the same order.
- After random keys and clicks, the four panes are read from the screen and compared with the file, including the tree of whichever row is drawn highlighted, and which parts are green.
- Which pane has the focus is compared with a model after random keys, clicks, turns of the wheel and resizes.
- On generated mixes of wide and narrow characters, at 60 to 129 columns, the borders and columns are checked on an emulated terminal, and the borders again with the list of problems open. A real terminal or font may disagree about a character's width.
- The reports of unknown parts are compared with a model on generated files of look-alikes.
- Each of Unicode's invisible characters is tried before, after and in place of a glyph. Names, the order of exact matches, a tree row's notes and a tile's place are tested on generated readings and meanings.
- On generated trees at 80 to 100 columns, every row's notes are checked to be whole.
- Generated parts, whether sound, circular or with no entry, are looked for by their glyphs, their readings, each meaning and "no entry".
- The order of matches for a reading, in every tone and with u or ü, is compared with a model on generated files. Each starter part's reading is tested to add a part with that very reading.
- The built program is run on files of 100,000 characters, with and without signs, and with twins.
- The starter set is tested for broken entries, and what each of its parts finds, and where each immediate part is, are compared with lists that were written by eye. Each squeezed form is tested to have its full form. The set's parts, signs, readings and meanings weren't compared with a dictionary.
