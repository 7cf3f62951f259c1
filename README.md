# hanzi

Finds a Chinese character by the parts that you can see in it. Pick a tree and a mouth, and it lists the characters that have both, however deeply nested, with each one's reading, meaning and breakdown. Pick a part twice for characters that have it at least twice.

    ╭ Picked (2) ──────────────────────────────────────────────────────────────────╮
    │木 tree            口 mouth                                                   │
    ╰──────────────────────────────────────────────────────────────────────────────╯
    ╭ Parts (11) ──────────────────────────────────────────────────────────────────╮
    │十 ten             大 big              禾 grain           古 ancient          │
    │加 add             可 can              力 strength        丁 cube             │
    │士 scholar         吉 lucky            奇 strange                             │
    │                                                                              │
    │                                                                              │
    │                                                                              │
    ╰──────────────────────────────────────────────────────────────────────────────╯
    ╭ Candidates (7) ──────────────╮╭ Details ─────────────────────────────────────╮
    │杏 xìng   apricot             ││ 桔 jú                                        │
    │呆 dāi    dull; to stay       ││ tangerine                                    │
    │和 hé     and; harmony        ││ ───────────────────────────────────────────  │
    │枯 kū     withered            ││ 桔 jú tangerine                              │
    │架 jià    rack; frame         ││ ├─ 木 mù tree                                │
    │桔 jú     tangerine           ││ └─ 吉 jí lucky                               │
    │椅 yǐ     chair               ││    ├─ 士 shì scholar                         │
    │                              ││    └─ 口 kǒu mouth                           │
    │                              ││                                              │
    │                              ││                                              │
    ╰──────────────────────────────╯╰──────────────────────────────────────────────╯
     Arrows move  Bksp drop last  Tab pane  / find  c clear  q quit

## Running it
Build it with `stet build`, and use a UTF-8 terminal with a Chinese font, 80 by 24 or larger. Characters of ambiguous width, such as the borders and vowels with tone marks, count as one column, and the terminal has to draw them so. Some that are set up for Chinese draw them wide until you change that setting.

    tmp/main                          # the starter set of about 170 simplified characters
    tmp/main mine.txt                 # your file, on top of the starter set
    tmp/main mine.txt --no-starter    # your file alone
    tmp/main mine.txt --check         # list its problems, and exit with 1 if it has any

| Key | What it does |
|-|-|
| Arrows, Page Up, Page Down, Home, End | Move within a pane |
| Tab, Shift-Tab | Go to the next or the previous pane |
| Enter, Space | In Parts, add the highlighted part. In Picked, drop it |
| Delete | In Picked, drop the highlighted part |
| Backspace | Drop the last pick |
| c | Drop every pick |
| / | Find a part by typing its name or reading. Esc cancels |
| p | List the problems in your file, if it has any |
| q | Quit |

A part is found only where the lines list it. How far a character breaks down is a judgment: the starter set has 又 in 反 and 木 in 禾, but not 十 in 士 or 口 in 田. To break one down further, give it a line in your file.

Candidates with the smallest breakdown come first, and so do the parts that the most characters use directly.

## Your file
It's UTF-8 text, with a line for each character. [src/starter.txt](src/starter.txt) is a longer example.

    # character | reading | meaning | immediate parts
    龙 | lóng | dragon |
    笼 | lóng | cage; steamer basket | ⺮ 龙

Lines can be in any order. The reading and the parts may be blank. List a part as many times as it occurs. The palette calls a part by its first meaning, so put a semicolon between meanings.

Each problem is reported with its line number, and the rest of the file still works:
- A line that can't be read, or a second line for the same character, is skipped.
- A circular entry loses the parts that lead back to it.
- A part with no line of its own is shown as "(no entry)", and can still be picked.

Text that's copied from a PDF may have a look-alike in place of a character, such as a radical symbol or a form with a variation selector. That's a separate character, so picking the usual one won't find it. If a part has no entry and a look-alike has one, the report tells them apart:

    line 1: 杰 has the part ⽊ (U+2F4A), which has no entry; it isn't 木 (U+6728)

## What's proved
These hold for any file, and after any keys. They're about the program's answers, and don't say that it can't crash.

**Loading** ([entries.stet](src/entries.stet), [linking.stet](src/linking.stet))
- The file is cut into lines at each LF, CR LF or CR. Every line that isn't ignored becomes an entry or is reported with its number. A line that can be read is skipped only if an earlier one has the same character.
- Each entry is loaded with its own reading, meaning and parts, in order and with their repeats. It loses a part only if that part is reported as circular on its line.
- A starter character is loaded whole, unless your file has an entry for it. No character is loaded twice, and one with no entry has no parts.
- A part in your file is reported as unknown exactly when it has no entry. That report carries a look-alike exactly when one has an entry, and it's the first, with your file before the starter set. Which characters look alike, and the report's words, are only tested.

These take one line's reading as given. Dropping a byte-order mark, telling a blank line or a comment from the rest, cutting a line into its fields and judging whether it's broken are only tested. So is finding the circles: that every line on one is reported, and that no other is called circular.

**Searching** ([search.stet](src/search.stet), [dictionary.stet](src/dictionary.stet))
- The candidates are exactly the characters with an entry that contain each picked part, at any depth, at least as many times as it was picked. A character contains itself once.
- The palette has exactly the parts that would leave at least one candidate, and only those can be added. Neither list has anything twice.
- Adding or dropping a part never leaves an empty list, and changes no other pick.

**The screen** ([app.stet](src/app.stet), [view.stet](src/view.stet), [breakdown.stet](src/breakdown.stet))
- With no name typed, the list behind the Parts pane is the search's palette. With one, it's exactly the parts of that palette that match the name. What counts as a match is only tested.
- Every tile in the Parts pane is made from a part of the search's palette, and adding the part at the cursor adds just that part.
- Each of the three cursors is inside its list, unless that's empty.
- The heading and the tree in Details are made from the candidate at the cursor.
- In that tree, exactly its character's parts hang from each row, in order, unless an earlier row for that character has them. That they're listed directly under that row, with the right branch lines, is only tested.

These stop at what the view is about to draw. That it's all drawn, in the right words and places, and that the row at the cursor is the highlighted one, is only tested.

## What's checked at run time
That no circle survives loading, that each character is stored after its parts, and that each entry has a name. The program would panic if one failed.

## What's only tested
Besides the above: the order of the lists and of the problems, the messages, what each key does, the options and exit codes, and how wide characters line up.
- Loading is compared with a slow model on generated files that mix sound, broken, repeated and circular lines, with and without a starter set. So are the search's lists and their order, on files of readable lines.
- After random keys and clicks, the four panes are read from the screen and compared with the file, including the tree of whichever row is drawn highlighted, and which parts are green.
- On generated mixes of wide and narrow characters, at 60 to 129 columns, the borders and columns are checked on an emulated terminal, and the borders again with the list of problems open. A real terminal or font may disagree about a character's width.
- The reports of unknown parts are compared with a model on generated files of look-alikes.
- Each of Unicode's invisible characters is tried before, after and in place of a glyph. Names, the order of exact matches and a tree row's marks are tested on generated readings and meanings.
- Generated parts, whether sound, circular or with no entry, are looked for by their glyphs, their readings, each meaning and "no entry".
- The built program is run on files of 100,000 characters.
- The starter set is tested for broken entries, and what each of its parts finds is compared with a list that was written by eye. Each squeezed form is tested to have its full form. The set's parts, readings and meanings weren't compared with a dictionary.
