# hanzi

Finds a Chinese character by the parts that you can see in it. Pick a tree and a mouth, and it lists the characters that have both, however deeply nested, with each one's reading, meaning and breakdown. Pick a part twice for characters that have it at least twice.

    ╭ Picked (2) ──────────────────────────────────────────────────────────────────╮
    │木 tree            口 mouth                                                   │
    ╰──────────────────────────────────────────────────────────────────────────────╯
    ╭ Parts (10) ──────────────────────────────────────────────────────────────────╮
    │十 ten             大 big              古 ancient         加 add              │
    │可 can             力 strength         丁 cube            士 scholar          │
    │吉 lucky           奇 strange                                                 │
    │                                                                              │
    │                                                                              │
    │                                                                              │
    ╰──────────────────────────────────────────────────────────────────────────────╯
    ╭ Candidates (6) ──────────────╮╭ Details ─────────────────────────────────────╮
    │杏 xìng   apricot             ││ 桔 jú                                        │
    │呆 dāi    dull; to stay       ││ tangerine                                    │
    │枯 kū     withered            ││ ───────────────────────────────────────────  │
    │架 jià    rack; frame         ││ 桔 jú tangerine                              │
    │桔 jú     tangerine           ││ ├─ 木 mù tree                                │
    │椅 yǐ     chair               ││ └─ 吉 jí lucky                               │
    │                              ││    ├─ 士 shì scholar                         │
    │                              ││    └─ 口 kǒu mouth                           │
    │                              ││                                              │
    │                              ││                                              │
    ╰──────────────────────────────╯╰──────────────────────────────────────────────╯
     Arrows move  Bksp drop last  Tab pane  / find  c clear  q quit

## Running it
Build it with `stet build`, and use a UTF-8 terminal with a Chinese font, 80 by 24 or larger.

    tmp/main                          # the starter set of about 170 simplified characters
    tmp/main mine.txt                 # your file, on top of the starter set
    tmp/main mine.txt --no-starter    # your file alone
    tmp/main mine.txt --check         # list its problems, and exit with 1 if it has any

| Key | What it does |
|-|-|
| Arrows, Page Up, Page Down, Home, End | Move within a pane |
| Tab, Shift-Tab | Go to the next or the previous pane |
| Enter, Space | In Parts, add the highlighted part. In Picked, drop it |
| Delete | In Picked, drop the highlighted part |
| Backspace | Drop the last pick |
| c | Drop every pick |
| / | Find a part by typing its name or reading. Esc cancels |
| p | List the problems in your file, if it has any |
| q | Quit |

Candidates with the smallest breakdown come first, and so do the parts that the most characters use directly.

## Your file
It's UTF-8 text, with a line for each character. [src/starter.txt](src/starter.txt) is a longer example.

    # character | reading | meaning | immediate parts
    龙 | lóng | dragon |
    笼 | lóng | cage; steamer basket | ⺮ 龙

Lines can be in any order. The reading and the parts may be blank. List a part as many times as it occurs. The palette calls a part by its meaning, up to the first semicolon.

Each problem is reported with its line number, and the rest of the file still works:
- A line that can't be read, or a second line for the same character, is skipped.
- A circular entry loses the parts that lead back to it.
- A part with no line of its own is shown as "(no entry)", and can still be picked.

## What's proved
For any set of characters once it's loaded, and after any sequence of adding and dropping parts:
- The candidates are exactly the characters with an entry that contain each picked part, at any depth, at least as many times as it was picked. A character contains itself once.
- The palette has exactly the parts that would leave at least one candidate, and only those can be added.
- Adding or dropping a part never leaves an empty list, and changes no other pick.

These are about the search's answers. They don't say that it can't crash.

## What's only tested
Reading the file and reporting its problems, the order of the lists, finding a part by name, the tree, the keys and everything that's drawn, including how wide characters line up. Loading and searching are also compared with a slow model on generated files, and the built program is run on files of 100,000 characters. That no circle survives loading is checked at run time. The starter set is tested for broken entries, but its readings and meanings weren't compared with a dictionary.
