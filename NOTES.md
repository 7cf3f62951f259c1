# Notes

## Open questions about the spec
None.

## Rules that must always hold
1. If the lines give my character the parts that I picked, it's in the list, however deeply they're nested. Only a part that's reported as circular is left out.
2. If I pick a part twice, I only see characters that have it at least twice. Nothing is listed that lacks a pick.
3. Signs affect the candidates and the palette only once I give a place. That never hides a character whose lines put the part there, however deeply, or leave its place unknown.
4. The palette never leads me to an empty list, and never withholds a part that would leave a candidate if added with no place. No place that I can choose leaves an empty list.
5. Every circular or broken line in my file, and every part with no entry, is reported with its line's number, and the other lines still work. A report never seems to deny an entry that a look-alike has.
6. The reading, meaning and tree on the screen are those of the highlighted candidate.
7. Columns and borders stay lined up, whatever mix of wide and narrow characters my file has.
8. No other part ever stands between twins in the palette.
9. Twins make no difference to which part a name and Enter add, or to the candidates that my picks list and their order.
10. Only Tab, Shift-Tab, a click and `/` take me to another pane, whatever else I press, scroll or resize. The one exception is that if Picked has the focus and becomes empty, the focus goes to Parts.
11. If I type an offered part's reading with its tone mark and press Enter, I get a part with that very reading. If I type no tone mark and no ü, the readings' marks affect neither which parts are found nor their order.

## Other rules
These are the ones that SPEC.md and README.md don't give.

### Reading a line
- The wide bar ｜ separates fields too, and the wide semicolon ； separates meanings.
- A line is broken if it has a control character, or if its character or a part is invisible or ends in something invisible, other than a variation selector.
- A comment with a rare kind of line break inside it, such as U+2028, is broken, since it could hide an entry.
- A meaning with nothing visible in it doesn't count, and a line that has no other is broken.
- A meaning begins with a sign if that's the first thing to see in its field. Any other reason that the line can't be read is reported instead.
- A broken line counts as neither a first nor a second line for its character, so a starter character keeps the starter's entry.
- The signs are just the twelve, as written. A later one such as ⿼, or a sign or a ？ with a variation selector, is an ordinary character.
- A ？ counts as a piece in a plain list too, so `？ 口` leaves 口's place unknown. A sign or a ？ may have a line of its own, and is then a candidate.
- Signs that don't fit are reported after their line's other problems, and not at all if the line is skipped.

### Faulty entries
- A faulty entry loses as little as it can. If a cut leaves just one part of a plain list, its place is still unknown.
- Each of the user's lines on a circle is reported and cut, and none of the starter's is. If 木 is given the part 林 by mistake, the user's correct line for 林 loses its 木 too, until the file is mended.
- A report that names a look-alike gives every code point of both characters, each with at least four upper-case hex digits. A look-alike whose line was skipped has no entry, and isn't named.

### The starter set
- A basic part may have another that's in plain sight, as 鱼 has 田 and 一. Leftover strokes aren't listed.
- A squeezed form has its full form as its only part, so picking 水 also finds 河.
- Every line with parts has signs, unless its one part fills nearly the whole character, as in 禾, 犬, 千 and the squeezed forms.

### Searching
- Different picks may share strokes. Each part is counted by itself, so 林 and 木 together still list 林, and 氵 and 水 list 河.
- Each place is counted by itself too, so one 口 that's left and top can answer for both places, as long as the character has two in all.
- Ties in either list go by the order of the lines, with the user's file before the starter set.
- Twins go by their glyphs as written, whatever their lines say, so a look-alike of 口 isn't 囗's twin.

### Finding a part by name
- Any part can be found by its glyph, its reading or any of its meanings, and one with no entry by "no entry". Case, accents and extra spaces make no difference to which parts match.
- Any one of a part's meanings or readings is an exact match. Readings are separated by spaces, commas, semicolons or slashes.
- The tone marks are pinyin's four, on any letter. Typed marks favor only a reading, and never a meaning or a glyph. Case doesn't matter, nor whether an accent is a separate code point.
- The matches are put in order before twins are brought along. A twin that isn't offered brings nothing, even if its name is typed.
- Finding ends when the picks change or the focus leaves the palette.

### The screen
- After the picks change, the first candidate is highlighted. The palette's cursor goes to the part that was added, dropped or moved on by `w`, or to the first part if that one isn't offered. With a pick, `w` counts as a change even if it comes round to where it began.
- A newly highlighted candidate's details start at the top, whichever pane has the focus.
- Picked grows to three rows, and then scrolls to the pick that was last added or moved on by `w`, which it highlights. Its title gives the count. A tile ends with its pick's place, and the name is cut before the place is.
- The tree and the tiles show just the picked parts in green, wherever they are. A pick's place is green with its tile, and a row's places aren't.
- With a pick, the hints offer `w` and still fit in 80 columns, except while a name is typed, when it's a letter.
- Widths are Unicode's. Among the candidates, readings get as many columns as the widest one that's loaded, from 6 to 12. A longer reading is cut with an ellipsis, as is a glyph wider than two columns in any list. The details aren't cut to those widths.
- The exit code is 0 after `q`, 130 after Ctrl-C, and 2 for a wrong option, a file that can't be opened or no terminal.

### The tree's rows
- A row has its lines, glyph, reading, name and places, and then its notes, which are "(circular)" and "(as above)". A compound part that recurs is expanded once, and is "(as above)" after that.
- A row that's short of room first loses all its places. Then its reading and name are cut, and then its outer lines give way to its depth, as they also do if they'd take over half the width.
- Notes are cut only if they don't fit beside just the depth and the glyph, which takes a screen under 80 columns or a glyph over a dozen columns wide. Such a row keeps its usual lines.
