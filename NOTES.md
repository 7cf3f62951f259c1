# Notes

## Open questions about the spec
None.

## Rules that must always hold
1. If the lines give my character the parts that I picked, it's in the list, however deeply they're nested. Only a part that's reported as circular is left out. Giving a place never hides a character whose lines put the part there, however deeply, or leave its place unknown.
2. If I pick a part twice, I only see characters that have it at least twice. Nothing is listed that lacks a pick.
3. The palette never leads me to an empty list, and never withholds a part that would leave a candidate if added with no place. No place that I can choose leaves an empty list.
4. Every circular or broken line in my file is reported with its number, and the other lines still work.
5. The reading, meaning and tree on the screen are those of the highlighted candidate.
6. Columns and borders stay lined up, whatever mix of wide and narrow characters my file has.
7. A part with no entry is always reported, and the report never seems to deny an entry that a look-alike has.
8. Until I give a place, signs make no difference to the candidates or the palette.
9. No other part ever stands between twins in the palette.
10. Twins make no difference to which part I get if I type a name and press Enter.
11. Twins make no difference to the candidates that my picks list, or to their order.
12. Only Tab, Shift-Tab, a click and `/` take me to another pane, whatever else I press, scroll or resize. The one exception is that if Picked has the focus and becomes empty, the focus goes to Parts.
13. If I type an offered part's reading with its tone mark and press Enter, I get a part with that very reading.
14. For a name with no tone mark and no ü, the readings' marks make no difference to which parts are found, or to their order.

## Other rules
- A character contains itself once, so picking 木 lists 木 as well as 林.
- Different picks may share strokes. Each part is counted by itself, so 林 and 木 together still list 林, and 氵 and 水 list 河.
- Each place is counted by itself too, so one 口 that's left and top can answer for both places, as long as the character has two in all.
- The signs are the twelve from ⿰ to ⿻, as written. A later one such as ⿼, or a sign or a ？ with a variation selector, is an ordinary character.
- A ？ counts as a piece in a plain list too, so `？ 口` leaves 口's place unknown. A sign or a ？ may have a line of its own, and is then a candidate but never a part.
- Signs that don't fit are reported after their line's other problems, and not at all if the line is skipped.
- Cutting a circular part leaves the others' places as they were, even if just one is left of a plain list.
- The user's file adds to the starter set, and wins where both have a character.
- A faulty entry loses as little as it can. One that names an unknown part is kept whole.
- Each of the user's lines on a circle is reported and cut. If 木 is given the part 林 by mistake, a correct line for 林 loses its 木 too, until the file is mended.
- The palette has only characters that are a part of some other character. Every entry is a candidate, including forms such as 氵 that never stand alone.
- A part brings its twin along only if the palette offers that twin with no name typed. Otherwise it stands alone, and a twin that isn't offered brings nothing, even if its name is typed.
- Twins go by their glyphs as written, whatever their lines say, so a look-alike of 口 isn't 囗's twin.
- In the starter set a basic part may have another that's in plain sight, as 反 has 又 and 鱼 has 田 and 一. Leftover strokes aren't listed. Every line with parts has signs, unless its one part fills nearly the whole character, as in 禾, 犬, 千 and the squeezed forms.
- In the starter set a squeezed form has its full form as its only part, so picking 水 also finds 河.
- Ties in either list go by the order of the lines, with the user's file before the starter set.
- A circle that runs through the starter set is cut at the user's line. If the user's line for a starter character is skipped, the starter's entry stays.
- Parts may be written with or without spaces between them, and the wide bar ｜ separates fields too. A line is broken if it has a control character, or if its character or a part is invisible or ends in something invisible, other than a variation selector.
- The wide semicolon ； separates meanings too. A meaning with nothing visible in it doesn't count, and a line that has no other is broken.
- A meaning begins with a sign if that's the first thing to see in its field. Any other reason that the line can't be read is reported instead. Like any broken line, it counts as neither a first nor a second line for its character.
- A line ends with LF, CR LF or CR. A comment with any other kind of line break inside it, such as U+2028, is broken, since it could hide an entry.
- Characters are compared as written, so look-alikes are separate characters in the search. Two are look-alikes if they're equal once their variation selectors are dropped and they're put in NFKC.
- If a part with no entry has a look-alike that has one, the report gives every code point of both, each with at least four upper-case hex digits. Of several look-alikes it names the one on the earliest line, with the user's file before the starter set. One whose line was skipped has no entry, and isn't named.
- After the picks change, the first candidate is highlighted. The palette's cursor goes to the part that was added, dropped or moved on by `w`, or to the first part if that one isn't offered. With a pick, `w` counts as a change even if it comes round to where it began.
- A newly highlighted candidate's details start at the top, whichever pane has the focus.
- Picked grows to three rows, and then scrolls to the pick that was last added or moved on by `w`, which it highlights. Its title gives the count. A tile ends with its pick's place, and the name is cut before the place is.
- Any part can be found by any of its meanings, and one with no entry by "no entry".
- Which parts a name matches doesn't depend on case, accents or extra spaces. The matches are put in order before twins are brought along. Any one of a part's meanings or readings is an exact match, and readings are separated by spaces, commas, semicolons or slashes. Finding ends when the picks change or the focus leaves the palette.
- The tone marks are pinyin's four, on any letter. Typed marks favor only a reading, and never a meaning or a glyph. Case doesn't matter, nor whether an accent is a separate code point.
- The tree and the tiles show just the picked parts in green, wherever they are. A pick's place is green with its tile, and a row's places aren't. A compound part that recurs is expanded once, and marked "(as above)" after that. A long reading or name is cut to leave room for that mark and for "(circular)". A row that's too deep to indent begins with its depth, and so does one whose lines would leave no room for its marks. Marks are cut only if they don't fit beside just the depth and the glyph, which takes a screen under 80 columns or a glyph over a dozen columns wide. Such a row keeps its usual lines.
- A tree row's places come after its name, which may be "(no entry)", and ahead of its other marks. A row that's short of room loses all its places before anything is cut.
- With a pick, the hints offer `w` and still fit in 80 columns, except while a name is typed, when it's a letter.
- Among the candidates, readings get as many columns as the widest one that's loaded, from 6 to 12. A longer reading is cut with an ellipsis, as is a glyph wider than two columns in any list. The details aren't cut to those widths.
- Widths are Unicode's.
- The exit code is 2 for a wrong option, a file that can't be opened or no terminal, and 130 after Ctrl-C.
