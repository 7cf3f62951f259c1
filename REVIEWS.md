# Reviews
The owner has settled every question in the reviews of bf6f043 and 8ced852, and their one bug is fixed. README.md and NOTES.md say what holds today.

## 2027-01-06, of bf6f043
No bug was found.

### What was tried
All of it ran through the built program, on a terminal.
- 300 generated files, with twins, circles, repeated lines, unknown parts and signs that fit or don't, with the starter set and without. After each of 25 random steps (add, drop, `w` or a typed name), the palette and the candidates on the screen were compared, in order, with a model written for this review. They always agreed.
- Files in UTF-16 and GBK, cut inside a character, or joined with a second byte-order mark, and lines with a trailing comment, commas between parts or a Markdown table's bars. Each was reported on its lines. Also a link, a pipe, a folder and a file deleted while in use.
- Typing and pasting names from other panes, with no match and with an empty palette; clicks and the wheel; 14 picks; a meaning taller than its pane; and resizing from 1 by 1 to 400 by 200. Emoji, Hangul, Hindi and half-width kana were also drawn in tmux.
- 100,000 characters with long meanings, that file twice over, and one character with 99,000 parts. Loading took under 2 s, and a key about 0.2 s at most.

### For the owner to decide
Each of these was seen, looks deliberate, and could still mislead a user. They use the starter set.

1. **Naming the wrong twin can find nothing.** Someone who takes the 鸟 in 鸡 for 马 picks 又 and types `/horse`, and is told "No part by that name can be added", though 鸟 is on offer. So is someone who picks 木 and types `/earth` for the 士 in 桔. Should a twin that isn't offered still bring the one that is? Enter would then add a part where today it adds none. This belongs with the first question in NOTES.md.
2. **A true place can hide a starter character.** 小 on top lists 尖 but not 少 or 炒, and 人 at the bottom lists 众 but not 欠. `w` never offers inside for the 又 in 反. Those lines have one part and no sign, which decides nothing. Should they have signs, such as `⿱小？`?
3. **Some radical symbols don't count as look-alikes.** For `骑 | qí | ride | ⿰⻢奇`, with U+2EE2, the report is just "骑 has the part ⻢, which has no entry", though 马 is in the palette, and picking 马 doesn't list 骑. ⻔ (U+2ED4) for 门 is the same. That's the confusion which the look-alike report was meant to end, but NFKC doesn't join these. Should they be named too?
4. **A look-alike with its own line is never reported.** With `⽊ | mù | tree |` and `杰 | jié | hero | ⿱⽊灬`, both with U+2F4A, `--check` prints nothing. The palette has two tiles that read "木 tree", and only one leads to 杰. A file that's all copied from one PDF could be like this.
5. **A line for a starter character can drop its parts without a word.** `氵 | shuǐ | three drops |`, written just to rename it, takes 水 out of the palette, and `--check` prints nothing. Should blank parts keep the starter's, or be reported?
6. **Finding takes ü for u.** NOTES.md only says that tone marks are ignored. With `路 | lù | road |`, `露 | lù | dew | ⿱雨路`, `吕 | lǚ | spine | ⿱口口` and `侣 | lǚ | companion | ⿰亻吕`, typing `/lǚ` and Enter adds 路, and not 吕. It's handy that `/nu` finds 女, but should a typed ü come first? `/nv`, as a pinyin keyboard spells it, finds nothing.
7. **A twin that's a part of nothing isn't shown.** With lines for 未, 末 and `妹 | mèi | sister | ⿰女未`, `/not yet` shows only 未, so someone who is looking at 末 itself gets no hint. This is the second question in NOTES.md.

## 2027-01-06, of 8ced852
One small bug was found. The code is the same as in the review above, so this one looked elsewhere.

### Bugs
1. **The focus leaves Details by itself, so the next key can change the wrong pick.**
   - Input: with the starter set, pick 木, 口 and 十. Press Shift-Tab, Home and Shift-Tab, which ends in Details. Then press Backspace and `w`.
   - The right answer: the tiles are `木 tree` and `口 mouth (right)`, and the list is 和, 枯, 架, 桔 and 椅. README.md says that Backspace drops the last pick, and that outside Picked `w` moves the last pick on. Neither key goes to another pane. From Candidates, the same two keys give that answer.
   - What it did: Backspace also moved the focus to Picked, so `w` acted on 木. The tiles were `木 tree (left)` and `口 mouth`, and 架 wasn't listed.
   - Other ways to see it: pick 木 and 口, press Shift-Tab twice and then `w`. The focus jumps to Picked, where Space, which does nothing in Details, drops 口. With Tab twice instead, it jumps to Candidates. The wheel over Candidates also sent it from Details to Picked. Sometimes it stays, as with `w` when 可, 可 and 欠 are picked.

### What was tried
All of it ran through the built program, mostly in tmux.
- Reaching the panes by Tab, Shift-Tab and a click, and changing the picks from there. Also keys behind the list of problems, Enter on an empty palette, dropping a pick and getting it back, and coming back to a scrolled tree.
- SIGTERM, SIGHUP, SIGINT, SIGQUIT and Ctrl-C in the middle of a name, and Ctrl-Z with a resize before `fg`. Each put the terminal back. Also closing the terminal, `TERM=dumb`, `NO_COLOR`, the C locale, and piped input and output.
- Published breakdowns with `[GTKV]`, `^…$`, ①, ㇯, ⿾ or a character as its own part, a second line for another reading, and a missing last bar. Each was reported. Also an empty file, and stray accents and Arabic in readings and meanings.
- The gaps that the owner has settled: picks that share strokes, middle pieces, and correct lines on a circle. They work as NOTES.md and README.md say.
- 18,000 random keys, clicks, turns of the wheel and resizes, on four dictionaries, with no panic. On 21,000 characters, a burst of 100 keys or a pasted name of 100 KB took under 0.1 s.

### For the owner to decide
Each of these was seen with the starter set. The seven questions above are still open.

1. **Two easy slips lose the picks, and nothing brings them all back.** With 木 and 口 picked, `/tre` and six Backspaces, as when the key is held, erase the name and then both picks. A reading typed without the `/` is taken as commands, so `cao` clears the picks and `qian` quits. Should Backspace stop at an empty name, or should there be an undo?
2. **After the only pick is dropped, the keys may not go back to the palette.** Pick 木, go to Picked by Shift-Tab and press Enter, and they do. Go there by three Tabs, and they go to Details, where Right and Enter do nothing, though the screen says to pick the parts. Should it always be the palette?
3. **Parts in the wrong field aren't reported.** `笼 | lóng | ⿱⺮龙 |` leaves out the meaning, and ends in a bar as a basic part's line does. `--check` prints nothing, and picking ⺮ doesn't list 笼. Should a meaning that begins with a sign be reported?
4. **A piped file is refused with a message that blames the terminal.** On a working terminal, `cat mine.txt | tmp/main /dev/stdin` exits with 2 and "can't use the terminal: the path or the operation is invalid", as does `tmp/main < mine.txt`. The first works with `--check`, and `tmp/main <(cat mine.txt)` works too. Should it run, or say to name the file?
5. **A typed tone doesn't put its part first.** `/shì` is exactly the reading of 士, but 士 is the fifth tile, and the cursor is on 十 (shí). NOTES.md says that tone marks are ignored. Should they break ties? This belongs with question 6 above.
