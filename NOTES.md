# Notes

## Open questions about the spec
- **Does a character contain itself?** Here it does, once. Picking 木 lists 木 as well as 林, since the piece that a learner recognizes may be the whole character.
- **May two different picks share strokes?** Here they may. Each part is counted by itself, so 林 and 木 together still list 林.
- **Does the user's file replace the starter set?** Here it adds to it, and wins where both have a character. `--no-starter` reads the file alone.
- **How much of a faulty entry is lost?** As little as can be. A line that can't be read is skipped. A circular entry loses only the parts that lead back to it. An entry that names an unknown part is kept whole.

## Rules that must always hold
1. If my character has the parts that I picked, it's in the list, however deeply they're nested.
2. If I pick a part twice, I only see characters that have it at least twice. Nothing is listed that lacks a pick.
3. The palette never leads me to an empty list, and never withholds a part that would leave a candidate.
4. Every circular or broken line in my file is reported with its number, and the other lines still work.
5. The reading, meaning and tree on the screen are those of the highlighted candidate.
6. Columns and borders stay lined up, whatever mix of wide and narrow characters my file has.
