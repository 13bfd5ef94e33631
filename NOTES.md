# Notes

## Open questions about the spec
- **Is an appearance a sponsor's or a board's?** It's taken to be the sponsor's: an unbroken run of frames in which some board of theirs is large enough. So a pan from one of their boards to the next is one appearance.
- **Can small boards add up to the size minimum?** No. Each board has to reach it alone, since two unreadable boards don't make a readable one.
- **Does closeness to the center change what's earned?** No. The spec gives contracts only a size and a duration minimum, so closeness is just reported.
- **Is a promise for a match or a season?** For a match. The next match owes the promise again, plus this match's shortfall. A surplus isn't banked, and nothing is remembered between runs.
- **Will the next match look like this one?** The plan takes it to be as long, with the same boards getting as much of the camera, though not at the same minutes. It doesn't allow for chance, so a sponsor that's only just covered may still fall short. The alternative is to plan for some percentage more than is owed.
- **Must the plan cover everyone whenever that's possible?** It doesn't always. With one slot a board, if A needs the large board and B could use either, B may get the large one, while the small one stays free and A is shown as uncovered. Finding that plan would take a search that trades several slots at once.
- **May an appearance be planned across slots?** No, so a sponsor whose duration minimum takes more frames than a slot has gets none, and the report says to raise `--slot`. The alternative is to book slots in a row.
- **Should the proposal be saved for a Brazilian spreadsheet?** It's UTF-8 with commas, decimal points and no byte-order mark, whatever was read, so such a spreadsheet has to import it. The alternative is to follow the rotation's separator.
- **Should tabs and bars take decimal commas?** They take points, as commas do, so `1.500` there is one and a half. Only a file with semicolons refuses that as a thousands mark.

## Rules that must always hold
1. Pixel and frame counts are exactly what counting one pixel at a time gives.
2. A board that's smaller than the contract's minimum earns nothing.
3. An appearance that's shorter than the contract's minimum earns nothing, and one that meets both minimums earns all of its frames.
4. Two boards that show one sponsor never double its seconds.
5. The proposed rotation never gives one slot to two sponsors.
6. A shortfall is never hidden: not by rounding, and not by a plan that can't cover it.
7. Damaged input is refused, and never turned into a report.

## Other rules
- Frame n is filmed at n / fps seconds, and belongs to the rotation's row with from <= that time < to.
- Exactly the minimum size or duration qualifies. One frame below the size minimum ends an appearance.
- Earned seconds are rounded down to the millisecond.
- All of a board's pixels in a frame count as one shape, even if a player splits it.
- Sponsors' names match whatever their case, but accents count. A sponsor in the rotation must have a contract.
- A CSV file's separator is the one that splits its header into the right columns: a comma, a semicolon, a tab or a bar.
- A board with no row in the rotation earns for nobody. Every board that was seen may be proposed.
- If the rotation runs past the last frame, the report says so, and counts only what was filmed.
- In the forecast, a slot lasts as long as its own frames do. It's worth nothing to a sponsor whose duration minimum takes more frames than it has, as can happen at the end of the match.
- When there isn't enough for all, the plan puts the next match's own promises before make-up time.
- Spare slots are shared out as a margin. A slot that would add nothing for anyone is left out of the proposal.
- `--out` may not be one of the input files that the command names, or any file that begins as frames do, with `P5`. The file behind any other pipe, such as compressed frames, can't be recognized.
- `measure` prints as it reads, so the rows before a damaged frame are printed, and then it fails.
