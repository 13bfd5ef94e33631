# Notes

## Open questions about the spec
There are none.

## Rules that must always hold
1. Pixel and frame counts are exactly what counting one pixel at a time gives.
2. A board that's smaller than the contract's minimum earns nothing.
3. An appearance that's shorter than the contract's minimum earns nothing, and one that meets both minimums earns all of its frames.
4. Two boards that show one sponsor never double its seconds.
5. The proposed rotation never gives one slot to two sponsors.
6. A shortfall is never hidden: not by rounding, and not by a plan that can't cover it.
7. Damaged input is refused, and never turned into a report.
8. Every second of shortfall in a season is either made up by a later match or shown in arrears, even after the sponsor has left.
9. Running a match again never counts it twice, and the order in which different matches are run never changes the arrears.
10. A run that fails leaves the season file as it was, unless it's killed or the disk fails just after the new file is in place. Runs at the same time never lose each other's matches.
11. Without `--bridge`, or with 0, no gap is bridged and the report has no Bridged column.
12. A larger `--bridge` never lowers what a sponsor earns.
13. A proposal never replaces a season.
14. A sponsor never earns a frame in which the rotation gives it no board.
15. A sponsor never earns less on several boards than on any one of them alone.

## Other rules
- Frame n is filmed at n / fps seconds, and belongs to the rotation's row with from <= that time < to.
- An appearance is a sponsor's, and not a board's, so a pan from one of its boards to the next is one appearance.
- Each board has to reach the size minimum alone. Small boards don't add up to it.
- Closeness to the center is only reported, and doesn't change what's earned.
- Exactly the minimum size or duration qualifies. One frame below the size minimum ends an appearance, unless it's in another board's bridged gap.
- With `--bridge N`, from 0 to 100, an appearance carries on over two kinds of gap of at most N frames. None of a longer gap counts.
  - One board is large enough, wholly off screen, and then large enough again, and is the sponsor's throughout. It doesn't matter what its other boards show.
  - None of the sponsor's boards is on screen, and it's large enough on any of them just before and just after. In each of the gap's frames, the rotation has to give it one of the boards that showed it so.
- A bridged gap's frames with no large board are lost. They aren't Too small, even if the appearance is too short to earn.
- Lost frames count toward an appearance's duration, and earn with it. They add no pixels, and are left out of Area's mean and of Too short. The Bridged column counts those that earned.
- Earned seconds are rounded down to the millisecond.
- All of a board's pixels in a frame count as one shape, even if a player splits it.
- Sponsors' names match whatever their case, but accents count. A sponsor in the rotation must have a contract.
- A CSV file's separator is the one that splits its header into the right columns: a comma, a semicolon, a tab or a bar.
- Only a file with semicolons takes decimal commas, and refuses `1.500` as having a thousands mark. With commas, tabs or bars, that's one and a half.
- The proposal and the season are saved as UTF-8 with commas, decimal points and no byte-order mark, whatever was read.
- A board with no row in the rotation earns for nobody. Every board that was seen may be proposed.
- If the rotation runs past the last frame, the report says so, and counts only what was filmed.
- The plan takes the next match to be as long as this one, with the same boards getting as much of the camera, though not at the same minutes. It doesn't allow for chance.
- The plan needn't cover everyone whenever that's possible. What it misses is shown as uncovered. But no sponsor is left uncovered where swapping one of its slots for one of another sponsor's, at the same time or any other, would raise both Forecasts.
- No appearance is planned across slots. A sponsor whose duration minimum takes more frames than a slot has gets none, and the report says to raise `--slot`.
- The forecast bridges the same gaps, but on one board and within one slot.
- In the forecast, a slot lasts as long as its own frames do. It's worth nothing to a sponsor whose duration minimum takes more frames than it has, as can happen at the end of the match. For that sponsor, a board's share of the camera is its share of the slots that are long enough.
- When there isn't enough for all, the plan puts the next match's own promises before make-up time.
- Spare slots are shared out as a margin. A slot that would add nothing for anyone is left out of the proposal.
- `--out` may not be one of the input files that the command names, or any file that begins as frames do, with `P5`. The file behind any other pipe, such as compressed frames, can't be recognized.
- Nor may `--out` be a file with a header that `--season` would accept, whatever its rows hold, or one that can't be read to find out. The run exits with 2, prints no report and changes no file. That's checked before the frames are read, and again before the report.
- `measure` prints as it reads, so the rows before a damaged frame are printed, and then it fails.

## The season's rules
- A promise is for one match. Without `--season`, the next match owes the promise and this match's shortfall. With it, the next match owes the promise and the arrears.
- `--season` and `--match` come together, and the match is from 1 to 9999. The season file has to exist, and can't be a pipe, `--out`, another input or any file of frames.
- A run replaces all of its match's rows with one for each contract. Other matches keep their names and figures. The file is saved in order of match.
- If that drops the row of a sponsor with no contract, the run names it on standard error, with the row's promised and earned seconds, and still succeeds. It warns once the new file is in place, so a run that leaves the season as it was doesn't.
- A sponsor's matches count in order of number. A shortfall adds to its arrears, and time above a match's promise makes up arrears as far as there are any. The rest isn't banked.
- A season is refused if it has any other column, even one with no name, or a sponsor twice in one match, or if a sponsor's arrears ever pass 1,000,000 seconds. That goes for the file as it's read, even if the run would replace the rows at fault, and for the season with the new match in it.
- The Season table covers every recorded match, even later ones. Former sponsors come last, ordered and spelled by their first rows in the statement. They get no slots, so all of their arrears are uncovered.
- The season file is checked before the frames are read. Once they have been, runs take turns to read it again, report and save it, so each report has every match that was recorded before it.
- The season is saved last, after the report and the proposal. So a run that can't save it may have given both, and still fails. If someone edits the file during a run's turn, the run fails with exit 2 and the edit stays.
- If the disk fails just after the new file is in place, the run exits with 2, and says that the season has the match but that it should be run again. A run that's killed at that point has recorded its match too.
