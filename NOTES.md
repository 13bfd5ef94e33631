# Notes

## Rules that must always hold
1. Pixel and frame counts are exactly what counting one pixel at a time gives.
2. A board that's smaller than the contract's minimum earns nothing.
3. An appearance that's shorter than the contract's minimum earns nothing, and one that meets both minimums earns all of its frames.
4. Two boards that show one sponsor never double its seconds.
5. The proposed rotation never gives one slot to two sponsors.
6. A shortfall is never hidden: not by rounding, and not by a plan that can't cover it.
7. Damaged input is refused, and never turned into a report.
8. Every second of shortfall in a season is either made up by a later match or shown in arrears, even after the sponsor has left.
9. Running a match again never counts it twice, and the order in which different matches are run never changes the arrears.
10. A run that fails leaves the season file as it was, unless it's killed or the disk fails just after the new file is in place. Then the match is recorded, and if it was the disk, the run exits with 2 and says to run it again.
11. Runs at the same time never lose each other's matches.
12. A larger `--bridge` never lowers what a sponsor earns, and a bridge of 0 bridges no gap.
13. A proposal never replaces a season.
14. A sponsor never earns a frame in which the rotation gives it no board.
15. A sponsor never earns less on several boards than on any one of them alone.

## Other rules

### Earning
- Frame n is filmed at n / fps seconds, and belongs to the rotation's row with from <= that time < to. A board with no row earns for nobody.
- All of a board's pixels in a frame count as one shape, even if a player splits it.
- Exactly the minimum size or duration qualifies. Small boards don't add up to the size minimum.
- `--bridge N` carries an appearance over two kinds of gap of at most N frames. None of a longer gap counts.
  - One board is large enough, wholly off screen, and then large enough again, and is the sponsor's throughout. It doesn't matter what its other boards show.
  - None of the sponsor's boards is on screen, and it's large enough on any of them just before and just after. In each of the gap's frames, the rotation has to give it one of the boards that showed it so.
- One frame in which the sponsor is on screen but too small ends an appearance, unless it's in another board's bridged gap.
- A bridged gap's frames with no large board are lost. They count toward the appearance's duration, but add no pixels, and are left out of Area, Too small and Too short, even if the appearance is too short to earn.

### Planning
- The plan takes the next match to be as long as this one, with the same boards getting as much of the camera, though not at the same minutes. Every board that was seen may be proposed, even one that the rotation left empty.
- When there isn't enough for all, the plan puts the next match's own promises before make-up time.
- Spare slots are shared out as a margin. A slot that would add nothing for anyone is left out of the proposal.
- No sponsor is left uncovered where swapping one of its slots for one of another sponsor's, at the same time or any other, would raise both Forecasts.
- In the forecast, a slot lasts as long as its own frames do. It's worth nothing to a sponsor whose duration minimum takes more frames than it has, as can happen at the end of the match. For that sponsor, a board's share of the camera is its share of the slots that are long enough.
- The forecast bridges the same gaps as the report, but on one board and within one slot.

### Files
- A CSV file's separator is the one that splits its header into the right columns: a comma, a semicolon, a tab or a bar.
- The proposal and the season are saved as UTF-8 with commas, decimal points and no byte-order mark, whatever was read.
- Neither `--out` nor `--season` may be another file that the command names, or any file that begins as frames do, with `P5`. Nor may `--season` be the standard input that the frames come from. `--out` may not be a file with a season's header, whatever its rows hold, or one that can't be read to find out. Such a run exits with 2, prints no report and changes no file. All of that is checked before the frames are read, and `--out` is checked for a season again before the report.
- `measure` prints as it reads, so the rows before a damaged frame are printed, and then it fails.

### The season
- `--season` and `--match` come together, and the season file has to exist and can't be a pipe.
- A sponsor's matches count in order of number, and the file is saved in that order. Matches other than the one that's run keep their names and figures.
- The warning of a dropped row comes once the new file is in place, so a run that leaves the season as it was gives none. It doesn't make the run fail.
- A season is refused if it has any other column, even one with no name, or a sponsor twice in one match, or if a sponsor's arrears ever pass 1,000,000 seconds. That goes for the file as it's read, even if the run would replace the rows at fault, and for the season with the new match in it.
- The Season table covers every recorded match, even later ones. Former sponsors come last, ordered and spelled by their first rows in the statement.
- The season file is checked before the frames are read. Once they have been, runs take turns to read it again, report and save it, so each report has every match that was recorded before it.
- The season is saved last, so a run that can't save it may have given both the report and the proposal, and still fails. If someone edits the file during a run's turn, the run fails with exit 2 and the edit stays.
