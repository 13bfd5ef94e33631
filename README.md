# Sponsor board exposure report

`sponsor-board` reads a match's labeled frames, totals each sponsor's visible area and screen time, compares them with the contracts, and proposes the next match's rotation to make up any shortfall. It can also keep each sponsor's account across a season.

## Try it
Build it with `stet build -o tmp/sponsor-board`. Then report on five made-up minutes:

    python3 demo/film.py 320 180 7500 > tmp/match.pgm
    tmp/sponsor-board report tmp/match.pgm --fps 25 \
      --contracts demo/contracts.csv --rotation demo/rotation.csv --out tmp/next.csv

It prints [demo/report.txt](demo/report.txt), which ends:

    Screen time, in seconds
    Sponsor          Promised   Earned  Shortfall  Too small  Too short
    Banco Tucano      110.000   93.640     16.360     99.440      5.000
    Café Serra Azul    90.000  211.560      0.000     36.080      0.720
    Guaraná Sabiá      65.000   61.880      3.120    135.960      3.680

    Next match, in seconds
    Sponsor             Owed  Slots  Forecast  Uncovered
    Banco Tucano     126.360     24   147.248      0.000
    Café Serra Azul   90.000     16   166.304      0.000
    Guaraná Sabiá     68.120     20    84.192      0.000

The proposal is saved as a rotation, always with commas and decimal points, or printed if there's no `--out`. It can replace an earlier proposal, but not an input or a season. To audit the figures, list each board's pixel count, bounds and coordinate sums in each frame:

    tmp/sponsor-board measure tmp/match.pgm > tmp/shapes.csv

It exits with 1 if an input's contents are refused, and with 2 for a wrong option or a file that it can't read or write. A shortfall isn't an error.

## Bridging lost frames
If the labeler loses a board for a frame or two, that ends an appearance, and both halves may be too short to earn. `report --bridge N` carries an appearance over each gap of at most N frames in which a board is off screen, if it's large enough on both sides and stays the sponsor's, whatever its other boards show. If none of them is on screen, the sponsor may come back on another, so long as the rotation always gives it a board that was large enough just before or just after the gap. N is from 0 to 100, and is 0 by default. In a sample match, losing 1% of the frames cost a quarter of the earned time, and `--bridge 2` got nearly all of it back.

The lost frames count toward the appearance's duration and earn with it, and a last column, **Bridged**, says how many of a sponsor's Frames they are. They add no pixels, and are left out of Area, Too small and Too short. Any other frame in which the sponsor is on screen but too small still ends the appearance. The program can't tell why a board was off screen, so a large N also pays for short close-ups.

## Keeping a season
Without a season file, a report knows only its own match, so make-up time that isn't delivered is forgotten. To carry it on, start a file with just a header, and give each report that file and the match's number, from 1 to 9999:

    echo match,sponsor,promised_seconds,earned_seconds > tmp/season.csv
    tmp/sponsor-board report tmp/match.pgm --fps 25 \
      --contracts demo/contracts.csv --rotation demo/rotation.csv \
      --season tmp/season.csv --match 1
    tmp/sponsor-board season tmp/season.csv

The report gains a **Season** table, and plans for each sponsor's **arrears**. A shortfall adds to them, and time above a later match's promise makes them up. The rest isn't banked. A sponsor that has left keeps its arrears, which are shown as uncovered. `season` changes nothing, and prints each row as CSV, with what it made up and the arrears after it.

Matches can be run in any order, again, or at the same time. A run replaces all of its match's rows, so **run an old match with the contracts that it was played under.** If a run drops the row of a sponsor that has no contract, it warns on standard error, with the row's promised and earned seconds. You may edit the file, but it can't have other columns. A run that fails leaves it as it was, unless it's killed or the disk fails just after the new file is in place. If so, just run it again.

## Inputs
- **Frames** are 8-bit binary PGM (P5) pictures of one size, one after another, in a file or on standard input (`-`). A pixel is a board's number from 1 to 255, or 0 for none.
- **Contracts** have the columns `sponsor`, `promised_seconds` (for each match), `min_area_percent` (of the screen, for one board) and `min_seconds` (for one appearance).
- **The rotation** has `board`, `from_seconds`, `to_seconds` and `sponsor`.

Both are UTF-8 CSV, with commas and decimal points, or with semicolons and decimal commas.

## Reading the report
- An **appearance** is a run of frames in which at least one of the sponsor's boards meets the size minimum, unbroken but for gaps that are bridged. It earns if it also meets the duration minimum. **Too small** and **Too short** are the time on screen that missed each.
- **Area** is the mean share of the screen, in the frames counted that weren't lost. A sponsor's boards add their areas, but not their seconds.
- **Closeness** is 1 for a board whose centroid is at the screen's center, and 0 at a corner. The mean is weighted by area.
- A **slot** is one board for 30 seconds, or what `--slot` says. **Owed** is the promise plus this match's shortfall, or with a season, plus the arrears.
- The **forecast** supposes that boards get the same share of the camera as in this match, going by the slots that are long enough for the sponsor's minimum. It only counts appearances that fit on one board in one slot, with their bridged gaps. It's an average, and a match can fall short of it: replayed on the very same frames, one of the 15 sponsors in a sample match earned a tenth less.
- The planner is a local search that moves one slot at a time, and swaps two wherever that raises the Forecasts of both an uncovered sponsor and another. **It can miss an easy cover even with many slots, and do worse than the current rotation.** What it doesn't cover is shown as **Uncovered**.

[NOTES.md](NOTES.md) has the finer rules and the open questions.

## What's proved
These are about the code that runs, from the frames' bytes to the cells of the report's tables. The rules are defined in [src/counting.stet](src/counting.stet), [src/earning.stet](src/earning.stet) and [src/arrears.stet](src/arrears.stet).

- **Every frame counts once, in order,** from a pipe or a file, however it's cut into pieces and shared among cores. This supposes that the file doesn't change while it's read.
- **Damaged frames never become a report.** Input that gets one is nothing but whole frames, with well-formed headers and no label above their largest. That they're all of one size is checked on every run. Footage that stops just between two frames can't be told from a shorter match, and does get a report.
- **Each board's pixel count, bounds and coordinate sums** in a frame are what counting one pixel at a time gives, and measuring can't overflow. A frame lists just the boards that have pixels, each once, and their bounds lie on the screen. The report's Frames and Pixels for each board add those up exactly.
- **A sponsor earns exactly the frames of its appearances that meet both minimums,** going by the pixels, by what the rotation has on each board in each frame and by the gaps that `--bridge` allows. Bridged is exactly the lost frames among them. A frame counts once, however many boards show the sponsor, so it never earns more frames than there were. Its other frames on screen are counted as too small or too short, unless they're lost.
- **A larger `--bridge` never lowers what a sponsor earns, and `--bridge 0` bridges no gap.** A lost frame earns only between two in which the sponsor is large enough. A frame in which it's on screen but too small earns only in another board's gap.
- **A sponsor never earns less on several boards than on any one of them alone,** and never earns a frame in which the rotation gives it no board.
- **Rounding never hides a shortfall.** Minimums and times convert to pixels and frames exactly. Earned is those frames' time, rounded down, and Shortfall is what that leaves of the promise.
- **All that's owed is either forecast or shown as uncovered.** Owed is the promise plus the shortfall or the arrears, and Uncovered is what the Forecast leaves of that. The report has a note if any is uncovered.
- **The Forecast is for just the slots of the rotation that's printed or saved,** and a slot with fewer frames than the sponsor's duration minimum adds nothing. Two boards that show a sponsor at once don't double it. A board's share is out of the frames of the slots that are long enough. How many of those it would have earned in is only tested.
- **No rotation, whether read or proposed, books a board twice** at any moment.
- **Every second of a season's shortfall is made up by a later match or is in arrears,** and no surplus is banked. The Season table has those figures for every sponsor with a row or a contract, and a former sponsor's arrears are all Owed and Uncovered.
- **Running a match again never counts it twice, and the order in which different matches are run never changes the arrears.** A run replaces just its match's rows, with each contract's Promised and Earned, and the accounts follow from the rows alone. That a sponsor isn't in a match twice is checked on every run.
- **The season is saved only after its report and proposal have been given,** and it's the season that they were made from. Once the save has succeeded, the run can't fail. But a save that fails at its very end can still have recorded the match.

The proofs are about runs that finish. Only measuring a frame's pixels is proved never to panic, and other indexes and sums are checked at run time.

## What's only tested
- That valid input is accepted, which fault is named for damaged input, and the command line, including that neither `--out` nor `--season` replaces another file that's named.
- Telling a season's file by its header. That `--out` is checked for one before the proposal is saved is proved.
- Reading the contracts, the rotation and the season from CSV, and refusing mistakes in them. The proofs start from what was read.
- Turning the figures into text: laying out the tables, the rows of `measure` and `season`, and writing and saving the proposal's and the season's CSV, which have to read back the same.
- That runs at the same time lose no match, and that a kill, a power cut or a failing disk leaves the old season or the new one.
- The text of the warning about dropped rows. Which rows a successful run warns of is proved: just that match's rows for sponsors with no contract.
- That former sponsors are listed once each, in the statement's order and spelling.
- The report's other columns: Widest, Tallest, Area, Closeness, Appearances, Slots, a sponsor's Pixels, and the seconds under Too small and Too short. Most are compared with a plain version. Its first line and its other notes are only tested too.
- Which frames each board would have earned in, with or without a bridge, and the plan, which match plain versions slot for slot. The forecast is also tested against replays, to be what a board's slots earn one at a time, and never to be above what its slots would earn on boards that never left the screen. The planner covers the debts in sample matches of 60 slots a board, with a tenth to spare. Every swap is tried on small plans, to see that none would raise the Forecasts of an uncovered sponsor and another.

Whole reports are also compared with a separate model, and the built program with Python, on the largest frame, a 90-minute match and a season of 9,999 matches.

## Speed
These are whole reports, with their proposals, for 24 boards and 15 sponsors at 30 fps. They're from four cores of a Xeon with AVX-512, with the files cached.

| Frames | Time | Memory | Just reading them takes |
|-|-|-|-|
| 90 minutes at 320x180 (9.3 GB), from a file | 0.58 s | 6 MB | 0.42 s |
| 3 minutes at 1920x1080 (11.2 GB), from a file | 0.57 s | 3.8 MB | 0.5 s |
| The same through a pipe from `cat` | 6 s | 2.9 MB | nearly all of that |

A season of 9,999 matches for those sponsors adds about 0.2 s and 35 MB.

To make such a match, run `python3 bench/broadcast.py FOLDER 320 180 162000`.

Name a file or redirect one with `<` if you can, since all cores read that. The worst case is a frame whose label changes at every pixel, as in noise, which takes a core about 20 ms at 1920x1080. Planning is slowest when many boards come and go at random, and then grows with the square of the match's length: 90 minutes of 255 such boards and 15 sponsors takes about 40 s. A small `--bridge` lets more such boards earn, and took one such match from 4 s to 77 s. Looking for swaps adds to that if anyone is uncovered. With nobody covered, it added a seventh to an ordinary match, but took one of 255 such boards from 1 minute to 14.
