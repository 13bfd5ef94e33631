# Sponsor board exposure report

`sponsor-board` reads a match's labeled frames, totals each sponsor's visible area and screen time, compares them with the contracts, and proposes the next match's rotation to make up any shortfall.

## Try it
Build it with `stet build -o tmp/sponsor-board`. Then report on five made-up minutes:

    python3 demo/film.py 320 180 7500 > tmp/match.pgm
    tmp/sponsor-board report tmp/match.pgm --fps 25 \
      --contracts demo/contracts.csv --rotation demo/rotation.csv --out tmp/next.csv

It prints [demo/report.txt](demo/report.txt), which ends:

    Screen time, in seconds
    Sponsor          Promised   Earned  Shortfall  Too small  Too short
    Banco Tucano      110.000   93.640     16.360     99.440      5.000
    Café Serra Azul    90.000  211.560      0.000     36.080      0.720
    Guaraná Sabiá      65.000   61.880      3.120    135.960      3.680

    Next match, in seconds
    Sponsor             Owed  Slots  Forecast  Uncovered
    Banco Tucano     126.360     24   147.248      0.000
    Café Serra Azul   90.000     16   166.304      0.000
    Guaraná Sabiá     68.120     20    84.192      0.000

The proposal is saved in the rotation's own format, or printed if there's no `--out`. To audit the figures, list each board's pixel count, bounds and coordinate sums in each frame:

    tmp/sponsor-board measure tmp/match.pgm > tmp/shapes.csv

It exits with 1 if an input's contents are refused, and with 2 for a wrong option or a file that it can't read or write. A shortfall isn't an error.

## Inputs
- **Frames** are 8-bit binary PGM (P5) pictures of one size, one after another, in a file or on standard input (`-`). A pixel is a board's number from 1 to 255, or 0 for none.
- **Contracts** have the columns `sponsor`, `promised_seconds` (for each match), `min_area_percent` (of the screen, for one board) and `min_seconds` (for one appearance).
- **The rotation** has `board`, `from_seconds`, `to_seconds` and `sponsor`.

Both are UTF-8 CSV, with commas and decimal points, or with semicolons and decimal commas.

## Reading the report
- An **appearance** is an unbroken run of frames in which at least one of the sponsor's boards meets the size minimum. It earns if it also meets the duration minimum. **Too small** and **Too short** are the time on screen that missed each.
- **Area** is the mean share of the screen, in the frames counted. A sponsor's boards add their areas, but not their seconds.
- **Closeness** is 1 for a board whose centroid is at the screen's center, and 0 at a corner. The mean is weighted by area.
- A **slot** is one board for 30 seconds, or what `--slot` says. **Owed** is the promise plus this match's shortfall.
- The **forecast** supposes that boards get the same share of the camera as in this match. It's cautious, and only counts appearances that fit on one board in one slot. The planner is a local search, so it can miss a plan that only just fits. What it doesn't cover is shown as **Uncovered**.

[NOTES.md](NOTES.md) has the finer rules and the open questions.

## What's proved
- Minimums and times convert to pixels and frames exactly. Frames convert to seconds by rounding down, and a shortfall is exactly what those seconds leave of the promise.
- No rotation, whether read or proposed, books a board twice at any moment.
- In a plain version of the totals, given each board's pixel count in each frame, a sponsor earns exactly the frames of its appearances that meet both minimums. Each counts once, however many boards show the sponsor. **The program doesn't run that version,** and is only tested against it.

## What's only tested
- The program's totals, which it keeps as the frames arrive, match that plain version's. So do those of a whole 90-minute match in the built program, against Python.
- The vector code's counts, bounds and sums match a plain version: in generated tests, and in the built program against Python.
- The forecast and the plan match plain versions, slot for slot. The forecast is also tested against replays, and the planner covers the debts in sample matches with a tenth to spare.
- Reading frames and CSV, refusing damaged input, finding where a slot's frames end, areas, closeness, and writing the report and the proposal.

## Speed
These are whole reports, with their proposals, for 24 boards and 15 sponsors at 30 fps. They're from four cores of a Xeon with AVX-512, with the files cached.

| Frames | Time | Memory | Just reading them takes |
|-|-|-|-|
| 90 minutes at 320x180 (9.3 GB), from a file | 0.58 s | 6 MB | 0.42 s |
| 3 minutes at 1920x1080 (11.2 GB), from a file | 0.57 s | 3.8 MB | 0.5 s |
| The same through a pipe from `cat` | 6 s | 2.9 MB | nearly all of that |

To make such a match, run `python3 bench/broadcast.py FOLDER 320 180 162000`.

Name a file or redirect one with `<` if you can, since all cores read that. The worst case is a frame whose label changes at every pixel, as in noise, which takes a core about 20 ms at 1920x1080.
