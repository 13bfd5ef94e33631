# Sponsor board exposure report

`sponsor-board` reads a match's labeled frames, totals each sponsor's visible area and screen time, compares them with the contracts, and proposes the next match's rotation to make up any shortfall.

## Try it
Build it with `stet build -o tmp/sponsor-board`. Then report on five made-up minutes:

    python3 demo/film.py 320 180 7500 > tmp/match.pgm
    tmp/sponsor-board report tmp/match.pgm --fps 25 \
      --contracts demo/contracts.csv --rotation demo/rotation.csv --out tmp/next.csv

It prints [demo/report.txt](demo/report.txt), which ends:

    Screen time, in seconds
    Sponsor          Promised   Earned  Shortfall  Too small  Too short
    Banco Tucano      110.000   93.640     16.360     99.440      5.000
    Café Serra Azul    90.000  211.560      0.000     36.080      0.720
    Guaraná Sabiá      65.000   61.880      3.120    135.960      3.680

    Next match, in seconds
    Sponsor             Owed  Slots  Forecast  Uncovered
    Banco Tucano     126.360     24   147.248      0.000
    Café Serra Azul   90.000     16   166.304      0.000
    Guaraná Sabiá     68.120     20    84.192      0.000

The proposal is saved in the rotation's own format, or printed if there's no `--out`. To audit the figures, list each board's pixel count, bounds and coordinate sums in each frame:

    tmp/sponsor-board measure tmp/match.pgm > tmp/shapes.csv

It exits with 1 if an input's contents are refused, and with 2 for a wrong option or a file that it can't read or write. A shortfall isn't an error.

## Inputs
- **Frames** are 8-bit binary PGM (P5) pictures of one size, one after another, in a file or on standard input (`-`). A pixel is a board's number from 1 to 255, or 0 for none.
- **Contracts** have the columns `sponsor`, `promised_seconds` (for each match), `min_area_percent` (of the screen, for one board) and `min_seconds` (for one appearance).
- **The rotation** has `board`, `from_seconds`, `to_seconds` and `sponsor`.

Both are UTF-8 CSV, with commas and decimal points, or with semicolons and decimal commas.

## Reading the report
- An **appearance** is an unbroken run of frames in which at least one of the sponsor's boards meets the size minimum. It earns if it also meets the duration minimum. **Too small** and **Too short** are the time on screen that missed each.
- **Area** is the mean share of the screen, in the frames counted. A sponsor's boards add their areas, but not their seconds.
- **Closeness** is 1 for a board whose centroid is at the screen's center, and 0 at a corner. The mean is weighted by area.
- A **slot** is one board for 30 seconds, or what `--slot` says. **Owed** is the promise plus this match's shortfall.
- The **forecast** supposes that boards get the same share of the camera as in this match. It's cautious, and only counts appearances that fit on one board in one slot. The planner is a local search, so it can miss a plan that only just fits. What it doesn't cover is shown as **Uncovered**.

[NOTES.md](NOTES.md) has the finer rules and the open questions.

## What's proved
- Given each board's pixel count in each frame, a sponsor earns exactly the frames of its appearances that meet both minimums. Each counts once, however many boards show the sponsor.
- Minimums and times convert to pixels and frames exactly. Frames convert to seconds by rounding down, and a shortfall is exactly what those seconds leave of the promise.
- No rotation, whether read or proposed, books a board twice at any moment.

## What's only tested
- The vector code's counts, bounds and sums match a plain version: in generated tests, and in the built program against Python. So do the totals of a whole 90-minute match.
- Reading frames and CSV, refusing damaged input, keeping the counts by frame, areas, closeness, and writing the report and the proposal.
- The forecast, against replays, and that the planner covers the debts in sample matches with a tenth to spare.

## Speed
On four cores of a Xeon with AVX-512:

| Job | Time |
|-|-|
| Measuring a typical 1920x1080 frame on one core | 0.05 ms, where a pixel at a time takes 0.8 ms |
| The same for pure noise, the worst case | 15 ms, where a pixel at a time takes 4 ms |
| 2,500 such typical frames from a cached file | 0.24 s |
| A whole match of them (135,000 frames, 280 GB) through a pipe | 100 s, mostly the pipe's, in 33 MB |
| Planning 90 minutes for 24 boards and 15 sponsors | 3 s |
| The same for 255 boards and 50 sponsors | 76 s, in 535 MB |
