# Reviews

## 2027-01-08, at 9bddb9a

### Bug: the forecast takes off too-short slots twice
It shows time as uncovered that the proposed rotation is sure to earn, and can cost another sponsor its promise. Here one board is on screen in every frame of 90 minutes, so the camera leaves nothing to chance:

    python3 -c "import sys; sys.stdout.buffer.write(b'P5 1 1 255\n\1' * 161838)" > match.pgm
    printf 'sponsor,promised_seconds,min_area_percent,min_seconds\nA,300,1,30\n' > contracts.csv
    printf 'board,from_seconds,to_seconds,sponsor\n1,0,5400,A\n' > rotation.csv
    tmp/main report match.pgm --fps 29.97 --contracts contracts.csv --rotation rotation.csv --out next.csv

- **Right:** Forecast 540.540 and Uncovered 0. A gets the 18 slots that have the 900 frames that it needs, and each is a whole appearance on one board in one slot, which is what README.md says the forecast counts. A report with `--rotation next.csv` earns just that.
- **It gave:** Forecast 54.108, Uncovered 245.892, and the note that the rotation isn't expected to cover what's owed.

Two more cases, with the same kind of frames:
- **Another sponsor pays.** Take the contracts `A,1800,1,10` and `B,3000,1,1`, the rotation `1,0,2000,A` and `1,2000,5400,B`, and `--slot 10`. Both can be covered, since 180 slots are enough for A. It gave A 247 slots with a Forecast of 1732.461, and showed both as uncovered. Replayed, A earns 2472.472, and B is 72.473 short.
- **A short last slot does it too.** Take 100 frames at `--fps 1`, with `A,85,1,20` and `1,0,100,A`. A's three slots earn 90 seconds, but it gave Forecast 81 and Uncovered 4.

### For the owner to decide
README.md or NOTES.md names each of these gaps, except the last. I saw each one, and each could hurt a user.
1. **With `--bridge`, a second board can take away a sponsor's earnings.** Over 300 s at 25 fps, board 1 is large but lost in every 50th frame, and board 2 is always in view but too small. With a 3 s minimum and `--bridge 2`, the sponsor earns 299.960 on board 1 alone, and 0 on both. The planner walks into this: if board 2 is large for the last 4 s of each slot, it gives the sponsor both, with Forecast 300 and Uncovered 0. Replayed, that earns 57.640 of the 140 promised, and board 1 alone would have kept the promise.
2. **A bridge pays two sponsors for one board.** If A and B swap one board every 4 s for 60 s, `--fps 25 --bridge 100` gives them 60 s and 52 s.
3. **"Uncovered 0" leaves no margin.** On `bench/broadcast.py FOLDER 160 90 162000`, all 15 sponsors are shown as covered. Replayed on the very same frames, 4 get less than they're owed.
4. **Footage that stops between two frames replaces a good row of the season.** Running a match again on the first 10 of its 100 frames changed Earned from 100 to 10, with exit 0. The only sign is a note in the report, and nothing goes to standard error.
5. **The planner can miss an easy plan when there are few slots.** In a match of one slot, with a large board and a small one that are in view together, it gave the large one to the sponsor that could use either. The other sponsor got nothing, and the small board stayed empty.
6. **Planning can take minutes.** 90 minutes of 255 randomly flickering boards took 142 s with `--bridge 2`. With 24 realistic boards, no run took over 8 s.
7. **`--out` can destroy compressed frames,** as in `zcat m.gz | tmp/main report - … --out m.gz`.
8. **`--out` can destroy the season,** if it names that file in a run without `--season`. The run exits with 0.

### What else I tried, and found nothing wrong in
- 4,000 random matches against a Python model of the earnings and the forecast, with bridges from 0 to 100, rates from 0.4 to 1000 fps, mixed headers, files and pipes. The model's forecast follows the code's formula, so it shares the bug above.
- CSV with a byte-order mark, semicolons, thousands marks, repeated columns, rows of the wrong length, and names like formulas or with odd accents, spaces and control characters.
- 100 runs at once on one season; a season through a pipe, a link or standard input; closed or full outputs; frames cut short, or replaced or shortened during a run; and the program's output as its input.
- A frame of 65535x65535, 90 minutes with 1% of each board's frames lost, slots from 1 to 5,400 s, and a season of 9,999 matches for 100 sponsors.
