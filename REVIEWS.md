# Reviews
Since these reviews, the first one's bug and its points 1, 2 and 8 have been fixed, and so has the second one's bug 1. Its bug 2 is now a limit that README.md states.

## 2027-01-08, at 9bddb9a

### Bug: the forecast takes off too-short slots twice
It shows time as uncovered that the proposed rotation is sure to earn, and can cost another sponsor its promise. Here one board is on screen in every frame of 90 minutes, so the camera leaves nothing to chance:

    python3 -c "import sys; sys.stdout.buffer.write(b'P5 1 1 255\n\1' * 161838)" > match.pgm
    printf 'sponsor,promised_seconds,min_area_percent,min_seconds\nA,300,1,30\n' > contracts.csv
    printf 'board,from_seconds,to_seconds,sponsor\n1,0,5400,A\n' > rotation.csv
    tmp/main report match.pgm --fps 29.97 --contracts contracts.csv --rotation rotation.csv --out next.csv

- **Right:** Forecast 540.540 and Uncovered 0. A gets the 18 slots that have the 900 frames that it needs, and each is a whole appearance on one board in one slot, which is what README.md says the forecast counts. A report with `--rotation next.csv` earns just that.
- **It gave:** Forecast 54.108, Uncovered 245.892, and the note that the rotation isn't expected to cover what's owed.

Two more cases, with the same kind of frames:
- **Another sponsor pays.** Take the contracts `A,1800,1,10` and `B,3000,1,1`, the rotation `1,0,2000,A` and `1,2000,5400,B`, and `--slot 10`. Both can be covered, since 180 slots are enough for A. It gave A 247 slots with a Forecast of 1732.461, and showed both as uncovered. Replayed, A earns 2472.472, and B is 72.473 short.
- **A short last slot does it too.** Take 100 frames at `--fps 1`, with `A,85,1,20` and `1,0,100,A`. A's three slots earn 90 seconds, but it gave Forecast 81 and Uncovered 4.

### For the owner to decide
README.md or NOTES.md names each of these gaps, except the last. I saw each one, and each could hurt a user.
1. **With `--bridge`, a second board can take away a sponsor's earnings.** Over 300 s at 25 fps, board 1 is large but lost in every 50th frame, and board 2 is always in view but too small. With a 3 s minimum and `--bridge 2`, the sponsor earns 299.960 on board 1 alone, and 0 on both. The planner walks into this: if board 2 is large for the last 4 s of each slot, it gives the sponsor both, with Forecast 300 and Uncovered 0. Replayed, that earns 57.640 of the 140 promised, and board 1 alone would have kept the promise.
2. **A bridge pays two sponsors for one board.** If A and B swap one board every 4 s for 60 s, `--fps 25 --bridge 100` gives them 60 s and 52 s.
3. **"Uncovered 0" leaves no margin.** On `bench/broadcast.py FOLDER 160 90 162000`, all 15 sponsors are shown as covered. Replayed on the very same frames, 4 get less than they're owed.
4. **Footage that stops between two frames replaces a good row of the season.** Running a match again on the first 10 of its 100 frames changed Earned from 100 to 10, with exit 0. The only sign is a note in the report, and nothing goes to standard error.
5. **The planner can miss an easy plan when there are few slots.** In a match of one slot, with a large board and a small one that are in view together, it gave the large one to the sponsor that could use either. The other sponsor got nothing, and the small board stayed empty.
6. **Planning can take minutes.** 90 minutes of 255 randomly flickering boards took 142 s with `--bridge 2`. With 24 realistic boards, no run took over 8 s.
7. **`--out` can destroy compressed frames,** as in `zcat m.gz | tmp/main report - … --out m.gz`.
8. **`--out` can destroy the season,** if it names that file in a run without `--season`. The run exits with 0.

### What else I tried, and found nothing wrong in
- 4,000 random matches against a Python model of the earnings and the forecast, with bridges from 0 to 100, rates from 0.4 to 1000 fps, mixed headers, files and pipes. The model's forecast follows the code's formula, so it shares the bug above.
- CSV with a byte-order mark, semicolons, thousands marks, repeated columns, rows of the wrong length, and names like formulas or with odd accents, spaces and control characters.
- 100 runs at once on one season; a season through a pipe, a link or standard input; closed or full outputs; frames cut short, or replaced or shortened during a run; and the program's output as its input.
- A frame of 65535x65535, 90 minutes with 1% of each board's frames lost, slots from 1 to 5,400 s, and a season of 9,999 matches for 100 sponsors.

## 2027-01-08, a second review, at 7e27b06
The code hasn't changed since the review above, so its bug is still open. Both bugs here are in the plan, and not in the forecast: each Forecast below is just what a replay earns.

### Bug 1: the more a sponsor is owed, the less make-up time it gets, down to none
Over 90 minutes, each 30 s shows board 1 alone for 5 s, both boards for 20 s, and board 2 alone for 5 s. A was left off the boards by mistake:

    python3 -c "import sys; sys.stdout.buffer.write(b''.join(b'P5 2 1 255\n' + f for f in [b'\1\0'] * 5 + [b'\1\2'] * 20 + [b'\0\2'] * 5) * 180)" > match.pgm
    printf 'sponsor,promised_seconds,min_area_percent,min_seconds\nA,3600,1,1\nB,3600,1,1\n' > contracts.csv
    printf 'board,from_seconds,to_seconds,sponsor\n2,0,5400,B\n' > rotation.csv
    tmp/main report match.pgm --fps 1 --contracts contracts.csv --rotation rotation.csv --out next.csv

- **Right:** B keeps its 3600 s, and A gets about 4680, which makes up 1080. The rows `1,0,5400,A`, `2,0,4320,B` and `2,4320,5400,A` earn that, and simply giving each a board earns both 4500. SPEC.md has the command plan how to make up any shortfall.
- **It gave:** 3600 s each, so **nothing is made up**. For half of the match, one sponsor has both boards, though they're mostly in view together.

The same frames and contracts get a better plan when A is owed less. Add the row `1,0,T,A` to the rotation:

| T | A is owed | A's Forecast | B's Forecast |
|-|-|-|-|
| 3000 | 4700 | 4680 | 3600 |
| 1800 | 5700 | 4080 | 3600 |
| 600 | 6700 | 3600 | 3600 |

- **It can break both promises too.** With promises of 3610, both sponsors get 3600, though a board each keeps both with 890 s to spare. NOTES.md says that the plan puts the next match's own promises first.
- **In a season, large arrears are never paid off.** With the rotation `1,0,5400,A` and `2,0,5400,B`, and an earlier match in which A fell 4000 s short or more, the plan again makes up nothing.
- **Realistic footage shows it, more mildly.** Take `bench/broadcast.py FOLDER 160 90 162000` at `--fps 30` as match 2. With the season row `1,Sponsor 1,3000,0`, that sponsor's Forecast is 2417.607. With 10000 in place of 3000, it's 2150.088, and all sponsors' make-up time together falls from 1747 s to 1350 s.

### Bug 2: the proposal breaks promises that the current rotation keeps with a fifth to spare
Four boards are in view two at a time, and nobody has a shortfall:

    python3 -c "import sys; sys.stdout.buffer.write(b''.join((b'P5 2 1 255\n' + f) * 5 for f in [b'\1\3', b'\3\2', b'\2\4', b'\4\1']) * 270)" > match.pgm
    printf 'sponsor,promised_seconds,min_area_percent,min_seconds\nA,4500,1,1\nB,4500,1,1\n' > contracts.csv
    printf 'board,from_seconds,to_seconds,sponsor\n1,0,5400,A\n2,0,5400,A\n3,0,5400,B\n4,0,5400,B\n' > rotation.csv
    tmp/main report match.pgm --fps 1 --contracts contracts.csv --rotation rotation.csv --out next.csv

- **Right:** Uncovered 0, since the rotation that it was given earns each sponsor 5400 s. NOTES.md lets the plan miss a cover, but README.md says that it misses one that only just fits, or where a board has few slots. Here each board has 180.
- **It gave:** 4050 s each, with 450 s Uncovered for both.

This one is rarer. In such a match, 8 of the 24 ways to number the boards did it, but none of 2,500 random matches with boards in one row did.

### For the owner to decide
These are besides the eight above. README.md or NOTES.md implies each, and I saw each one.
1. **A sponsor that earns only by pans across its boards gets no slots at all.** If the camera moves between two boards every 2 s for 300 s, a sponsor on both with a 3 s minimum earns 300 s. The proposal is empty, and the report shows the promise as Uncovered without saying why.
2. **A rotation that stops early gets no note,** though one that runs too long does. With only the first half's rows of the broadcast above, the total shortfall went from 1632 s to 8313 s, with exit 0.
3. **A season file that's cut short in its last number is accepted.** `1,A,100,1`, with no line ending, gives arrears of 99 s where `1,A,100,100` was meant.
4. **A respelled name starts a new account.** A surplus under `Cafe Azul`, or with two spaces in the name, makes up none of the arrears of `Café Azul`.
5. **A thousands mark in a file with tabs or commas is read as a decimal point.** A promise of `1.500` with 100 s earned shows no shortfall.

### What else I tried, and found nothing wrong in
- `measure` and every column of Boards against Python, on 700 random inputs with widths from 1 to 65535, long header comments, and labels that look like header text. `measure` read each from a file and from a pipe.
- 2,600 odd names, with quotes, apostrophes, separators, line breaks and invisible characters, through the proposal and three matches of a season.
- About 20 ways to write a number, for `--fps` and under three separators; a season with reordered columns, a repeated header, an open quote or bare CRs.
- File names that are 255 bytes long or aren't UTF-8, `--out /dev/stdout` into a file, standard input that's partly read, and one run beside another whose output is read slowly.
- Planning time for 90 minutes of pans over 60 to 255 boards, with 30 to 50 sponsors, which took 14 s at most.
