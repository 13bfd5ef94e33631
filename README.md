# Sponsor board exposure report

A football club promises each of its sponsors some seconds on screen in every match. `sponsor-board` checks those promises. It reads the broadcast's frames, in which the pitchside boards are already labeled, and reports how long and how large each sponsor appeared. Then it proposes a rotation of the boards for the next match, to make up any shortfall.

## What it needs
A report takes three files, and the frame rate.

- **The frames** are 8-bit binary PGM (P5) pictures of one size, one after another. Each pixel is a board's number from 1 to 255, or 0 where there's no board. Give `-` as the file's name to read them from standard input.
- **The contracts** are a CSV file like [demo/contracts.csv](demo/contracts.csv). Each `sponsor` is promised `promised_seconds` in every match. Its time only counts while one of its boards fills at least `min_area_percent` of the screen, for at least `min_seconds` in a row.
- **The rotation** is a CSV file like [demo/rotation.csv](demo/rotation.csv). Each row says which `sponsor` a `board` showed, from `from_seconds` up to `to_seconds`. Every sponsor in it must have a contract.

The CSV files are UTF-8. They can have commas and decimal points, or semicolons and decimal commas.

## Run a report
These commands build the program, make up five minutes of frames, and report on them. Run them in the project's top folder.

    stet build -o tmp/sponsor-board
    python3 demo/film.py 320 180 7500 > tmp/match.pgm
    tmp/sponsor-board report tmp/match.pgm --fps 25 \
      --contracts demo/contracts.csv --rotation demo/rotation.csv --out tmp/next.csv

The last one prints [demo/report.txt](demo/report.txt), which ends with these tables:

    Screen time, in seconds
    Sponsor          Promised   Earned  Shortfall  Too small  Too short
    Banco Tucano      110.000   93.640     16.360     99.440      5.000
    Café Serra Azul    90.000  211.560      0.000     36.080      0.720
    Guaraná Sabiá      65.000   61.880      3.120    135.960      3.680

    Next match, in seconds
    Sponsor             Owed  Slots  Forecast  Uncovered
    Banco Tucano     126.360     24   147.248      0.000
    Café Serra Azul   90.000     16   166.304      0.000
    Guaraná Sabiá     68.120     20    84.192      0.000

Banco Tucano fell 16.36 seconds short, so the next match owes it 126.36, and the proposed rotation is expected to give it about 147. That rotation is saved in tmp/next.csv, ready to be the next report's `--rotation`. Without `--out`, it's printed after the report.

The program exits with 1 if it refuses what an input holds, and with 2 for a wrong option or a file that it can't read or write. A shortfall isn't an error.

## Reading the report
- An **appearance** is a run of frames in which at least one of the sponsor's boards is large enough, so it carries on when the camera pans from one of them to the next. Its time is **Earned** if it also lasts long enough. **Too small** and **Too short** are the time on screen that missed each minimum.
- **Area** is the mean share of the screen in the frames that were counted. A sponsor's boards add their areas, but not their seconds.
- **Closeness** is 1 for a board whose centroid is at the screen's center, and 0 at a corner. Its mean is weighted by area, and it doesn't change what's earned.
- **Owed** is the next match's promise plus this match's shortfall.
- A **slot** is one board for 30 seconds, or for as many as `--slot` says.
- The **Forecast** is what the sponsor's slots should earn if each board gets the same share of the camera as in this match. **Uncovered** is what that leaves of Owed.

## Other things it does

### Bridging lost frames
If the labeler loses a board for a frame or two, that ends an appearance, and both halves may be too short to earn. Add `--bridge N` to carry an appearance over gaps of up to N frames in which the board is off screen. N is from 0 to 100, and is 0 by default. The lost frames earn with the appearance, and with N above 0, a **Bridged** column says how many did. [NOTES.md](NOTES.md) says exactly which gaps count.

### Keeping a season
A report by itself knows only one match, so make-up time that isn't delivered is forgotten. To carry it on, start a season file with just a header, and give each report that file and the match's number, from 1 to 9999:

    echo match,sponsor,promised_seconds,earned_seconds > tmp/season.csv
    tmp/sponsor-board report tmp/match.pgm --fps 25 \
      --contracts demo/contracts.csv --rotation demo/rotation.csv \
      --season tmp/season.csv --match 1
    tmp/sponsor-board season tmp/season.csv

The report gains a **Season** table, and Owed becomes the promise plus the sponsor's **arrears**. A shortfall adds to the arrears, and time above a later match's promise makes them up. The rest isn't banked. A sponsor that has left keeps its arrears, but gets no slots, so they're all uncovered. The `season` command changes nothing, and prints each row with what it made up and the arrears after it.

You can run matches in any order, again, or at the same time. You can also edit the file, so long as you add no columns.

### Auditing the figures
This lists each board's pixel count, bounds and coordinate sums in each frame:

    tmp/sponsor-board measure tmp/match.pgm > tmp/shapes.csv

## Limits

### The plan
- **The planner can miss an easy cover, even with many slots, and can do worse than the current rotation.** It only moves one slot or swaps two at a time. What it misses is shown as Uncovered.
- **The forecast is an average, so an Uncovered of 0 leaves no margin for chance.** One sample match had all 15 sponsors covered. When it was replayed on the very same frames, 4 got less than they were owed, and one of them a tenth less.
- **A sponsor that earns only by pans across its boards gets no slots,** and the report doesn't say why. The forecast only counts appearances that fit on one board in one slot.
- A sponsor whose `min_seconds` takes more frames than a slot has gets none either. The report then says to raise `--slot`.
- Planning can take minutes if many boards come and go at random. See [Speed](#speed).

### Mistakes that it can't see
- Footage that stops just between two frames looks like a shorter match, and only what was filmed counts. The report has a note if the rotation runs past the last frame, but the run succeeds, and **it replaces that match's rows in a season.**
- A rotation that stops early gets no note, and the rest of the match earns for nobody.
- The program can't tell why a board was off screen, so a large `--bridge` also pays for short close-ups.
- Names match whatever their case, but accents and the spaces between words count. In a season, a respelled name starts a new account.
- Only a file with semicolons refuses `1.500` as having a thousands mark. In any other, that's one and a half.
- A season file that's cut short in its last number is accepted, with the digits that are left.

### Your files
- **Run an old match with the contracts that it was played under,** since a run replaces all of its match's rows in the season. If that drops the row of a sponsor with no contract, a warning on standard error gives the row's promised and earned seconds.
- `--out` refuses to replace an input, a file of frames or a season. But it can't recognize compressed frames, so `zcat m.gz | sponsor-board report - … --out m.gz` destroys them.
- A run that fails leaves the season as it was, unless it's killed or the disk fails just after the new file is in place. If so, run it again.

### Sizes
A frame can be up to 65,535 pixels wide and high, and the rate up to 1,000 frames a second. A match, a promise or a sponsor's arrears can be up to 1,000,000 seconds.

## What's proved
The compiler proves these rules of the code that runs, from the frames' bytes to the cells of the report's tables. Their terms are defined in [src/counting.stet](src/counting.stet), [src/earning.stet](src/earning.stet) and [src/arrears.stet](src/arrears.stet).

### Frames
- **Every frame counts once, in order,** from a pipe or a file, however it's cut into pieces and shared among cores. This supposes that the file doesn't change while it's read.
- **Damaged frames never become a report.** Input that gets one is nothing but whole frames, with well-formed headers and no label above their largest. That they're all of one size is checked on every run.
- **Each board's pixel count, bounds and coordinate sums are what counting one pixel at a time gives,** and measuring can't overflow. A frame lists just the boards that have pixels, each once, and their bounds lie on the screen. The report's Frames and Pixels for each board add those up exactly.

### Earnings
- **A sponsor earns exactly the frames of its appearances that meet both minimums,** going by the pixels, the rotation and the gaps that `--bridge` allows. A frame counts once, however many boards show the sponsor. Bridged is exactly the lost frames that earned. The sponsor's other frames on screen are counted as too small or too short, unless they're lost.
- **A larger `--bridge` never lowers what a sponsor earns, and `--bridge 0` bridges no gap.** A lost frame earns only between two in which the sponsor is large enough. A frame in which it's on screen but too small earns only in another board's gap.
- **A sponsor never earns less on several boards than on any one of them alone,** and never earns a frame in which the rotation gives it no board.
- **Rounding never hides a shortfall.** Minimums and times convert to pixels and frames exactly. Earned is those frames' time, rounded down to the millisecond, and Shortfall is what that leaves of the promise.

### The plan
- **No rotation, whether read or proposed, books a board twice** at any moment.
- **All that's owed is either forecast or shown as uncovered,** and the report has a note if any is uncovered. Owed is the promise plus the shortfall or the arrears.
- **The Forecast is for just the slots of the rotation that's printed or saved.** A slot with fewer frames than the sponsor's duration minimum adds nothing, and two boards that show a sponsor at once don't double it. A board's share of the camera is out of the frames of the slots that are long enough. How many of those it would have earned in is only tested.

### The season
- **Every second of shortfall is made up by a later match or is in arrears,** and no surplus is banked. The Season table has those figures for every sponsor with a row or a contract, and a former sponsor's arrears are all Owed and Uncovered.
- **Running a match again never counts it twice, and the order in which different matches are run never changes the arrears.** A run replaces just its match's rows, with each contract's Promised and Earned. That a sponsor isn't in a match twice is checked on every run.
- **The season is saved only after its report and proposal have been given,** and it's the season that they were made from. Once the save has succeeded, the run can't fail. But a save that fails at its very end can still have recorded the match.
- A run that succeeds warns of just its match's old rows for sponsors with no contract.
- `--out` is checked for a season before the proposal is saved. Telling a season by its header is only tested.

The proofs are about runs that finish. Only measuring a frame's pixels is proved never to panic, and other indexes and sums are checked at run time.

## What's only tested
- **Input and options.** Tests check that valid input is accepted, that the right fault is named for damaged input, and what `--out` and `--season` may name. They also cover reading the CSV files and refusing mistakes in them, since the proofs start from what was read.
- **Text.** Tests check the layout of the tables, the rows of `measure` and `season` and the wording of warnings, and that a saved proposal or season reads back the same.
- **The rest of the report.** No proof covers Widest, Tallest, Area, Closeness, Appearances, Slots, a sponsor's Pixels, or the seconds under Too small and Too short, though most are compared with a plain version. Nor does one cover the first line, the other notes, or that former sponsors are listed once each, in the right order and spelling.
- **The forecast and the planner.** Both match plain versions exactly. The forecast is also compared with replays, and is never above what its slots would earn on boards that never left the screen. The planner covers the debts in sample matches that have 60 slots a board and a tenth to spare. On small plans, every swap is tried, to see that none would raise the Forecasts of an uncovered sponsor and another.
- **Saving.** Simulations check that runs at the same time lose no match, and that a kill, a power cut or a failing disk leaves the old season or the new one.

Whole reports and seasons are also compared with separate models. The built program is compared with Python on the largest frame, a 90-minute match and a season of 9,999 matches.

## Speed
These times are for whole reports, with 24 boards and 15 sponsors at 30 fps. They were measured on four cores of an AMD EPYC with AVX-512, with the files cached.

| Frames | Time | Memory |
|-|-|-|
| 90 minutes at 320x180 (9.3 GB), from a file | 0.23 s | 6.5 MB |
| 3 minutes at 1920x1080 (11.2 GB), from a file | 0.20 s | 4 MB |
| The same through a pipe from `cat` | 2.8 s | 3 MB |

Name a file or redirect one with `<` if you can, since all cores then read it. A season of 9,999 matches adds about 0.1 s and 32 MB. The slowest frame to measure is pure noise, which takes a core about 10 ms at 1920x1080. To make the first match in the table, run `python3 bench/broadcast.py FOLDER 320 180 162000`.

Planning is slowest when many boards come and go at random, and then it grows much faster than the match's length. For 90 minutes of 255 such boards, it took 12 s when every sponsor could be covered, and nearly 6 minutes when they couldn't. `python3 bench/flicker.py FOLDER 162000 900` makes the first of those matches, and 5400 in place of 900 makes the second. A small `--bridge` lets more such boards earn. With promises of 90 seconds and a `min_seconds` of 0.1, `--bridge 2` took the same frames from 0.3 s to 49 s.

## Finding your way in the code
[SPEC.md](SPEC.md) is the owner's brief, and [NOTES.md](NOTES.md) has the rules that must always hold and the finer ones. To check a change, run `stet prove --thorough` and then `stet test --thorough --scripts`.

- src/ is the program, with each module's tests beside it. Start at `run_report` in [src/main.stet](src/main.stet).
- src/proofs/ has the lemmas that help to prove its claims.
- src/plain/ has slow, plain versions that only tests run. Keep them apart from the code that they check, or one slip could change both.
- src/end_to_end/ has tests that run the whole command on a simulated machine, with a file for each subject.
- test/ has scripts that run the built program.
