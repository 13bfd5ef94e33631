#!/usr/bin/env python3
"""Checks the built program's vector code and totals against plain Python, at real sizes."""
import csv
import itertools
import os
import random
import re
import subprocess
import sys

sys.dont_write_bytecode = True
sys.path.insert(0, os.path.join(os.path.dirname(__file__), "..", "demo"))
import film

PROGRAM = os.environ["PROGRAM"]


def run(*arguments):
    return subprocess.run([PROGRAM, *arguments], stdout=subprocess.PIPE, check=True, text=True).stdout


def write_csv(name, header, rows):
    with open(name, "w", newline="") as file:
        csv.writer(file).writerows([header.split(","), *rows])


def plain_rows(number, pixels, width):
    points = {}
    for at, label in enumerate(pixels):
        if label:
            points.setdefault(label, []).append((at % width, at // width))
    for board in sorted(points):
        xs, ys = zip(*points[board])
        cells = (number, board, len(xs), min(xs), min(ys), max(xs), max(ys), sum(xs), sum(ys))
        yield ",".join(map(str, cells))


def check_shapes(width, height):
    frames = [film.frame(width, height, 24, number) for number in (0, 300, 500)]
    frames.append(random.randbytes(width * height))
    with open("shapes.pgm", "wb") as file:
        file.writelines(b"P5 %d %d 255\n" % (width, height) + pixels for pixels in frames)
    expected = [row for at, pixels in enumerate(frames) for row in plain_rows(at, pixels, width)]
    assert run("measure", "shapes.pgm").splitlines()[1:] == expected


def check_ways_of_reading():
    """All cores read a file, whether or not its headers are of one length, and agree with a pipe."""
    frames = [film.frame(320, 180, 24, number) for number in range(1500)]
    outputs = set()
    for first_comment in (0, 700, len(frames)):
        with open("ways.pgm", "wb") as file:
            for number, pixels in enumerate(frames):
                comment = b"# %d\n" % number**2 if number >= first_comment else b""
                file.write(b"P5\n" + comment + b"320 180\n255\n" + pixels)
        for command in ('"$PROGRAM" measure ways.pgm', '"$PROGRAM" measure - < ways.pgm', 'cat ways.pgm | "$PROGRAM" measure -'):
            outputs.add(subprocess.check_output(command, shell=True))
    assert len(outputs) == 1
    assert outputs.pop().splitlines()[-1].startswith(b"1499,")


def check_largest_frame():
    side = 65535
    with subprocess.Popen([PROGRAM, "measure", "-"], stdin=subprocess.PIPE, stdout=subprocess.PIPE) as tool:
        tool.stdin.write(b"P5 %d %d 255\n" % (side, side))
        tool.stdin.writelines(itertools.repeat(b"\xff" * side, side))
        row = tool.communicate()[0].decode().splitlines()[1]
    total = side * sum(range(side))
    assert tool.returncode == 0
    assert row == f"0,255,{side * side},0,0,{side - 1},{side - 1},{total},{total}"


def plain_marks(tracks, bridge):
    """Each track says of one board, for each frame, whether it's large enough (L), too small (s), off
    screen (.) or another sponsor's (x). This says the same of the sponsor, or that it's lost (-)."""
    columns = list(zip(*tracks))
    marks = ["L" if "L" in column else "s" if "s" in column else "." for column in columns]
    gap = re.compile(r"(?<=L)\.+(?=L)")
    spans = [found.span() for track in tracks for found in gap.finditer(track)]
    for start, end in (found.span() for found in gap.finditer("".join(marks))):
        beside = [track for track in tracks if "L" in (track[start - 1], track[end])]
        if all(any(track[at] != "x" for track in beside) for at in range(start, end)):
            spans.append((start, end))
    for start, end in spans:
        if end - start <= bridge:
            marks[start:end] = ["L" if mark == "L" else "-" for mark in marks[start:end]]
    return "".join(marks)


def check_whole_match():
    """Ninety minutes at 25 frames a second, on a screen of 2,000 pixels, with 1% of them lost."""
    boards, sponsors, periods, period_frames = 12, 8, 180, 750
    min_pixels = [random.choice([8, 16, 24]) for _ in range(sponsors)]
    min_seconds = [random.choice([1, 2, 3]) for _ in range(sponsors)]
    contracts = [(f"S{s}", 900, min_pixels[s] / 20, min_seconds[s]) for s in range(sponsors)]
    write_csv("contracts.csv", "sponsor,promised_seconds,min_area_percent,min_seconds", contracts)
    owners = {(b, p): random.randrange(sponsors) for b in range(1, boards + 1) for p in range(periods)}
    bookings = [(b, 30 * p, 30 * p + 30, f"S{s}") for (b, p), s in owners.items()]
    write_csv("rotation.csv", "board,from_seconds,to_seconds,sponsor", bookings)

    sizes = {slot: [] for slot in owners}
    with open("match.pgm", "wb") as file:
        for number in range(periods * period_frames):
            pixels = bytes(2000) if random.random() < 0.01 else film.frame(100, 20, boards, number)
            file.write(b"P5 100 20 255\n" + pixels)
            for board in range(1, boards + 1):
                sizes[board, number // period_frames].append(pixels.count(board))

    tracks = [[""] * boards for _ in range(sponsors)]
    for (board, period), owner in owners.items():
        marks = "".join("L" if size >= min_pixels[owner] else "s" if size else "." for size in sizes[board, period])
        for sponsor in range(sponsors):
            tracks[sponsor][board - 1] += marks if sponsor == owner else "x" * period_frames

    options = "--contracts contracts.csv --rotation rotation.csv --fps 25 --out next.csv"
    for bridge in (0, 2, 100):
        report = run("report", "match.pgm", *options.split(), f"--bridge={bridge}")
        rows = report.split("Qualifying appearances\n")[1].splitlines()[1:]
        for sponsor in range(sponsors):
            appearances = re.findall("[L-]+", plain_marks(tracks[sponsor], bridge))
            earning = [frames for frames in appearances if len(frames) >= 25 * min_seconds[sponsor]]
            cells, earned = rows[sponsor].split(), "".join(earning)
            assert cells[:3] == [f"S{sponsor}", str(len(earning)), str(len(earned))]
            assert cells[6:] == ([str(earned.count("-"))] if bridge else [])

        with open("next.csv") as file:
            slots = [(row["board"], row["from_seconds"]) for row in csv.DictReader(file)]
        assert 0 < len(slots) == len(set(slots))


def check_longest_season():
    """All 9,999 matches, shuffled, for fifteen sponsors that have left and one that stays."""
    rows = [(m, f"São {s}", random.randrange(900), random.randrange(900)) for m in range(1, 10000) for s in range(16)]
    random.shuffle(rows)
    write_csv("season.csv", "match,sponsor,promised_seconds,earned_seconds", rows)
    write_csv("contracts.csv", "sponsor,promised_seconds,min_area_percent,min_seconds", [("São 0", 5, 0, 0)])
    write_csv("rotation.csv", "board,from_seconds,to_seconds,sponsor", [(1, 0, 1, "São 0")])
    with open("match.pgm", "wb") as file:
        file.write(b"P5 1 1 255\n\1")
    options = "--contracts contracts.csv --rotation rotation.csv --fps 1 --season season.csv --match 5000"
    report = run("report", "match.pgm", *options.split())

    rows = [row for row in rows if row[0] != 5000] + [(5000, "São 0", 5, 1)]
    arrears, expected = {}, []
    for match, sponsor, promised, earned in sorted(rows, key=lambda row: row[0]):
        before = arrears.get(sponsor, 0)
        after = arrears[sponsor] = max(before + promised - earned, 0)
        expected.append(f"{match},{sponsor},{promised}.000,{earned}.000,{max(before - after, 0)}.000,{after}.000")
    assert run("season", "season.csv").splitlines()[1:] == expected

    totals = report.split("Season, in seconds\n")[1].split("\n\n")[0].splitlines()[1:]
    assert {row.split("  ")[0]: float(row.split()[-1]) for row in totals} == arrears


random.seed(1)
check_shapes(1920, 1080)
check_shapes(853, 480)
check_ways_of_reading()
check_largest_frame()
check_whole_match()
check_longest_season()
