"""Writes a match that's slow to plan into a folder: flicker.py FOLDER FRAMES PROMISED_SECONDS

It makes match.pgm at 30 frames a second, and contracts.csv and an empty rotation.csv for 255 boards
and 15 sponsors. Each board is one pixel, which is in one frame in twenty, at random. Nobody earns
anything, so each sponsor is owed twice its promise.
"""
import os
import random
import sys

BOARDS, SPONSORS, CHANCE = 255, 15, 0.05


def write(folder, count, promised):
    rng = random.Random(1)
    os.makedirs(folder, exist_ok=True)
    with open(f"{folder}/contracts.csv", "w") as file:
        print("sponsor,promised_seconds,min_area_percent,min_seconds", file=file)
        for sponsor in range(SPONSORS):
            print(f"Sponsor {sponsor + 1},{promised},0,0", file=file)

    with open(f"{folder}/rotation.csv", "w") as file:
        print("board,from_seconds,to_seconds,sponsor", file=file)

    with open(f"{folder}/match.pgm", "wb") as file:
        for _ in range(count):
            pixels = bytes(board if rng.random() < CHANCE else 0 for board in range(1, BOARDS + 1))
            file.write(b"P5 %d 1 255\n" % BOARDS + pixels)


if __name__ == "__main__":
    write(sys.argv[1], *map(int, sys.argv[2:]))
