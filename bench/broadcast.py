"""Writes a made-up broadcast into a folder: broadcast.py FOLDER WIDTH HEIGHT FRAMES [SEED]

It makes match.pgm at 30 frames a second, and contracts.csv and rotation.csv for 24 boards and 15
sponsors. Wide shots pan and zoom along a slanted strip of three to nine boards, which covers 3% to
8% of the picture and is broken by players. About one frame in seven is a close-up that shows none.
"""
import math
import os
import random
import sys

FPS, BOARDS, SPONSORS, SLOT_SECONDS = 30, 24, 15, 30

# The share of the match that a sponsor is promised, on average. The boards can give about 0.25.
PROMISED_SHARE = 0.21


def draw_strip(pixels, width, height, time, phases):
    def swing(index, seconds):
        return math.sin(time / seconds + phases[index])

    in_view = 5.25 + 2.7 * swing(0, 6)
    first = (BOARDS - in_view) * (0.5 + 0.42 * swing(1, 7) + 0.08 * swing(2, 1.5))
    row = bytes(1 + int(first + in_view * x / width) for x in range(width))
    thickness = height * (0.058 - 0.024 * swing(0, 6))
    slope = 0.06 * swing(3, 9) + math.copysign(0.02, swing(3, 9))
    middle = height * (0.3 + 0.1 * swing(4, 11))
    reach = (thickness + abs(slope) * width) / 2
    top, bottom = math.ceil(middle - reach), math.ceil(middle + reach)
    for y in range(top, bottom):
        ends = (width / 2 + (y - middle + side * thickness / 2) / slope for side in (-1, 1))
        left, right = sorted(min(max(round(end), 0), width) for end in ends)
        pixels[y * width + left : y * width + right] = row[left:right]

    for player in range(6):
        left = width * 0.48 * (1 + swing(5 + player, 2 + player))
        for y in range(top, bottom):
            start = y * width + int(left + width / 400 * (1 + math.sin(y * 90 / height)))
            pixels[start : start + width // 70] = bytes(width // 70)


def frames(width, height, rng):
    while True:
        phases = [rng.uniform(0, math.tau) for _ in range(11)]
        for number in range(rng.randrange(6 * FPS, 30 * FPS)):
            pixels = bytearray(width * height)
            draw_strip(pixels, width, height, number / FPS, phases)
            yield pixels
        for _ in range(rng.randrange(1 * FPS, 5 * FPS)):
            yield bytes(width * height)


def write(folder, width, height, count, seed=1):
    rng = random.Random(seed)
    seconds = count // FPS
    os.makedirs(folder, exist_ok=True)
    with open(f"{folder}/contracts.csv", "w") as file:
        print("sponsor,promised_seconds,min_area_percent,min_seconds", file=file)
        for sponsor in range(SPONSORS):
            promised = round(seconds * PROMISED_SHARE * rng.uniform(0.6, 1.4))
            minimums = f"{rng.randint(25, 50) / 100},{rng.randint(10, 30) / 10}"
            print(f"Sponsor {sponsor + 1},{promised},{minimums}", file=file)

    with open(f"{folder}/rotation.csv", "w") as file:
        print("board,from_seconds,to_seconds,sponsor", file=file)
        for board in range(1, BOARDS + 1):
            sponsor = rng.randrange(SPONSORS)
            for start in range(0, seconds, SLOT_SECONDS):
                sponsor = (sponsor + rng.randrange(1, SPONSORS)) % SPONSORS
                print(f"{board},{start},{start + SLOT_SECONDS},Sponsor {sponsor + 1}", file=file)

    with open(f"{folder}/match.pgm", "wb") as file:
        for _, pixels in zip(range(count), frames(width, height, rng)):
            file.write(b"P5\n%d %d\n255\n" % (width, height) + pixels)


if __name__ == "__main__":
    write(sys.argv[1], *map(int, sys.argv[2:]))
