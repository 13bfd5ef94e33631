"""Writes made-up label frames to standard output: film.py WIDTH HEIGHT FRAMES [BOARDS]

A camera pans and zooms along a row of boards at 25 frames a second. Players pass in front of them,
and now and then the picture cuts to a close-up that shows none.
"""
import math
import sys


def frame(width, height, boards, number):
    time = number / 25
    pixels = bytearray(width * height)
    if time % 23 > 19:
        return pixels

    zoom = 1 + 0.5 * math.sin(time / 7)
    board_width = width * zoom * 2 / boards
    looks_at = boards * (0.5 + 0.35 * math.sin(time / 5) + 0.15 * math.sin(time / 1.3))
    row = bytearray(width)
    for board in range(boards):
        left, right = (
            min(max(round(width / 2 + (edge - looks_at) * board_width), 0), width)
            for edge in (board, board + 1)
        )
        row[left:right] = bytes([board + 1]) * (right - left)

    for player in range(4):
        left = int(width * 0.49 * (1 + math.sin(time / (2 + player) + player)))
        row[left : left + width // 60] = bytes(width // 60)

    top = int(height * (0.3 + 0.15 * math.sin(time / 11)))
    rows = int(height * 0.06 * zoom)
    pixels[top * width : (top + rows) * width] = row * rows
    return pixels


if __name__ == "__main__":
    width, height, count = map(int, sys.argv[1:4])
    boards = int(sys.argv[4]) if len(sys.argv) > 4 else 6
    for number in range(count):
        sys.stdout.buffer.write(b"P5\n%d %d\n255\n" % (width, height))
        sys.stdout.buffer.write(frame(width, height, boards, number))
