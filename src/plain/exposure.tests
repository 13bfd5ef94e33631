import ../contracts { Percent }
import ../helpers { UpToTwo, contract, film, ledger_of, measure }
import ../shapes { Board }
import ../timing { Seconds }

// Returns the first sponsor's total, on which the plain version and the ledger have to agree.
fn both_totals(
  frames: [Text],
  rate: FrameRate,
  rotation: Rotation,
  signed: [Contract],
  bridge: Bridge = 0,
) -> Exposure {
  plain = total(Match { footage: film(frames), rate, rotation, bridge }, 0, signed[0])
  expect ledger_of(measure(frames), rate, rotation, signed, bridge).total(0) == plain
  plain
}

// At one frame a second, with the sponsor on boards 1 and 2 throughout.
fn on_two_boards(
  frames: [Text],
  min_area: Percent,
  min_seconds: Seconds,
  bridge: Bridge = 0,
) -> Exposure {
  rotation = Rotation.of([1, 2].map(board => Booking { board, from: 0, to: 999_000, sponsor: 0 }))
  both_totals(frames, 1, rotation, [contract(0, min_area, min_seconds)], bridge)
}

test "exactly the minimums earn, and anything less doesn't" {
  expect on_two_boards(["11", "11"], 20, 2).earned_frames == 2
  expect on_two_boards(["11", "11"], 20.0001, 2).earned_frames == 0
  expect on_two_boards(["11", "11"], 20, 2.001).earned_frames == 0
}

test "one small frame splits an appearance" {
  found = on_two_boards(["11", "1", "11", "11", "", "11", "11"], 20, 2)
  expect (found.earned_frames, found.too_small_frames, found.too_short_frames) == (4, 1, 1)
  expect found.appearances == 2
}

test "two boards add their areas, but not their seconds" {
  found = on_two_boards(["11222", "11222"], 20, 1)
  expect (found.earned_frames, found.appearances, found.area.pixels) == (2, 1, 10)
}

test "two small boards don't make a large one" {
  expect on_two_boards(["12"], 20, 0).earned_frames == 0
}

test "a pan from one board to the next is one appearance" {
  expect on_two_boards(["1", "2"], 10, 2).earned_frames == 2
}

test "with no minimums, a board still has to be on screen" {
  expect on_two_boards(["", "3", "1"], 0, 0).earned_frames == 1
}

test "lost frames count toward an appearance's duration, but add no pixels" {
  found = on_two_boards(["", "11", "", "22", "", "", "11", ""], 20, 6, bridge: 2)
  expect (found.earned_frames, found.bridged_frames, found.too_short_frames) == (6, 3, 0)
  expect (found.appearances, found.area.pixels) == (1, 6)
}

test "none of a longer gap counts" {
  (bridge, extra) = (each(0, 1, 100), each(0, 1))
  found = on_two_boards(["1"] + List<Text>.filled(bridge + extra, "") + ["1"], 0, 0, bridge)
  expect (found.earned_frames, found.appearances)
    == if extra == 0 { (bridge + 2, 1) } else { (2, 2) }
}

test "lost frames aren't too short" {
  expect on_two_boards(["1", "", "1"], 0, 4, bridge: 1) == Exposure { too_short_frames: 2 }
}

test "one board's gap is bridged whatever the other shows" {
  found = on_two_boards(["11", "2", "22", "", "2", "11"], 20, 6, bridge: 4)
  expect (found.earned_frames, found.bridged_frames, found.too_small_frames) == (6, 3, 0)
  expect (found.appearances, found.area.pixels) == (1, 6)
  expect on_two_boards(["11", "2", "22", "", "2", "11"], 20, 6, bridge: 3)
    == Exposure { too_small_frames: 2, too_short_frames: 3 }
}

test "a lost frame isn't too small, even if its appearance is too short" {
  expect on_two_boards(["11", "2", "11"], 20, 4, bridge: 1) == Exposure { too_short_frames: 2 }
}

test "two boards' gaps may overlap" {
  expect on_two_boards(["11", "2", "22", "11", "1", "22"], 20, 6, bridge: 2).earned_frames == 6
}

test "a frame in which the board is too small isn't bridged, nor is a gap beside it" {
  middle = each("1", "12", "1,", ",1", ",12,")
  found = on_two_boards("11,{middle},11".split(',').map(frame => copy frame), 20, 0, bridge: 100)
  expect (found.earned_frames, found.too_small_frames, found.appearances) == (2, 1, 2)
}

test "a small board beside a large one doesn't keep a gap from being bridged" {
  found = on_two_boards([each("112", "122"), "", each("112", "122")], 20, 3, bridge: 1)
  expect (found.earned_frames, found.too_small_frames, found.area.pixels) == (3, 0, 4)
}

test "a gap that the rotation makes isn't bridged" {
  rotation = Rotation.of([0, 1, 2].map(second => {
    Booking { board: 1, from: 1000 * second, to: 1000 * second + 1000, sponsor: second % 2 }
  }))

  found =
    both_totals(["1", "1", "1"], 1, rotation, [contract(0, 0, 3), contract(0, 0, 3)], bridge: 1)
  expect found == Exposure { too_short_frames: 2 }
}

// Board 1 is large before the gap, board 2 after it, and board 3 is too small on both sides.
test "in each frame of a gap, the sponsor needs a board that was large enough beside it" {
  boards: List<Board> = [1, each(1, 2, 4), each(1, 2, 4), 2]
  bookings = List.filled_by(4, second => {
    Booking { board: boards[second], from: 1000 * second, to: 1000 * second + 1000, sponsor: 0 }
  })

  rotation = Rotation.of(bookings + [Booking { board: 3, from: 0, to: 4000, sponsor: 0 }])
  found = both_totals(["11344", "", "", "22344"], 1, rotation, [contract(0, 20, 0)], bridge: 2)
  expect found.bridged_frames == if boards.has(4) { 0 } else { 2 }
}

type Step = Int where 1 <= it <= 1500

// Each board's bookings follow one another, and sponsor 2 stands for a gap.
fn bookings_of(turns: [(UpToTwo, Step, UpToTwo)]) -> List<Booking> {
  var bookings = List<Booking>(), free_at = [0, 0, 0]
  for (index, length, sponsor) in turns {
    from = free_at[index]
    if sponsor < 2 {
      bookings.push(Booking { board: index + 1, from, to: from + length, sponsor })
    }

    free_at[index] += length
  }

  bookings
}

// The plain version works from the pixels and the clock, at 7.5 frames a second.
test "totals match a plain version" (
  sizes: List<(UpToTwo, UpToTwo, UpToTwo)>,
  turns: List<(UpToTwo, Step, UpToTwo)>,
  min_pixels: UpToTwo,
  min_tenths: UpToTwo,
  bridge: UpToTwo,
) {
  frames = sizes.map(((a, b, c)) => "1".repeat(a) + "2".repeat(b) + "3".repeat(c))
  bookings = bookings_of(turns)
  given = List.filled_by(frames.size, frame => {
    bookings
      .filter(one => one.sponsor == 0 and one.from * 75 <= frame * 10_000 < one.to * 75)
      .map(one => one.board)
  })

  seen =
    List.filled_by(frames.size, at => given[at].filter(board => frames[at].contains("{board}")))
  large = List.filled_by(frames.size, at => {
    seen[at].filter(board => frames[at].count("{board}") >= min_pixels)
  })

  var is_lost = List.filled(frames.size, false)
  for end in 0..frames.size {
    for start in max(end - bridge, 1)..end {
      (before, gap, after) =
        (large[start - 1], List.filled_by(end - start, at => start + at), large[end])
      is_blank = not before.is_empty() and not after.is_empty() and gap.all(at => {
        seen[at].is_empty() and (before + after).any(board => given[at].has(board))
      })

      is_one_board = before.any(board => {
        after.has(board) and gap.all(at => given[at].has(board) and not seen[at].has(board))
      })

      if is_blank or is_one_board {
        for at in gap { is_lost[at] = true }
      }
    }
  }

  var small = 0, short = 0, earned = 0, appearances = 0, area = 0, bridged = 0, run = List<Int>()
  for at in 0..=frames.size {
    if at < frames.size and (is_lost[at] or not large[at].is_empty()) {
      run.push(large[at].sum(board => frames[at].count("{board}")))
      continue
    }

    if at < frames.size and not seen[at].is_empty() { small += 1 }
    if not run.is_empty() and run.size * 100 >= min_tenths * 2 * 75 {
      earned += run.size
      appearances += 1
      area += run.sum()
      bridged += run.count(size => size == 0)
    } else {
      short += run.count(size => size > 0)
    }

    run.clear()
  }

  terms = contract(0, Percent.units(min_pixels * 100_000), Seconds.units(min_tenths * 200))
  found = both_totals(frames, 7.5, Rotation.of(bookings), [terms, terms], bridge)
  expect (found.earned_frames, found.appearances, found.area.pixels) == (earned, appearances, area)
  expect (found.too_small_frames, found.bridged_frames) == (small, bridged)
  expect found.too_short_frames == short
}
