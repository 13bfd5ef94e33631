import sim
import ./helpers { any_bridge, any_contracts, any_frames, footage_of, ledger_of }
import ./plain/exposure { Match }
import ./rotation { Booking }
import ./shapes { Board }

// Each board's bookings follow one another, with gaps, and some are shorter than a frame.
fn any_rotation(boards: [Board], sponsors: Int) -> Rotation {
  var bookings = List<Booking>()
  for board in boards {
    var from = 0
    for _ in 0..Sim.below(12) {
      to = from + 1 + Sim.below(sim.one_of([100, 3000, 40_000]))
      if Sim.below(5) > 0 {
        bookings.push(Booking { board, from, to, sponsor: Sim.below(sponsors) })
      }

      from = to
    }
  }

  Rotation.of(bookings)
}

// Sums of so few sightings are exact, so their order can't change even a closeness.
test "totals are the plain version's" (count: u8) {
  boards: List<Board> = [1, 2, 3, 100, 255]
  frames = any_frames(boards, count)
  signed = any_contracts(1 + Sim.below(4))
  rate = FrameRate.units(sim.one_of([250, 1000, 2997, 7500]))
  bridge = if each(false, true) { any_bridge() } else { 0 }
  played = Match {
    footage: footage_of(frames),
    rate,
    rotation: any_rotation(boards, signed.size),
    bridge,
  }

  ledger = ledger_of(frames, rate, played.rotation, signed, bridge)

  expect ledger.frame_count == frames.size
  for sponsor, contract in signed {
    expect ledger.total(sponsor) == exposure.total(played, sponsor, contract)
  }

  for board, track in played.footage.tracks {
    var area = Area {}
    for sighting in track.sightings { area.add(sighting) }
    seen = track.sightings.count(sighting => sighting.pixels > 0)
    expect ledger.boards[board]
      == BoardTotal { frames: seen, area, widest: track.widest, tallest: track.tallest }
  }
}

test "a larger bridge never earns less, or has more that was too small" (
  count: u8,
  a: Bridge,
  b: Bridge,
) {
  is_alone = each(false, true)
  frames = any_frames(if is_alone { [1] } else { [1, 2, 3] }, count)
  (signed, shown) = (any_contracts(2), any_rotation([1, 2, 3], 2))
  narrow = ledger_of(frames, 2.997, shown, signed, min(a, b))
  wide = ledger_of(frames, 2.997, shown, signed, max(a, b))
  for sponsor in 0..2 {
    expect narrow.earned(sponsor) <= wide.earned(sponsor)

    // Only another board's gap can take in a frame that's too small.
    taken_in = narrow.total(sponsor).too_small_frames - wide.total(sponsor).too_small_frames
    if is_alone { expect taken_in == 0 } else { expect taken_in >= 0 }
  }
}

// Board 9 is never on screen.
test "a sponsor earns no more frames than it has a board that the camera sees" (count: u8) {
  frames = any_frames([1, 2], count)
  shown = any_rotation([1, 2, 9], 2)
  ledger = ledger_of(frames, 2.997, shown, any_contracts(2), any_bridge())
  for sponsor in 0..2 {
    own = shown.bookings.filter(booking => booking.sponsor == sponsor and booking.board != 9)
    booked = List.filled_by(frames.size, frame => {
      own.any(booking => booking.from * 2997 <= frame * 1_000_000 < booking.to * 2997)
    })

    expect ledger.total(sponsor).earned_frames <= booked.count(is_booked => is_booked)
  }
}

test "a sponsor never earns less on several boards than on any one of them alone" (count: u8) {
  boards: List<Board> = [1, 2, 200]
  frames = any_frames(boards, count)
  (signed, shown, bridge) = (any_contracts(2), any_rotation(boards, 2), any_bridge())
  together = ledger_of(frames, 2.997, shown, signed, bridge)
  for board in boards {
    one = Rotation.of(shown.bookings.filter(booking => booking.board == board))
    alone = ledger_of(frames, 2.997, one, signed, bridge)
    for sponsor in 0..2 { expect alone.earned(sponsor) <= together.earned(sponsor) }
  }
}
