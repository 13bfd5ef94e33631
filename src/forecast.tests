import sim
import ./contracts { Percent }
import ./helpers {
  UpToTwo, any_bridge, any_contracts, any_frames, contract, film, forecast_from, ledger_of, measure,
}
import ./plain/exposure { Match }
import ./rotation { Rotation }
import ./timing { FrameRate, Seconds, duration }

// Gives the boards to sponsor 0.
fn lineup_of(boards: [Int]) -> Lineup {
  var lineup = Lineup.filled(256, none)
  for board in boards { lineup[board] = 0 }
  lineup
}

const two_periods = Periods { match_length: 4000, length: 2000 }

test "boards that are seen together aren't counted twice" {
  forecast = forecast_from(measure(["12", "12", "2", ""]), 1, two_periods, [contract(0, 0, 0)])
  expect forecast.expected(0, [lineup_of([1]), lineup_of([1])]) == 2000
  expect forecast.expected(0, [lineup_of([1, 2]), lineup_of([1, 2])]) == 3000
}

test "a board is worth the same in each period" {
  forecast = forecast_from(measure(["1", "1", "", ""]), 1, two_periods, [contract(0, 0, 0)])
  expect forecast.expected(0, [lineup_of([1]), lineup_of([])]) == 1000
  expect forecast.expected(0, [lineup_of([]), lineup_of([1])]) == 1000
}

test "nothing is expected of a board that's too small, or seen too briefly in a period" {
  forecast = forecast_from(measure(["1", "122", "122", "1"]), 1, two_periods, [contract(0, 20, 2)])
  expect forecast.expected(0, [lineup_of([1, 2]), lineup_of([1, 2])]) == 0
}

test "a gap is bridged on one board and within one period, unless the board is too small" {
  (sizes, frames) = each(
    ("11,,11,,,", 3),
    (",11,,11,,", 0),
    ("11,,22,,,", 0),
    ("11,1,11,,,", 0),
    ("11,11,,,11,11", 0),
  )

  filmed = measure(sizes.split(',').map(frame => copy frame))
  periods = Periods { match_length: 6000, length: 3000 }
  forecast = forecast_from(filmed, 1, periods, [contract(0, 20, 3)], bridge: 2)
  expect forecast.expected(0, [lineup_of([1, 2]), lineup_of([1, 2])]) == 1000 * frames
}

// Replays the match with each lineup in each period, and averages what the sponsor really earns.
test "a forecast is never above the mean of replays, and equals it with no duration minimum" (
  sizes: [(UpToTwo, UpToTwo); 9],
  owned: [(Bool, Bool); 3],
  min_pixels: UpToTwo,
  min_seconds: UpToTwo,
) {
  frames = sizes.map(((a, b)) => "1".repeat(a) + "2".repeat(b))
  filmed = film(frames)
  terms = contract(0, Percent.units(min_pixels * 100_000), Seconds.units(min_seconds * 1000))
  periods = Periods { match_length: 9000, length: 3000 }
  lineups = owned.map(
    ((first, second)) => lineup_of([Int(first), 2 * Int(second)].filter(board => board > 0))
  )

  var earned = 0
  for shift in 0..3 {
    rotation = Rotation.of_lineups(periods, lineups[shift..] + lineups[..shift])
    earned += 1000
      * exposure.total(Match { footage: filmed, rate: 1, rotation }, 0, terms).earned_frames
  }

  expected = forecast_from(measure(frames), 1, periods, [terms]).expected(0, lineups)
  if min_seconds <= 1 { expect expected == earned / 3 } else { expect expected <= earned / 3 }
}

// This doesn't say how a slot is valued. The ledger judges it, in the best match there could be.
test "a forecast is never above what its slots earn on boards that never leave the screen" (
  count: u8,
) {
  rate = FrameRate.units(sim.one_of([250, 500, 1000, 2997, 7500, 29_970]))
  best = measure(List<Text>.filled(1 + Int(count) / 2, "1111122222"))
  periods = Periods { match_length: duration(best.size, rate), length: 1000 * (1 + Sim.below(4)) }
  signed = any_contracts(2)
  lineups = List.filled_by(periods.count(), _ => {
    Lineup.filled_by(3, board => if board == 0 { none } else { sim.one_of<Sponsor?>([0, 1, none]) })
  })

  replay = ledger_of(best, rate, Rotation.of_lineups(periods, lineups), signed)
  for sponsor, terms in signed {
    usual = forecast_from(any_frames([1, 2], best.size), rate, periods, signed)
    expect usual.expected(sponsor, lineups) <= replay.earned(sponsor)
    bridged = forecast_from(any_frames([1, 2], best.size), rate, periods, signed, any_bridge())
    expect bridged.expected(sponsor, lineups) <= replay.earned(sponsor)

    // With no duration minimum, all it may lose of that match is a millisecond for each period.
    lost =
      replay.earned(sponsor) - forecast_from(best, rate, periods, signed).expected(sponsor, lineups)
    expect lost >= 0
    if terms.min_seconds == 0 { expect lost <= periods.count() }
  }
}

// The ledger judges this too, on the very same frames, so a forecast can't be too low either.
test "a board's forecast for the whole match is what its slots earn one at a time" (count: u8) {
  rate = FrameRate.units(sim.one_of([500, 1000, 2500, 2997, 7500]))
  frames = any_frames([1], 1 + Int(count) / 6)
  periods = Periods { match_length: duration(frames.size, rate), length: 1000 * (1 + Sim.below(4)) }
  signed = any_contracts(2)
  bridge = if each(false, true) { any_bridge() } else { 0 }
  forecast = forecast_from(frames, rate, periods, signed, bridge)
  for sponsor in 0..2 {
    lineups = List<Lineup>.filled(periods.count(), [none, sponsor])
    earned = Rotation.of_lineups(periods, lineups).bookings.sum(slot => {
      ledger_of(frames, rate, Rotation.of([slot]), signed, bridge).total(sponsor).earned_frames
    })

    // Each period's time is rounded down to the millisecond.
    expect 0 <= duration(earned, rate) - forecast.expected(sponsor, lineups) <= periods.count()
  }
}
