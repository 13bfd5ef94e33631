import random
import sim
import ./helpers {
  any_bridge, any_contracts, any_frames, contract, footage_of, forecast_from, measure,
}
import ./plain/plan as plain_plan
import ./rotation { Lineup }
import ./timing { Seconds, duration }

fn expect_plain_forecast(
  frames: [List<Shape>],
  rate: FrameRate,
  slot_length: Milliseconds,
  signed: [Contract],
  bridge: Bridge = 0,
) {
  periods = Periods { match_length: duration(frames.size, rate), length: slot_length }
  fast = forecast_from(frames, rate, periods, signed, bridge)
  plain = plain_plan.Forecast.new(footage_of(frames), rate, periods, signed, bridge)
  expect fast.boards == plain.boards

  for sponsor in 0..signed.size {
    var lineup = Lineup.filled(256, none), held = BoardSet {}
    for board in fast.boards {
      if Sim.below(3) == 0 {
        lineup[board] = sponsor
        held.toggle(board)
      }
    }

    expect fast.usable_frames(sponsor) == plain.usable_frames[sponsor]
    expect fast.expected(sponsor, [lineup]) == plain.expected(sponsor, [lineup])
    for board in fast.boards {
      var others = copy lineup
      others[board] = none
      alone = plain.alone(sponsor, board)
      shared = alone.frames.count_shared(plain.lineup_frames(sponsor, others))
      expect fast.added_frames(sponsor, board, held) == alone.count - shared
    }
  }
}

test "a forecast is the plain version's" (count: u8) {
  rate = FrameRate.units(sim.one_of([250, 1000, 2997, 7500]))
  frames = any_frames([1, 2, 63, 64, 200, 255], 1 + Int(count))
  slot_length = sim.one_of([1000, 3000, 30_000, 1_000_000_000])
  bridge = if each(false, true) { any_bridge() } else { 0 }
  expect_plain_forecast(frames, rate, slot_length, any_contracts(Sim.below(5)), bridge)
}

test "flickering boards make more groups than are kept at once" {
  var rng = random.new(1)
  frames = List.filled_by(2 * max_groups + 500, _ => {
    List.filled_by(16, at => at + 1).filter(_ => rng.below(2) == 0).map(board => {
      Shape { board, pixels: 1, left: 0, top: 0, right: 0, bottom: 0, sum_x: 0, sum_y: 0 }
    })
  })

  expect_plain_forecast(frames, 30, 30_000, [contract(0, 0, 0)])
}

test "a long period is grouped as it goes" (slot_seconds: u8) {
  frames = any_frames([1, 2, 3], max_wait_frames + Sim.below(max_wait_frames))
  bridge = if each(false, true) { any_bridge() } else { 0 }
  expect_plain_forecast(frames, 7.5, 1000 * (140 + Int(slot_seconds)), any_contracts(2), bridge)
}

test "a run may be longer than changes wait" {
  length = 2 * max_wait_frames
  frames = measure(List.filled_by(3 * max_wait_frames, at => if 5 <= at < 5 + length {
    "12"
  } else {
    "2"
  }))

  min_seconds = Seconds.units(1000 * (length + each(-1500, 0, 1)))
  expect_plain_forecast(frames, 1, 1_000_000_000, [contract(0, 0, min_seconds)])
}

// Board 2 changes during board 1's gap, which mustn't be grouped before it's known to be bridged.
test "a gap may be open while changes are grouped" {
  length = 2 * max_wait_frames
  (start, gap) = (max_wait_frames - each(0, 1, 4, 5, 6), each(5, 6))
  after_gap = each("11", "1")
  frames = measure(List.filled_by(length, at => {
    first = if at < start { "11" } else if at < start + gap { "" } else { after_gap }
    first + if at % 4 == 0 { "2" } else { "22" }
  }))

  signed = [contract(0, 20, 0), contract(0, 20, 3), contract(0, 10, 1500)]
  expect_plain_forecast(frames, 1, 1000 * length, signed, bridge: 5)
}
