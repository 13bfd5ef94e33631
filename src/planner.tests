import random
import sim
import ./contracts { Contract, Percent }
import ./helpers {
  UpToThree, any_contracts, any_frames, contract, footage_of, forecast_from, measure,
}
import ./plain/plan as plain_plan
import ./rotation { Rotation }
import ./timing { FrameRate, Periods, duration }

// Each frame is a second and a period. Each sponsor's size minimum is in pixels.
fn forecast_of(frames: [Text], min_pixels: [Int]) -> Forecast {
  signed = min_pixels.map(pixels => contract(0, Percent.units(pixels * 100_000), 0))
  forecast_from(
    measure(frames),
    1,
    Periods { match_length: frames.size * 1000, length: 1000 },
    signed,
  )
}

fn debt(promised: Int, make_up: Int) -> Debt {
  Debt { promised: promised * 1000, make_up: make_up * 1000 }
}

// The seconds that each sponsor can expect from the plan.
fn planned_seconds(forecast: Forecast, debts: [Debt]) -> List<Int> {
  lineups = plan(forecast, debts)
  List.filled_by(debts.size, sponsor => forecast.expected(sponsor, lineups) / 1000)
}

const one_board = List<Text>.filled(12, "1")

test "a shortfall is made up on top of the promise" {
  expect planned_seconds(forecast_of(one_board, [1, 1]), [debt(4, 0), debt(5, 3)]) == [4, 8]
}

test "one sponsor's make-up time doesn't break another's promise" {
  expect planned_seconds(forecast_of(one_board, [1, 1]), [debt(5, 0), debt(6, 6)]) == [5, 7]
}

test "spare or missing time is shared in proportion" {
  forecast = forecast_of(one_board, [1, 1])
  expect planned_seconds(forecast, [debt(1, 0), debt(2, 0)]) == [4, 8]
  expect planned_seconds(forecast, [debt(10, 0), debt(20, 0)]) == [4, 8]
}

test "the only large board goes to the sponsor that needs it" {
  forecast = forecast_of(List<Text>.filled(12, "1112"), [1, 3])
  expect planned_seconds(forecast, [debt(6, 6), debt(12, 0)]) == [12, 12]
}

test "a sponsor gets several boards at once if they're seen at different times" {
  expect planned_seconds(forecast_of(["1", "2", "3"], [1]), [debt(3, 0)]) == [3]
}

test "a slot that would help nobody stays free" {
  forecast = forecast_of(["12", "12"], [1, 5, 1])
  lineups = plan(forecast, [debt(9, 0), debt(9, 0), debt(0, 0)])
  expect Rotation.of_lineups(forecast.periods, lineups).bookings.map(one => one.sponsor) == [0, 0]
}

test "no boards, no sponsors, and the largest debts" {
  expect planned_seconds(forecast_of([""], [1]), [debt(1, 1)]) == [0]
  expect planned_seconds(forecast_of(["1"], []), []).is_empty()
  most = debt(1_000_000, 1_000_000)
  expect planned_seconds(forecast_of(one_board, [1, 1]), [most, most]) == [6, 6]
}

// A board each would earn both sponsors 4500 seconds.
test "a sponsor that's owed more has no less made up" {
  (promised, planned) = each((3600, [4680, 3600]), (3610, [4675, 3625]))
  shortfall = each(1100, 2100, 3100, 3600, 3610, 1_000_000)
  slot =
    measure(List<Text>.filled(5, "1") + List<Text>.filled(20, "12") + List<Text>.filled(5, "2"))
  frames = List.filled_by(5400, frame => slot[frame % 30])
  periods = Periods { match_length: 5_400_000, length: 30_000 }
  forecast = forecast_from(frames, 1, periods, List.filled(2, contract(0, 1, 1)))
  expect planned_seconds(forecast, [debt(promised, shortfall), debt(promised, 0)]) == planned
}

test "the search's running totals are the forecast's, and no free slot could cover a gap" (
  sizes: [(UpToThree, UpToThree, UpToThree); 5],
  terms: [(UpToThree, UpToThree, UpToThree); 3],
) {
  frames = sizes.map(((a, b, c)) => "1".repeat(a) + "2".repeat(b) + "3".repeat(c))
  forecast = forecast_of(frames, terms.map(term => term.0))
  debts = terms.map(term => debt(term.1, term.2))
  var search = Search.new(forecast, debts.map(owed => owed.unprotected()))
  search.settle()
  settled = search.periods.map(period => period.lineup)

  lineups = plan(forecast, debts)
  for sponsor, owed in debts {
    expect search.standings[sponsor].scaled_time / 5 == forecast.expected(sponsor, settled)
    expected = forecast.expected(sponsor, lineups)
    if expected >= owed.total() { continue }

    // Giving it every free slot at once wouldn't add anything.
    var filled = copy lineups
    for edit lineup in filled {
      for board in forecast.boards { lineup[board] = lineup[board] else sponsor }
    }

    expect forecast.expected(sponsor, filled) == expected
  }
}

// Planning for far more than there is gives a rotation with no waste. Nine tenths of what that one
// delivers can certainly be covered, and a careless plan wouldn't.
test "debts are covered if there's a tenth to spare" {
  var rng = random.new(u64(each(0..12)))
  var frames = List<Text>(), oversold = List<Debt>()
  for _ in 0..60 {
    frames.push("1".repeat(rng.below(4)) + "2".repeat(rng.below(3)) + "333".repeat(rng.below(2)))
  }

  for _ in 0..4 { oversold.push(debt(100 + rng.below(400), 0)) }

  forecast = forecast_of(frames, [1, 2, 3, 1])
  owed = planned_seconds(forecast, oversold).map(seconds => seconds * 9 / 10)
  planned = planned_seconds(forecast, owed.map(seconds => debt(seconds - seconds / 3, seconds / 3)))
  for sponsor, seconds in owed { expect planned[sponsor] >= seconds }
}

// This tries every swap on the finished plan, and knows nothing of how that was found.
test "no swap of two slots would raise the forecasts of an uncovered sponsor and another" (
  count: u8,
) {
  rate = FrameRate.units(sim.one_of([1000, 2997, 1_000_000]))
  frames = any_frames([1, 2, 3, 4, 5], 10 + Int(count) / 4)
  match_length = duration(frames.size, rate)
  periods = Periods { match_length, length: 1 + match_length / (1 + Sim.below(5)) }
  signed = any_contracts(2 + Sim.below(3))
  debts = signed.map(_ => {
    Debt { promised: match_length / (1 + Sim.below(6)), make_up: Sim.below(match_length) }
  })

  forecast = forecast_from(frames, rate, periods, signed)
  lineups = plan(forecast, debts)
  expected = List.filled_by(debts.size, sponsor => forecast.expected(sponsor, lineups))
  slots = Rotation.of_lineups(periods, lineups).bookings
  for own in slots.filter(slot => expected[slot.sponsor] < debts[slot.sponsor].total()) {
    for other in slots {
      var swapped = copy lineups
      swapped[own.from / periods.length][own.board] = other.sponsor
      swapped[other.from / periods.length][other.board] = own.sponsor
      expect forecast.expected(own.sponsor, swapped) <= expected[own.sponsor]
        or forecast.expected(other.sponsor, swapped) <= expected[other.sponsor]
    }
  }
}

// Sponsors are often alike, so that there are ties, and debts are of every order of size.
test "the plan is the plain version's, slot for slot" (count: u8) {
  rate = FrameRate.units(sim.one_of([1, 1000, 2997, 1_000_000]))
  frames = any_frames([1, 2, 3, 64, 255], 1 + Int(count) / 4)
  match_length = duration(frames.size, rate)
  periods = Periods { match_length, length: 1 + match_length / (1 + Sim.below(6)) }
  signed = any_contracts(Sim.below(6))
  sizes = [0, 1, match_length / 10, match_length / 3, Sim.below(match_length), 1_000_000_000]
  debts = signed.map(_ => Debt { promised: sim.one_of(sizes), make_up: sim.one_of(sizes[..5]) })

  fast = plan(forecast_from(frames, rate, periods, signed), debts)
  plain = plain_plan.plan(plain_plan.Forecast.new(footage_of(frames), rate, periods, signed), debts)
  expect Rotation.of_lineups(periods, fast).bookings == Rotation.of_lineups(periods, plain).bookings
}
