// Turns what's owed into a rotation for the next match, which is taken to be as long as this one.
import ./contracts { Sponsor }
import ./forecast { Forecast }
import ./ledger { Ledger }
import ./needs { Debt }
import ./planner
import ./rotation { Lineup, Rotation, lists }
import ./season { Season }
import ./shapes { Board }
import ./survey { Survey }
import ./timing { Milliseconds, Periods, TooLong, duration }

// A sponsor's milliseconds in the next match.
pub data Outlook { owed: Int, expected: Int }

pub fn Outlook.uncovered(self) -> Int {
  claim result >= 0, @expected + result >= @owed
  claim result == 0 or @expected + result == @owed

  max(@owed - @expected, 0)
}

pub type Proposal {
  pub readonly periods: Periods,
  pub readonly rotation: Rotation,
  pub readonly outlooks: List<Outlook>,  // by sponsor
  pub readonly forecast: ProofOnly<Forecast>,
}
  claim @forecast.periods == @periods, @forecast.earnings.size == @outlooks.size

  // What a sponsor is told to expect is the forecast for just the slots that this rotation gives
  // it.
  claim every sponsor, outlook in @outlooks {
    outlook.expected == @forecast.worth(sponsor, slots(@forecast, @rotation, sponsor))
  }

// For each period, the boards that the rotation gives the sponsor.
spec fn slots(forecast: Forecast, rotation: Rotation, sponsor: Int) -> [List<Board>] {
  range_list(0, forecast.periods.count())
    .map(period => boards_given(forecast, rotation, sponsor, period))
}

spec fn boards_given(
  forecast: Forecast,
  rotation: Rotation,
  sponsor: Int,
  period: Int,
) -> List<Board> {
  forecast.boards.filter(board => rotation.gives(forecast.periods, period, board, sponsor))
}

// A sponsor is owed its promise again, and all of its arrears. With no season, those are this
// match's shortfall.
pub spec fn owed_time(played: Ledger, recorded: Season?, sponsor: Sponsor) -> Int {
  require sponsor < played.signed.size

  contract = played.signed[sponsor]
  contract.promised_seconds.units + match recorded {
    some(kept) => kept.account(contract.sponsor).arrears
    none => played.missing_time(sponsor)
  }
}

pub spec fn Proposal.follows(self, played: Ledger, recorded: Season?) -> Bool {
  @outlooks.size == played.signed.size
    and every sponsor, outlook in @outlooks { outlook.owed == owed_time(played, recorded, sponsor) }
}

pub fn make(played: Ledger, recorded: Season?, take surveyed: Survey) -> Proposal {
  require surveyed.sponsor_count() == played.signed.size
  spec played_time = played.frame_count * 1000 * 1000 / played.rate.units
  claim fails == (played_time > 1_000_000_000)
  claim if succeeds {
    result.follows(played, recorded)
      and result.periods.match_length == played_time
      and result.periods.length == surveyed.slot_length
      and result.forecast == surveyed.into_forecast(result.periods, played.signed)
  }

  match_length = Milliseconds.of(duration(played.frame_count, played.rate)) else fail TooLong {}
  periods = Periods { match_length, length: surveyed.slot_length }
  debts = List.filled_by(played.signed.size, sponsor => Debt {
    promised: played.signed[sponsor].promised_seconds.units,
    make_up: match recorded {
      some(kept) => kept.account(played.signed[sponsor].sponsor).arrears
      none => played.shortfall(sponsor)
    },
  })

  forecast = surveyed.into_forecast(periods, played.signed)
  Proposal.of(forecast, debts, planner.plan(forecast, debts))
}

// The outlooks are worked out afresh from the plan, so nothing has to be proved of the search.
fn Proposal.of(forecast: Forecast, debts: [Debt], lineups: [Lineup]) -> Proposal {
  require lineups.size == forecast.periods.count(), debts.size == forecast.earnings.size
  claim result.forecast == forecast, result.outlooks.size == debts.size
  claim every sponsor, debt in debts {
    result.outlooks[sponsor].owed == debt.promised + debt.make_up
  }

  rotation = Rotation.of_lineups(forecast.periods, lineups)
  outlooks = List.filled_by(debts.size, sponsor => {
    Outlook { owed: debts[sponsor].total(), expected: forecast.expected(sponsor, lineups) }
  })

  prove every sponsor in 0..debts.size {
    lineups.map(lineup => forecast.given(sponsor, lineup)) == slots(forecast, rotation, sponsor)
  }

  Proposal { periods: forecast.periods, rotation, outlooks, forecast: proof_only(forecast) }
}
