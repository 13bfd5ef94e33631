// Turns a match's shortfalls into a rotation for the next, which is taken to be as long.
import ./ledger { Ledger }
import ./needs { Debt }
import ./planner
import ./rotation { Rotation }
import ./survey { Survey }
import ./timing { Milliseconds, Periods, duration }

// A sponsor's milliseconds in the next match.
pub data Outlook { owed: Int, expected: Int }

pub fn Outlook.uncovered(self) -> Int { max(@owed - @expected, 0) }

pub data Proposal { periods: Periods, rotation: Rotation, outlooks: List<Outlook> }

pub data TooLong {}

// The result has an outlook for each contract.
pub fn make(played: Ledger, take surveyed: Survey) -> Proposal {
  signed = played.signed
  match_length = Milliseconds.of(duration(played.frame_count, played.rate)) else fail TooLong {}
  periods = Periods { match_length, length: surveyed.slot_length }
  debts = List.filled_by(signed.size, sponsor => {
    earned = duration(played.total(sponsor).earned_frames, played.rate)
    Debt {
      promised: signed[sponsor].promised_seconds.units,
      shortfall: signed[sponsor].shortfall(earned),
    }
  })

  forecast = surveyed.into_forecast(periods)
  lineups = planner.plan(forecast, debts)

  // These are worked out afresh from the plan, and don't rely on the search's running totals.
  outlooks = List.filled_by(signed.size, sponsor => {
    Outlook { owed: debts[sponsor].total(), expected: forecast.expected(sponsor, lineups) }
  })

  Proposal { periods, rotation: Rotation.of_lineups(periods, lineups), outlooks }
}
