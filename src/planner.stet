// Shares out the next match's slots.
//
// It goes over the slots again and again, and gives each to the sponsor that it helps most, until
// none changes hands. Each change lowers the sponsors' total need or frees a slot that was no help,
// so that has to happen. It's a local search, and can miss a plan that only just fits.
import ./board_sets { BoardSet }
import ./contracts { Sponsor }
import ./forecast { Forecast }
import ./rotation { Lineup }
import ./shapes { Board }
import ./timing { Milliseconds }

// What the next match owes a sponsor.
pub data Debt { promised: Milliseconds, shortfall: Milliseconds }

pub fn Debt.total(self) -> Int { @promised + @shortfall }

// How badly a sponsor needs more time, with the most urgent part first. Each part falls more slowly
// as the sponsor gets more, so slots flow to whoever has the smallest share of what they're owed.
type Need { promise: i128, make_up: i128, margin: i128 }

Need is Ordered

const no_need = Need { promise: 0, make_up: 0, margin: 0 }

fn Debt.need(self, expected: Int) -> Need {
  owed = @total()
  Need {
    promise: square_over(max(@promised - expected, 0), @promised),
    make_up: square_over(max(owed - expected, 0), owed),
    // A forecast can be wrong, so spare time still helps.
    margin: square_over(owed, owed + expected),
  }
}

// The result has 40 bits of fraction, so that rounding can't outweigh a millisecond of any debt.
fn square_over(amount: Int, whole: Int) -> i128 {
  if amount == 0 { 0 } else { ((i128(amount) * amount) << 40) / whole }
}

fn Need.minus(self, other: Need) -> Need {
  Need {
    promise: @promise - other.promise,
    make_up: @make_up - other.make_up,
    margin: @margin - other.margin,
  }
}

type Search {
  forecast: read Forecast,
  debts: [Debt],
  lineups: List<Lineup>,
  // Each sponsor's expected milliseconds, times the count of frames, which keeps them exact.
  scaled_times: List<Int>,
  protects_promises: Bool = false,
}

// Returns a lineup for each period. `debts` has one item for each sponsor.
pub fn plan(forecast: Forecast, debts: [Debt]) -> List<Lineup> {
  var search = Search.new(forecast, debts)

  // Protecting the promises blocks trades that pass through a worse state, so it's left until the
  // search has done what it can with the totals alone.
  search.settle()
  search.protects_promises = true
  search.settle()
  search.lineups
}

fn Search.new(forecast: Forecast, debts: [Debt]) -> Search {
  Search {
    forecast,
    debts,
    lineups: List<Lineup>.filled(forecast.periods.count(), [none; 256]),
    scaled_times: List.filled(debts.size, 0),
  }
}

fn Search.settle(edit self) {
  loop {
    before = copy @lineups
    for period in 0..before.size { @improve(period) }
    if @lineups == before { return }
  }
}

// Takes back each of the period's slots in turn, and gives it out again.
fn Search.improve(edit self, period: Size) {
  length = @forecast.periods.length_of(period)
  var held = List.filled_by(@debts.size, sponsor => @forecast.boards_of(sponsor, @lineups[period]))
  for board in @forecast.boards {
    holder = @lineups[period][board].take()
    if holder is some(sponsor) {
      held[sponsor].toggle(board)
      @scaled_times[sponsor] -= length * @forecast.added_frames(sponsor, board, held[sponsor])
    }

    (winner, gain) = @most_helped(board, length, held, holder) else continue
    @lineups[period][board] = winner
    @scaled_times[winner] += gain
    held[winner].toggle(board)
  }
}

// Returns who should get a free slot, and the scaled time that it adds for them, or none if it
// helps nobody. The last holder goes first and so wins a tie, or a slot could change hands forever.
fn Search.most_helped(
  self,
  board: Board,
  length: Int,
  held: [BoardSet],
  holder: Sponsor?,
) -> (Sponsor, Int)? {
  var winner: (Sponsor, Int)? = none, most = no_need
  for turn in 0..@debts.size {
    sponsor = ((holder else 0) + turn) % @debts.size
    alone = @forecast.frames_alone(sponsor, board)
    need = @need(sponsor, 0)

    // Finding the overlap with the sponsor's other boards is most of the work, and can only lower
    // the relief.
    if need.minus(@need(sponsor, length * alone)) <= most { continue }

    gain = length * @forecast.added_frames(sponsor, board, held[sponsor])
    relief = need.minus(@need(sponsor, gain))
    if relief > most { (winner, most) = ((sponsor, gain), relief) }
  }

  winner
}

fn Search.need(self, sponsor: Sponsor, gain: Int) -> Need {
  need = @debts[sponsor].need((@scaled_times[sponsor] + gain) / @forecast.frame_count)
  if @protects_promises { need } else { Need { ..need, promise: 0 } }
}
