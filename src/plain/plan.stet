// A plain forecast and planner, which only tests run. They keep a bit for every frame, and work out
// every need exactly. Keep them apart from the code that they check, however alike they look.
import bitset { BitSet }
import ../contracts { Contract, Sponsor }
import ../earning { View }
import ../needs { Debt }
import ../rotation { Lineup }
import ../shapes { Board }
import ../timing { Bridge, FrameRate, Periods, duration, frames_before }
import ./exposure
import ./footage { Footage }

// The frames of this match in which one board would have earned for a sponsor, and their count.
pub data Earning { frames: BitSet, count: Size }

pub type Forecast {
  pub readonly periods: Periods,
  pub readonly boards: List<Board>,
  earning: List<List<Earning>>,           // by sponsor, and then by board number
  times: List<List<Int>>,                 // by sponsor, and then by period
  pub readonly usable_frames: List<Int>,  // by sponsor, in the periods that are long enough
}

pub fn Forecast.new(
  filmed: Footage,
  rate: FrameRate,
  periods: Periods,
  signed: [Contract],
  bridge: Bridge = 0,
) -> Forecast {
  boards = filmed.boards()
  earning = signed.map(contract => {
    var by_board = List.filled(256, Earning { frames: BitSet.new(), count: 0 })
    for board in boards {
      by_board[board] = earning_alone(filmed, rate, periods, contract, board, bridge)
    }

    by_board
  })

  times = signed.map(contract => {
    List.filled_by(periods.count(), period => time_if_always_seen(rate, periods, contract, period))
  })

  usable_frames = times.map(by_period => {
    var frames = 0
    for period, time in by_period {
      if time > 0 { frames += frames_in(rate, periods, period) }
    }

    frames
  })

  Forecast { periods, boards, earning, times, usable_frames }
}

fn frames_in(rate: FrameRate, periods: Periods, period: Size) -> Int {
  frames_before(periods.start(period + 1), rate) - frames_before(periods.start(period), rate)
}

fn time_if_always_seen(rate: FrameRate, periods: Periods, contract: Contract, period: Size) -> Int {
  time = duration(frames_in(rate, periods, period), rate)
  if time >= contract.min_seconds.units { time } else { 0 }
}

pub fn Forecast.alone(self, sponsor: Sponsor, board: Board) -> read Earning {
  @earning[sponsor][board]
}

// The frames in which any of the sponsor's boards would have earned. None can count twice.
pub fn Forecast.lineup_frames(self, sponsor: Sponsor, lineup: Lineup) -> BitSet {
  var frames = BitSet.new()
  for board in @boards {
    if lineup[board] == sponsor { frames.add_all(@alone(sponsor, board).frames) }
  }

  frames
}

// The milliseconds that the sponsor can expect from a lineup for each period, rounded down.
pub fn Forecast.expected(self, sponsor: Sponsor, lineups: [Lineup]) -> Int {
  @unscaled(sponsor, @scaled_time(sponsor, lineups))
}

fn Forecast.scaled_time(self, sponsor: Sponsor, lineups: [Lineup]) -> Int {
  var total = 0
  for period, lineup in lineups {
    total += @times[sponsor][period] * @lineup_frames(sponsor, lineup).count()
  }

  total
}

fn Forecast.unscaled(self, sponsor: Sponsor, scaled_time: Int) -> Int {
  if scaled_time == 0 { 0 } else { scaled_time / @usable_frames[sponsor] }
}

// This is cautious. An appearance has to reach its minimum on this one board and within one period,
// since the other boards and the next period may go to other sponsors.
fn earning_alone(
  filmed: Footage,
  rate: FrameRate,
  periods: Periods,
  contract: Contract,
  board: Board,
  bridge: Bridge,
) -> Earning {
  min_pixels = contract.min_pixels(filmed.screen)
  min_frames = frames_before(contract.min_seconds.units, rate)
  var frames = BitSet.new()
  for period in 0..periods.count() {
    start = frames_before(periods.start(period), rate)
    end = frames_before(periods.start(period + 1), rate)
    sizes = List.filled_by(end - start, at => filmed.sighting(board, start + at).pixels)
    views: List<View> = sizes.map(size => [:not_given, exposure.status_if_given(size, min_pixels)])
    for at, earns in exposure.long_runs(exposure.fill_gaps(views, bridge), min_frames) {
      if earns { frames.add(start + at) }
    }
  }

  Earning { count: frames.count(), frames }
}

// How badly a sponsor needs more time, with the most urgent part first. Each part falls more slowly
// as the sponsor gets more, so slots flow to whoever has the smallest share of what they're owed.
type Need { promise: i128, make_up: i128, margin: i128 }

Need is Ordered

const no_need = Need { promise: 0, make_up: 0, margin: 0 }

fn need_of(debt: Debt, expected: Int) -> Need {
  owed = debt.total()
  Need {
    promise: square_over(max(debt.promised - expected, 0), debt.promised),
    make_up: square_over(max(owed - expected, 0), owed),
    // A forecast can be wrong, so spare time still helps.
    margin: square_over(owed, owed + expected),
  }
}

// The result has 40 bits of fraction, so that rounding can't outweigh a millisecond of any debt.
fn square_over(amount: Int, whole: Int) -> i128 {
  if amount == 0 { 0 } else { ((i128(amount) * amount) << 40) / whole }
}

fn Need.minus(self, other: Need) -> Need {
  Need {
    promise: @promise - other.promise,
    make_up: @make_up - other.make_up,
    margin: @margin - other.margin,
  }
}

type Search {
  forecast: read Forecast,
  debts: [Debt],
  lineups: List<Lineup>,
  // Each sponsor's expected milliseconds, times its usable frames, which keeps them exact.
  scaled_times: List<Int>,
  protects_promises: Bool = false,
}

// Returns a lineup for each period. `debts` has one item for each sponsor.
pub fn plan(forecast: Forecast, debts: [Debt]) -> List<Lineup> {
  var search = Search.new(forecast, debts)

  // Protecting the promises blocks trades that pass through a worse state, so it's left until the
  // search has done what it can with the totals alone.
  search.settle()
  search.protects_promises = true
  loop {
    search.settle()
    before = copy search.lineups
    search.make_swaps()
    if search.lineups == before { return before }
  }
}

fn Search.new(forecast: Forecast, debts: [Debt]) -> Search {
  Search {
    forecast,
    debts,
    lineups: List<Lineup>.filled(forecast.periods.count(), Lineup.filled(256, none)),
    scaled_times: List.filled(debts.size, 0),
  }
}

fn Search.settle(edit self) {
  loop {
    before = copy @lineups
    for period in 0..before.size { @improve(period) }
    if @lineups == before { return }
  }
}

// Takes back each of the period's slots in turn, and gives it out again.
fn Search.improve(edit self, period: Size) {
  lengths = @forecast.times.map(by_period => by_period[period])
  var earning =
    List.filled_by(@debts.size, sponsor => @forecast.lineup_frames(sponsor, @lineups[period]))
  for board in @forecast.boards {
    holder = @lineups[period][board].take()
    if holder is some(sponsor) {
      rest = @forecast.lineup_frames(sponsor, @lineups[period])
      @scaled_times[sponsor] -= lengths[sponsor] * (earning[sponsor].count() - rest.count())
      earning[sponsor] = rest
    }

    (winner, gain) = @most_helped(board, lengths, earning, holder) else continue
    @lineups[period][board] = winner
    @scaled_times[winner] += gain
    earning[winner].add_all(@forecast.alone(winner, board).frames)
  }
}

// Returns who should get a free slot, and the scaled time that it adds for them, or none if it
// helps nobody. The last holder goes first and so wins a tie, or a slot could change hands forever.
fn Search.most_helped(
  self,
  board: Board,
  lengths: [Int],
  earning: [BitSet],
  holder: Sponsor?,
) -> (Sponsor, Int)? {
  var winner: (Sponsor, Int)? = none, most = no_need
  for turn in 0..@debts.size {
    sponsor = ((holder else 0) + turn) % @debts.size
    alone = @forecast.alone(sponsor, board)
    need = @need(sponsor, 0)

    // Finding the overlap with the sponsor's other boards is most of the work, and can only lower
    // the relief.
    if need.minus(@need(sponsor, lengths[sponsor] * alone.count)) <= most { continue }

    gain = lengths[sponsor] * (alone.count - alone.frames.count_shared(earning[sponsor]))
    relief = need.minus(@need(sponsor, gain))
    if relief > most { (winner, most) = ((sponsor, gain), relief) }
  }

  winner
}

fn Search.need(self, sponsor: Sponsor, gain: Int) -> Need {
  need = need_of(@debts[sponsor], @forecast.unscaled(sponsor, @scaled_times[sponsor] + gain))
  if @protects_promises { need } else { Need { ..need, promise: 0 } }
}

data Slot { period: Size, board: Board }

fn Search.make_swaps(edit self) {
  for first in 0..@debts.size {
    for second in first + 1..@debts.size { @swap_between(first, second) }
  }

  boards = copy @forecast.boards
  for period in 0..@lineups.size {
    for at, board in boards {
      for later in boards[at + 1..] {
        @try_swap(Slot { period, board }, Slot { period, board: later })
      }
    }
  }
}

// In scaled time, the least that would raise the holder's forecast if it lost the slot, and what
// the other sponsor would gain.
data Offer { slot: Slot, price: Int, worth: Int }

fn Search.swap_between(edit self, first: Sponsor, second: Sponsor) {
  var others = @offers(second, first).sorted_by(other => other.price)
  for own in @offers(first, second).sorted_by(offer => -offer.price) {
    at = others.find_where(other => other.worth >= own.price and own.worth >= other.price)
      else continue
    @try_swap(own.slot, others.remove(at).slot)
  }
}

fn Search.offers(self, holder: Sponsor, other: Sponsor) -> List<Offer> {
  raised = (@forecast.expected(holder, @lineups) + 1) * @forecast.usable_frames[holder]
  var offers = List<Offer>()
  for period, lineup in @lineups {
    for board in @forecast.boards.filter(each => lineup[each] == holder) {
      var moved = copy @lineups
      moved[period][board] = other
      offers.push(Offer {
        slot: Slot { period, board },
        price: raised - @forecast.scaled_time(holder, moved),
        worth: @forecast.scaled_time(other, moved) - @scaled_times[other],
      })
    }
  }

  offers
}

// Swaps the slots if either holder is uncovered, and that would raise both forecasts.
fn Search.try_swap(edit self, a: Slot, b: Slot) {
  (some(first), some(second)) =
    (@lineups[a.period][a.board], @lineups[b.period][b.board]) else return
  var swapped = copy @lineups
  swapped[a.period][a.board] = second
  swapped[b.period][b.board] = first

  pair = [first, second]
  if pair.any(one => @forecast.expected(one, @lineups) < @debts[one].total())
      and pair.all(one => @forecast.expected(one, swapped) > @forecast.expected(one, @lineups)) {
    for one in pair { @scaled_times[one] = @forecast.scaled_time(one, swapped) }
    @lineups = swapped
  }
}
