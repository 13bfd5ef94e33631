// Shares out the next match's slots.
//
// It goes over the slots again and again, and gives each to the sponsor that it helps most, until
// none changes hands. Then it makes the swaps that help both an uncovered sponsor and another, and
// starts again. Each change lowers the sponsors' total need or frees a slot that was no help, so
// that has to end. It's a local search, and can miss even a plan that fits easily.
part swaps

import ./board_sets { BoardSet }
import ./contracts { Sponsor }
import ./forecast { Forecast }
import ./needs { Ceiling, Debt, Relief, no_relief }
import ./rotation { Lineup }
import ./shapes { Board }

// One board for one period. `place` is the board's position in the forecast's list of them.
data Slot { period: Size, place: Size }

// What the plan so far gives a sponsor.
data Standing {
  debt: Debt,
  usable_frames: Int,
  scaled_time: Int,  // its expected milliseconds, times those frames, which keeps them exact
  expected: Int,
  ceiling: Ceiling,
}

fn Standing.new(debt: Debt, usable_frames: Int, scaled_time: Int) -> Standing {
  expected = if usable_frames == 0 { 0 } else { scaled_time / usable_frames }
  Standing { debt, usable_frames, scaled_time, expected, ceiling: debt.ceiling(expected) }
}

// A sponsor's usable time and boards in one period, and the boards whose gains are exact for it.
data Holding {
  time: Int,
  boards: BoardSet = BoardSet {},
  exact: BoardSet = BoardSet {},
  is_tried: Bool = false,  // No swap between two such holdings of a period would add to both.
}

// Few slots change hands after the first pass, so what a board would add for a sponsor is kept.
type Period {
  most_time: Int,  // that any sponsor can use
  lineup: Lineup,
  holdings: List<Holding>,  // by sponsor
  gains: List<u32>,  // at least the frames that a board adds to a sponsor's others, by `gain_index`
}

type Search {
  forecast: read Forecast,
  standings: List<Standing>,  // by sponsor
  periods: List<Period>,
  frames_alone: List<u32>,  // that a board would earn by itself, also by `gain_index`
}

// Returns a lineup for each period. `debts` has one item for each sponsor.
pub fn plan(forecast: Forecast, debts: [Debt]) -> List<Lineup> {
  // Protecting the promises blocks trades that pass through a worse state, so it's left until the
  // search has done what it can with the totals alone.
  var search = Search.new(forecast, debts.map(debt => debt.unprotected()))
  search.settle()
  search.set_debts(debts)
  search.settle()
  while search.make_swaps() { search.settle() }
  search.periods.map(period => period.lineup)
}

// Every slot starts free.
fn Search.new(forecast: Forecast, debts: [Debt]) -> Search {
  sponsors = debts.size

  // These come out in the order that `gain_index` gives.
  frames_alone = forecast.boards.flat_map(board => {
    List.filled_by(sponsors, sponsor => u32(forecast.frames_alone(sponsor, board)))
  })

  periods = List.filled_by(forecast.periods.count(), period => {
    times = List.filled_by(sponsors, sponsor => forecast.usable_time(sponsor, period))
    Period {
      most_time: times.max() else 0,
      lineup: Lineup.filled((forecast.boards.last() else 0) + 1, none),
      holdings: times.map(time => Holding { time }),
      gains: frames_alone,
    }
  })

  standings = List.filled_by(sponsors, sponsor => {
    Standing.new(debts[sponsor], forecast.usable_frames(sponsor), 0)
  })

  Search { forecast, standings, periods, frames_alone }
}

fn Search.set_debts(edit self, debts: [Debt]) {
  for sponsor, edit standing in @standings {
    standing = Standing.new(debts[sponsor], standing.usable_frames, standing.scaled_time)
  }
}

fn Search.settle(edit self) {
  var period = 0, unchanged = 0
  while unchanged < @periods.size {
    unchanged += 1
    for place in 0..@forecast.boards.size {
      if @improve(Slot { period, place }) { unchanged = 0 }
    }

    period = (period + 1) % @periods.size
  }
}

inline fn Search.board(self, slot: Slot) -> Board { @forecast.boards[slot.place] }

inline fn Search.holder(self, slot: Slot) -> Sponsor? { @periods[slot.period].lineup[@board(slot)] }

// A board's sponsors are side by side, since `improve` goes through them in turn.
inline fn Search.gain_index(self, place: Size, sponsor: Sponsor) -> Int {
  place * @standings.size + sponsor
}

// Gives a slot to whoever it helps most, or to nobody, and returns whether it changed hands. Its
// holder goes first and so wins a tie, or it could change hands forever.
inline fn Search.improve(edit self, slot: Slot) -> Bool {
  holder = @holder(slot)
  var winner: Sponsor? = none, most = no_relief
  if holder is some(sponsor) {
    gain = @scaled_gain(slot, sponsor)
    standing = @standings[sponsor]
    without = (standing.scaled_time - gain) / standing.usable_frames
    relief = standing.debt.relief(without, standing.expected)
    if relief.exceeds(no_relief) { (winner, most) = (sponsor, relief) }
  }

  count = @standings.size
  most_time = F64(@periods[slot.period].most_time)
  first = if holder is some(sponsor) { sponsor + 1 } else { 0 }
  for turn in first..(holder else 0) + count {
    sponsor = if turn < count { turn } else { turn - count }
    frames = @periods[slot.period].gains[@gain_index(slot.place, sponsor)]
    if frames == 0 { continue }
    most_added = most_time * F64(frames) / F64(@standings[sponsor].usable_frames)
    if @standings[sponsor].ceiling.at(most_added) <= most.low { continue }

    gain = @scaled_gain(slot, sponsor)
    standing = @standings[sponsor]
    with_slot = (standing.scaled_time + gain) / standing.usable_frames
    relief = standing.debt.relief(standing.expected, with_slot)
    if relief.exceeds(most) { (winner, most) = (sponsor, relief) }
  }

  if winner == holder { return false }
  @hand_over(slot, winner)
  true
}

fn Search.hand_over(edit self, slot: Slot, winner: Sponsor?) {
  if @holder(slot) is some(sponsor) { @toggle(slot, sponsor) }
  if winner is some(sponsor) { @toggle(slot, sponsor) }
  board = @board(slot)
  @periods[slot.period].lineup[board] = winner
}

// The scaled time that a slot adds to the sponsor's others.
inline fn Search.scaled_gain(edit self, slot: Slot, sponsor: Sponsor) -> Int {
  board = @board(slot)
  at = @gain_index(slot.place, sponsor)
  edit current = @periods[slot.period]
  edit holding = current.holdings[sponsor]
  edit frames = current.gains[at]
  if not holding.exact.has(board) {
    frames = u32(@forecast.added_frames(sponsor, board, holding.boards))
    holding.exact.toggle(board)
  }

  holding.time * frames
}

// Gives the slot to the sponsor, or takes it back.
fn Search.toggle(edit self, slot: Slot, sponsor: Sponsor) {
  board = @board(slot)
  gain = @scaled_gain(slot, sponsor)
  edit holding = @periods[slot.period].holdings[sponsor]
  is_lost = holding.boards.has(board)
  holding.boards.toggle(board)
  holding.exact = BoardSet {}
  holding.is_tried = false

  // Winning a board can only lower the other boards' gains, but losing one can raise them.
  if is_lost {
    for place in 0..@forecast.boards.size {
      at = @gain_index(place, sponsor)
      @periods[slot.period].gains[at] = @frames_alone[at]
    }
  }

  edit standing = @standings[sponsor]
  scaled_time = standing.scaled_time + if is_lost { -gain } else { gain }
  standing = Standing.new(standing.debt, standing.usable_frames, scaled_time)
}
