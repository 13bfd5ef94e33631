// Estimates what boards would earn a sponsor in the next match.
//
// The camera is expected to favor the same boards as in this match, but not at the same minutes. A
// set of boards earns nothing in a period that's too short for an appearance. Of any other period's
// frames, it earns the share of all such periods in which it would have earned in this match.
part proofs/forecast

import ./board_sets { BoardSet }
import ./contracts { Sponsor }
import ./rotation { Lineup, lists }
import ./shapes { Board }
import ./timing { FrameRate, Periods, duration }

// The frames of this match in which each board would have earned for one sponsor. Their order
// doesn't matter, so one bit stands for many frames in which just the same boards would have.
pub type Earnings {
  frames_per_bit: List<Int> = [],  // for each word
  by_board: List<List<u64>> = [],  // Words that are left off the end are 0, and so are boards.
}
  claim every words in @by_board { words.size <= @frames_per_bit.size }

pub fn Earnings.new() -> Earnings { Earnings {} }

// Takes the count of frames in which each set of boards would have earned. A set gets a bit for
// each binary digit of its count, so no more bits than it has frames.
pub fn Earnings.add(edit self, groups: Map<BoardSet, Size>) {
  var digits: u64 = 0
  for _, frames in groups { digits |= u64(frames) }

  for digit in 0..digits.bit_width() {
    var bit = 0
    for boards, frames in groups {
      if (frames >> digit) & 1 == 0 { continue }
      if bit == 0 { @frames_per_bit.push(1 << digit) }
      var rest = copy boards
      while rest.pop() is some(board) {
        @by_board.grow_to(board + 1, [])
        edit words = @by_board[board]
        words.grow_to(@frames_per_bit.size, 0)
        words[@frames_per_bit.size - 1] |= u64(1) << bit
      }

      bit = (bit + 1) % 64
    }
  }
}

fn Earnings.words(self, board: Board) -> [u64] {
  if board < @by_board.size { @by_board[board] } else { [] }
}

spec fn Earnings.word(self, board: Board, at: Int) -> u64 { @by_board.get(board)?.get(at) else 0 }

// The frames in which any of these boards would have earned. Each counts once, however many would.
spec fn Earnings.frames_of(self, boards: [Board]) -> Int {
  range_list(0, @frames_per_bit.size).sum(at => {
    range_list(0, 64).count(bit => any board in boards { has_bit(@word(board, at), bit) })
      * @frames_per_bit[at]
  })
}

// Words are handled this many at a time, which is usually all of them.
const chunk_words = 32

// Counts the frames in which the board would have earned, and none of the other boards in `held`.
simd fn Earnings.added_frames(self, board: Board, held: BoardSet) -> Int {
  claim result == @frames_added(board, held, @words(board).size)

  words = @words(board)
  var frames = 0, chunk = [u64(0); chunk_words]
  for start in 0..words.size by chunk_words {
    invariant frames == @frames_added(board, held, min(start, words.size))

    size = min(chunk_words, words.size - start)
    chunk[..size].copy_from(words[start..start + size])
    var rest = copy held
    spec var done = 1
    while rest.pop() is some(other) {
      invariant every each in 1..256 { rest.holds(each) == (each >= done and held.holds(each)) }
      invariant every at in 0..size { chunk[at] == @unshared(board, held, done, start + at) }

      shared = @words(other)
      prove every at in 0..size { chunk[at] == @unshared(board, held, other, start + at) } by {
        @skips_absent(board, held, done, other, start + at)
      }

      if other != board and start < shared.size {
        for at, word in shared[start..min(start + size, shared.size)] {
          invariant every k in 0..size {
            chunk[k] == @unshared(board, held, if k < at { other + 1 } else { other }, start + k)
          }

          chunk[at] &= ~word
        }
      }

      spec done = other + 1
    }

    prove every at in 0..size { chunk[at] == @unshared(board, held, 256, start + at) } by {
      @skips_absent(board, held, done, 256, start + at)
    }

    for at in 0..size {
      invariant frames == @frames_added(board, held, start + at)

      frames += chunk[at].count_ones() * @frames_per_bit[start + at]
    }
  }

  frames
}

pub data Forecast {
  periods: Periods,
  rate: FrameRate,
  boards: List<Board>,       // that were ever on screen, in order
  earnings: List<Earnings>,  // by sponsor
  min_frames: List<Size>,    // likewise
}
  where min_frames.size == earnings.size
    and every at in 1..boards.size { boards[at - 1] < boards[at] }

// The frames that a board adds to what the sponsor's other boards would earn.
pub fn Forecast.added_frames(self, sponsor: Sponsor, board: Board, held: BoardSet) -> Int {
  @earnings[sponsor].added_frames(board, held)
}

pub fn Forecast.frames_alone(self, sponsor: Sponsor, board: Board) -> Int {
  @added_frames(sponsor, board, BoardSet {})
}

// The milliseconds that the period would earn the sponsor on a board that never left the screen.
spec fn Forecast.best_time(self, sponsor: Sponsor, period: Int) -> Int {
  require sponsor < @min_frames.size

  frames = @periods.exact_frames(period, @rate)
  if frames < @min_frames[sponsor] { 0 } else { frames * 1000 * 1000 / @rate.units }
}

pub fn Forecast.usable_time(self, sponsor: Sponsor, period: Size) -> Int {
  require sponsor < @min_frames.size
  claim result == @best_time(sponsor, period)

  frames = @periods.frames_in(period, @rate)
  if frames < @min_frames[sponsor] { 0 } else { duration(frames, @rate) }
}

// The frames of the periods that are long enough for the sponsor.
spec fn Forecast.long_enough_frames(self, sponsor: Sponsor) -> Int {
  require sponsor < @min_frames.size

  range_list(0, @periods.count()).sum(period => {
    frames = @periods.exact_frames(period, @rate)
    if frames < @min_frames[sponsor] { 0 } else { frames }
  })
}

// A board's share of the camera is out of these frames, since it couldn't have earned in others.
pub fn Forecast.usable_frames(self, sponsor: Sponsor) -> Int {
  require sponsor < @min_frames.size
  claim result == @long_enough_frames(sponsor)

  var total = 0
  for period in 0..@periods.count() {
    frames = @periods.frames_in(period, @rate)
    if frames >= @min_frames[sponsor] { total += frames }
  }

  total
}

// The milliseconds that the sponsor can expect from these boards in each period, rounded down.
pub spec fn Forecast.worth(self, sponsor: Sponsor, boards: [List<Board>]) -> Int {
  require sponsor < @earnings.size, boards.size <= @periods.count()

  if @long_enough_frames(sponsor) == 0 { return 0 }
  range_list(0, boards.size).sum(period => {
    @best_time(sponsor, period) * @earnings[sponsor].frames_of(boards[period])
  }) / @long_enough_frames(sponsor)
}

pub spec fn Forecast.given(self, sponsor: Sponsor, lineup: Lineup) -> List<Board> {
  @boards.filter(board => lists(lineup, board, sponsor))
}

// The milliseconds that the sponsor can expect from a lineup for each period.
pub fn Forecast.expected(self, sponsor: Sponsor, lineups: [Lineup]) -> Int {
  require sponsor < @earnings.size, lineups.size <= @periods.count()
  claim result == @worth(sponsor, lineups.map(lineup => @given(sponsor, lineup)))

  spec given = lineups.map(lineup => @given(sponsor, lineup))
  var total = 0
  for period, lineup in lineups {
    invariant total == range_list(0, period).sum(done => {
      @best_time(sponsor, done) * @earnings[sponsor].frames_of(given[done])
    })

    total += @usable_time(sponsor, period) * @lineup_frames(sponsor, lineup)
  }

  frames = @usable_frames(sponsor)
  if frames == 0 { 0 } else { total / frames }
}

// The frames of this match in which any of the sponsor's boards in the lineup would have earned.
fn Forecast.lineup_frames(self, sponsor: Sponsor, lineup: Lineup) -> Int {
  require sponsor < @earnings.size
  claim result == @earnings[sponsor].frames_of(@given(sponsor, lineup))

  var frames = 0, counted = BoardSet {}
  spec var given = List<Board>()
  for at, board in @boards {
    invariant given == @boards[..at].filter(each => lists(lineup, each, sponsor))
    invariant frames == @earnings[sponsor].frames_of(given)

    if lineup[board] != sponsor { continue }
    proof @earnings[sponsor].one_more_board(given, counted, board)
    frames += @added_frames(sponsor, board, counted)
    counted.toggle(board)
    spec given = given + [board]
  }

  frames
}
