// Estimates what boards would earn a sponsor in the next match.
//
// The camera is expected to favor the same boards as in this match, but not at the same minutes. So
// a set of boards earns, in any period, the share of this whole match in which it would have
// earned.
import ./board_sets { BoardSet }
import ./contracts { Sponsor }
import ./rotation { Lineup }
import ./shapes { Board }
import ./timing { Periods }

// The frames of this match in which each board would have earned for one sponsor. Their order
// doesn't matter, so one bit stands for many frames in which just the same boards would have.
pub type Earnings {
  frames_per_bit: List<Int> = [],  // for each word
  by_board: List<List<u64>> = [],  // Words that are left off the end are 0, and so are boards.
}

pub fn Earnings.new() -> Earnings { Earnings {} }

// Takes the count of frames in which each set of boards would have earned. A set gets a bit for
// each binary digit of its count, so no more bits than it has frames.
pub fn Earnings.add(edit self, groups: Map<BoardSet, Size>) {
  var digits: u64 = 0
  for _, frames in groups { digits |= u64(frames) }

  for digit in 0..digits.bit_width() {
    var bit = 0
    for boards, frames in groups {
      if (frames >> digit) & 1 == 0 { continue }
      if bit == 0 { @frames_per_bit.push(1 << digit) }
      boards.each(board => {
        @by_board.grow_to(board + 1, [])
        edit words = @by_board[board]
        words.grow_to(@frames_per_bit.size, 0)
        words[@frames_per_bit.size - 1] |= u64(1) << bit
      })

      bit = (bit + 1) % 64
    }
  }
}

fn Earnings.words(self, board: Board) -> [u64] {
  if board < @by_board.size { @by_board[board] } else { [] }
}

// Words are handled this many at a time, which is usually all of them.
const chunk_words = 32

// Counts the frames in which the board would have earned, and none of the other boards in `held`.
simd fn Earnings.added_frames(self, board: Board, held: BoardSet) -> Int {
  words = @words(board)
  var frames = 0, chunk = [u64(0); chunk_words]
  for start in 0..words.size by chunk_words {
    size = min(chunk_words, words.size - start)
    chunk[..size].copy_from(words[start..start + size])
    held.each(other => {
      shared = @words(other)
      if other != board and start < shared.size {
        for at, word in shared[start..min(start + size, shared.size)] { chunk[at] &= ~word }
      }
    })

    for at in 0..size {
      frames += chunk[at].count_ones() * @frames_per_bit[start + at]
    }
  }

  frames
}

pub data Forecast {
  periods: Periods,
  frame_count: Size,
  boards: List<Board>,       // that were ever on screen, in order
  earnings: List<Earnings>,  // by sponsor
}

// The frames that a board adds to what the sponsor's other boards would earn.
pub fn Forecast.added_frames(self, sponsor: Sponsor, board: Board, held: BoardSet) -> Int {
  @earnings[sponsor].added_frames(board, held)
}

pub fn Forecast.frames_alone(self, sponsor: Sponsor, board: Board) -> Int {
  @added_frames(sponsor, board, BoardSet {})
}

// The milliseconds that the sponsor can expect from a lineup for each period, rounded down. No
// frame can count twice.
pub fn Forecast.expected(self, sponsor: Sponsor, lineups: [Lineup]) -> Int {
  var total = 0
  for period, lineup in lineups {
    var counted = BoardSet {}
    for board in @boards {
      if lineup[board] != sponsor { continue }
      total += @periods.length_of(period) * @added_frames(sponsor, board, counted)
      counted.toggle(board)
    }
  }

  total / @frame_count
}
