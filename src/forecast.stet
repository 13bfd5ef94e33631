// Estimates what boards would earn a sponsor in the next match.
//
// The camera is expected to favor the same boards as in this match, but not at the same minutes. So
// a set of boards earns, in any period, the share of this whole match in which it would have
// earned.
import bitset { BitSet }
import parallel
import ./contracts { Contract, Sponsor }
import ./exposure
import ./footage { Footage }
import ./rotation { Lineup }
import ./shapes { Board }
import ./timing { FrameRate, Periods, frames_before }

// The frames of this match in which one board would have earned for a sponsor, and their count.
pub data Earning { frames: BitSet, count: Size }

pub type Forecast {
  pub readonly periods: Periods,
  pub readonly frame_count: Size,
  pub readonly boards: List<Board>,
  earning: List<List<Earning>>,  // by sponsor, and then by board number
}

pub fn Forecast.new(
  filmed: Footage,
  rate: FrameRate,
  periods: Periods,
  signed: [Contract],
) -> Forecast {
  boards = filmed.boards()
  earning = parallel.map(signed, contract => {
    var by_board = List.filled(256, Earning { frames: BitSet.new(), count: 0 })
    for board in boards {
      by_board[board] = earning_alone(filmed, rate, periods, contract, board)
    }

    by_board
  })

  Forecast { periods, frame_count: filmed.frame_count, boards, earning }
}

pub fn Forecast.alone(self, sponsor: Sponsor, board: Board) -> read Earning {
  @earning[sponsor][board]
}

// The frames in which any of the sponsor's boards would have earned. None can count twice.
pub fn Forecast.lineup_frames(self, sponsor: Sponsor, lineup: Lineup) -> BitSet {
  var frames = BitSet.new()
  for board in @boards {
    if lineup[board] == sponsor { frames.add_all(@alone(sponsor, board).frames) }
  }

  frames
}

// The milliseconds that the sponsor can expect from a lineup for each period, rounded down.
pub fn Forecast.expected(self, sponsor: Sponsor, lineups: [Lineup]) -> Int {
  var total = 0
  for period, lineup in lineups {
    total += @periods.length_of(period) * @lineup_frames(sponsor, lineup).count()
  }

  total / @frame_count
}

// This is cautious. An appearance has to reach its minimum on this one board and within one period,
// since the other boards and the next period may go to other sponsors.
fn earning_alone(
  filmed: Footage,
  rate: FrameRate,
  periods: Periods,
  contract: Contract,
  board: Board,
) -> Earning {
  min_pixels = contract.min_pixels(filmed.screen)
  min_frames = frames_before(contract.min_seconds.units, rate)
  var frames = BitSet.new()
  for period in 0..periods.count() {
    start = frames_before(periods.start(period), rate)
    end = frames_before(periods.start(period + 1), rate)
    large =
      List.filled_by(end - start, at => filmed.sighting(board, start + at).pixels >= min_pixels)
    for at, earns in exposure.long_runs(large, min_frames) {
      if earns { frames.add(start + at) }
    }
  }

  Earning { count: frames.count(), frames }
}
