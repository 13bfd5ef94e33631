// Surveys a match, a frame at a time, for when each board would have earned for each sponsor.
//
// This is cautious. An appearance has to reach its minimum on one board and within one period,
// since the other boards and the next period may go to other sponsors.
import ./board_sets { BoardSet }
import ./contracts { Contract, Sponsor }
import ./forecast { Earnings, Forecast }
import ./shapes { Board, Screen, Shape }
import ./timing { Bridge, FrameRate, Milliseconds, Periods, frames_before, period_end }

// The frame at which a board would have started or stopped earning.
data Change { frame: Size, board: Board }

// What has been seen for one sponsor.
type Prospect {
  sponsor: Sponsor,
  min_pixels: Int,
  min_frames: Size,
  changes: List<Change> = [],       // that aren't in the groups yet
  earning: BoardSet = BoardSet {},  // after the last change that is
  since: Size = 0,
  groups: Map<BoardSet, Size> = Map(),  // the frames in which just these boards would have earned
  earnings: Earnings = Earnings.new(),
}

// Footage rarely has this many groups. If it does, they're packed into bits to save memory.
const max_groups = 2048

// Changes wait no longer than this to be grouped, however long a period is.
const max_wait_frames = 1024

fn Prospect.add_run(edit self, board: Board, start: Size, end: Size) {
  @changes.push(Change { frame: start, board })
  @changes.push(Change { frame: end, board })
}

// No change may be added afterward for a frame before `until`.
fn Prospect.group_changes(edit self, until: Int) {
  @changes.sort_by_int(change => change.frame)
  count = @changes.partition_point(change => change.frame <= until)
  for change in @changes[..count] {
    if change.frame > @since and not @earning.is_empty() {
      @groups.get_or_insert(@earning, 0) += change.frame - @since
    }

    if @groups.size == max_groups {
      @earnings.add(@groups)
      @groups.clear()
    }

    @earning.toggle(change.board)
    @since = change.frame
  }

  @changes.remove_range(0, count)
}

// A board is large enough for the first `level` prospects, and has been since the frames in
// `large_since`, apart from gaps that were bridged. `seen_until` is the frame after the last that
// showed it.
type Streak { level: Size = 0, large_since: List<Size> = [], seen_until: Size = 0 }

// The board has been off screen for too long for a run to carry on at this frame.
fn Streak.is_gone(self, frame: Size, bridge: Bridge) -> Bool { frame - @seen_until > bridge }

// Ends the board's runs for all but the first `level` prospects.
fn Streak.fall_to(edit self, level: Size, board: Board, edit prospects: [Prospect]) {
  for at in level..@level {
    edit prospect = prospects[at]
    if @seen_until - @large_since[at] >= prospect.min_frames {
      prospect.add_run(board, @large_since[at], @seen_until)
    }
  }

  @level = level
}

pub type Survey {
  pub readonly slot_length: Milliseconds,
  pub readonly rate: FrameRate,
  pub readonly bridge: Bridge,
  prospects: List<Prospect>,  // in order of their size minimums
  streaks: List<Streak>,      // by board number
  pub readonly frame_count: Size = 0,
  period_end: Int = 0,
} where streaks.size == 256

pub fn Survey.new(
  screen: Screen,
  rate: FrameRate,
  slot_length: Milliseconds,
  signed: [Contract],
  bridge: Bridge,
) -> Survey {
  var prospects = List.filled_by(signed.size, sponsor => Prospect {
    sponsor,
    min_pixels: signed[sponsor].min_pixels(screen),
    min_frames: frames_before(signed[sponsor].min_seconds.units, rate),
  })

  prospects.sort_by(prospect => prospect.min_pixels)
  Survey { slot_length, rate, bridge, prospects, streaks: List.filled(256, Streak {}) }
}

pub fn Survey.sponsor_count(self) -> Size { @prospects.size }

// A board seldom crosses a size minimum, so most shapes take just two comparisons.
pub fn Survey.add_frame(edit self, found: [Shape]) {
  frame = @frame_count
  if frame == @period_end {
    @end_period()
    @period_end = period_end(frame, @slot_length, @rate)
  } else if (@period_end - frame) % max_wait_frames == 0 {
    @catch_up()
  }

  for shape in found {
    edit streak = @streaks[shape.board]
    if streak.is_gone(frame, @bridge) { streak.fall_to(0, shape.board, edit @prospects) }
    while streak.level > 0 and shape.pixels < @prospects[streak.level - 1].min_pixels {
      streak.fall_to(streak.level - 1, shape.board, edit @prospects)
    }

    while streak.level < @prospects.size and shape.pixels >= @prospects[streak.level].min_pixels {
      streak.large_since.grow_to(@prospects.size, 0)
      streak.large_since[streak.level] = frame
      streak.level += 1
    }

    streak.seen_until = frame + 1
  }

  @frame_count += 1
}

fn Survey.end_period(edit self) {
  for board in 1..=255 { @streaks[board].fall_to(0, board, edit @prospects) }
  for edit prospect in @prospects { prospect.group_changes(@frame_count) }
}

// Groups what later frames can't alter. A run that may still go on is cut so that its last part is
// just long enough to earn, even if the board is in a gap now and never comes back.
fn Survey.catch_up(edit self) {
  for board in 1..=255 {
    edit streak = @streaks[board]
    if streak.is_gone(@frame_count, @bridge) { streak.fall_to(0, board, edit @prospects) }
    for at in 0..streak.level {
      cut = streak.seen_until - @prospects[at].min_frames
      if streak.large_since[at] < cut {
        @prospects[at].add_run(board, streak.large_since[at], cut)
        streak.large_since[at] = cut
      }
    }
  }

  for edit prospect in @prospects {
    prospect.group_changes(@frame_count - @bridge - prospect.min_frames)
  }
}

// `periods` are the whole match's, with this survey's slot length, and `signed` are its contracts.
pub fn Survey.into_forecast(take self, periods: Periods, signed: [Contract]) -> Forecast {
  claim result.periods == periods, result.earnings.size == @sponsor_count()
  claim result.rate == @rate, result.min_frames.size == signed.size
  claim every sponsor, contract in signed {
    result.min_frames[sponsor] == frames_before(contract.min_seconds.units, @rate)
  }

  @end_period()
  var boards = List<Board>()
  for board in 1..=255 {
    if @streaks[board].seen_until > 0 { boards.push(board) }
  }

  var earnings = List.filled(@prospects.size, Earnings.new())
  for edit prospect in @prospects {
    prospect.earnings.add(prospect.groups)
    swap(edit earnings[prospect.sponsor], edit prospect.earnings)
  }

  min_frames = signed.map(contract => frames_before(contract.min_seconds.units, @rate))
  Forecast { periods, rate: @rate, boards, earnings, min_frames }
}
