// Finds a sponsor's gaps, and holds each frame back from its tally while one could still take it
// in.
import ./areas { Area, Sighting }
import ./board_sets { BoardSet }
import ./contracts { Sponsor }
import ./exposure { Exposure }
import ./rotation { Rotation }
import ./shapes { Board }
import ./tally { Mark, Tally }
import ./timing { Bridge, FrameRate }

// The sponsor's boards that one frame shows, and those of them that are large enough.
pub data Glimpse {
  seen: BoardSet = BoardSet {},
  large: BoardSet = BoardSet {},
  area: Area = Area {},
}

// Each board is added at most once.
pub fn Glimpse.add(edit self, board: Board, sighting: Sighting, min_pixels: Int) {
  @seen.toggle(board)
  if sighting.pixels >= min_pixels {
    @large.toggle(board)
    @area.add(sighting)
  }
}

data Pending { glimpse: Glimpse, mark: Mark }

pub type Account {
  pub readonly sponsor: Sponsor,
  pub readonly min_pixels: Int,
  pub readonly bridge: Bridge,
  recent: Deque<Pending> = Deque(),  // just enough for the longest gap and the frame before it
  settled: Tally,                    // of the frames before those
}

pub fn Account.new(sponsor: Sponsor, min_pixels: Int, min_frames: Size, bridge: Bridge) -> Account {
  Account { sponsor, min_pixels, bridge, settled: Tally.new(min_frames) }
}

pub fn Account.add_frame(edit self, glimpse: Glimpse, rotation: Rotation, rate: FrameRate) {
  var mark: Mark = if glimpse.seen.is_empty() { :absent } else { :too_small }
  if not glimpse.large.is_empty() {
    mark = :large
    for at in @gap_start(glimpse.large, rotation, rate)..@recent.size {
      if @recent[at].mark is not :large { @recent[at].mark = :lost }
    }
  }

  @recent.push_back(Pending { glimpse, mark })
  if @recent.size > @bridge + 1 and @recent.pop_front() is some(oldest) {
    @settled.add(oldest.mark, oldest.glimpse.area)
  }
}

// Where in `recent` the longest gap starts that's bridged if these boards are large enough in the
// next frame. Here and below, a gap that can't be bridged is taken to be empty.
fn Account.gap_start(self, after: BoardSet, rotation: Rotation, rate: FrameRate) -> Size {
  var start = @blank_gap_start(after, rotation, rate), rest = copy after
  while rest.pop() is some(board) { start = min(start, @board_gap_start(board, rotation, rate)) }
  start
}

// One board was off screen, whatever the others showed.
fn Account.board_gap_start(self, board: Board, rotation: Rotation, rate: FrameRate) -> Size {
  end = @recent.size
  var start = end
  while start > 0 and not @recent[start - 1].glimpse.seen.has(board) { start -= 1 }
  if start == 0 or not @recent[start - 1].glimpse.large.has(board) { return end }
  for at in start..end {
    if not @has_board(board, at, rotation, rate) { return end }
  }

  start
}

// All of the sponsor's boards were off screen.
fn Account.blank_gap_start(self, after: BoardSet, rotation: Rotation, rate: FrameRate) -> Size {
  end = @recent.size
  var start = end
  while start > 0 and @recent[start - 1].glimpse.seen.is_empty() { start -= 1 }
  if start == 0 { return end }

  before = @recent[start - 1].glimpse.large
  if before.is_empty() { return end }
  for at in start..end {
    if not (@has_any(before, at, rotation, rate) or @has_any(after, at, rotation, rate)) {
      return end
    }
  }

  start
}

fn Account.has_any(self, boards: BoardSet, at: Size, rotation: Rotation, rate: FrameRate) -> Bool {
  var rest = copy boards
  while rest.pop() is some(board) {
    if @has_board(board, at, rotation, rate) { return true }
  }

  false
}

// The rotation gives the sponsor this board in that frame of `recent`.
fn Account.has_board(self, board: Board, at: Size, rotation: Rotation, rate: FrameRate) -> Bool {
  rotation.look_up(rate, board, @settled.frame_count + at).sponsor == @sponsor
}

pub fn Account.total(self) -> Exposure {
  var all = copy @settled
  for pending in @recent { all.add(pending.mark, pending.glimpse.area) }
  all.total()
}
