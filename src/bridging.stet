// Finds a sponsor's gaps, and holds each frame back from its tally while one could still take it
// in.
import ./areas { Area, Sighting }
import ./board_sets { BoardSet }
import ./exposure { Exposure }
import ./shapes { Board }
import ./tally { Mark, Tally }
import ./timing { Bridge }

// The sponsor's boards that one frame shows, and those of them that are large enough.
pub data Glimpse {
  seen: BoardSet = BoardSet {},
  large: BoardSet = BoardSet {},
  area: Area = Area {},
}

// Each board is added at most once.
pub fn Glimpse.add(edit self, board: Board, sighting: Sighting, min_pixels: Int) {
  @seen.toggle(board)
  if sighting.pixels >= min_pixels {
    @large.toggle(board)
    @area.add(sighting)
  }
}

data Pending { glimpse: Glimpse, mark: Mark }

pub type Account {
  pub readonly min_pixels: Int,
  pub readonly bridge: Bridge,
  recent: Deque<Pending> = Deque(),  // just enough for the longest gap and the frame before it
  settled: Tally,                    // of the frames before those
}

pub fn Account.new(min_pixels: Int, min_frames: Size, bridge: Bridge) -> Account {
  Account { min_pixels, bridge, settled: Tally.new(min_frames) }
}

pub fn Account.add_frame(edit self, glimpse: Glimpse) {
  var mark: Mark = if glimpse.seen.is_empty() { :absent } else { :too_small }
  if not glimpse.large.is_empty() {
    mark = :large
    for at in @blank_gap_start()..@recent.size { @recent[at].mark = :lost }
  }

  @recent.push_back(Pending { glimpse, mark })
  if @recent.size > @bridge + 1 and @recent.pop_front() is some(oldest) {
    @settled.add(oldest.mark, oldest.glimpse.area)
  }
}

// Where in `recent` the gap starts that the next frame closes, or its size if there's none.
fn Account.blank_gap_start(self) -> Size {
  var start = @recent.size
  while start > 0 and @recent[start - 1].glimpse.seen.is_empty() { start -= 1 }
  if start == 0 or @recent[start - 1].glimpse.large.is_empty() { @recent.size } else { start }
}

pub fn Account.total(self) -> Exposure {
  var all = copy @settled
  for pending in @recent { all.add(pending.mark, pending.glimpse.area) }
  all.total()
}
