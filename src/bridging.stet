// Finds a sponsor's gaps, and holds each frame back from its tally while one could still take it
// in.
part proofs/bridging

import ./areas { Area, Sighting }
import ./board_sets { BoardSet }
import ./contracts { Sponsor }
import ./earning {
  View, carried, has_status, is_blank_between, is_blank_gap, is_board_gap, is_bridged, is_gap,
  is_large, is_visible,
}
import ./rotation { Rotation }
import ./shapes { Board }
import ./tally { Exposure, Mark, Tally, appearing_in, is_total_of, large_in }
import ./timing { Bridge, FrameRate }

// The sponsor's boards that one frame shows, and those of them that are large enough.
pub data Glimpse {
  seen: BoardSet = BoardSet {},
  large: BoardSet = BoardSet {},
  area: Area = Area {},
}

pub spec fn Glimpse.is_of(self, view: View) -> Bool {
  not @seen.holds(0) and not @large.holds(0) and every board in 1..256 {
    @large.holds(board) == has_status(view, board, :large)
      and @seen.holds(board)
        == (has_status(view, board, :large) or has_status(view, board, :too_small))
  }
}

// Each board is added at most once.
pub fn Glimpse.add(edit self, board: Board, sighting: Sighting, min_pixels: Int) {
  @seen.toggle(board)
  if sighting.pixels >= min_pixels {
    @large.toggle(board)
    @area.add(sighting)
  }
}

// How the frame counts, unless it turns out to be lost.
fn Glimpse.mark(self) -> Mark {
  if not @large.is_empty() { :large } else if @seen.is_empty() { :absent } else { :too_small }
}

spec fn mark_of(views: [View], bridge: Int, frame: Int) -> Mark {
  opaque

  require 0 <= frame < views.size

  if is_large(views[frame]) { return :large }
  if is_bridged(views, bridge, frame) { return :lost }
  if is_visible(views[frame]) { :too_small } else { :absent }
}

pub spec fn marks_of(views: [View], bridge: Int) -> [Mark] {
  range_list(0, views.size).map(frame => mark_of(views, bridge, frame))
}

// Which boards the rotation gives one sponsor.
pub data Allotment { rotation: read Rotation, rate: FrameRate, sponsor: Sponsor }

pub spec fn Allotment.agrees(self, views: [View]) -> Bool {
  every frame, view in views {
    view.size == 256 and every board in 1..256 {
      @rotation.shows(@rate, board, frame, @sponsor) == (view[board] != :not_given)
    }
  }
}

fn Allotment.has(self, board: Board, frame: Size) -> Bool {
  claim result == @rotation.shows(@rate, board, frame, @sponsor)

  @rotation.look_up(@rate, board, frame).sponsor == @sponsor
}

fn Allotment.has_any(self, boards: BoardSet, frame: Size) -> Bool {
  proved require not boards.holds(0)
  claim result == any board in 1..256 {
    boards.holds(board) and @rotation.shows(@rate, board, frame, @sponsor)
  }

  var rest = copy boards
  while rest.pop() is some(board) {
    invariant every each in 0..256 {
      if rest.holds(each) {
        boards.holds(each)
      } else {
        not boards.holds(each) or not @rotation.shows(@rate, each, frame, @sponsor)
      }
    }

    if @has(board, frame) { return true }
  }

  false
}

data Pending { glimpse: Glimpse, mark: Mark }

// One sponsor's frames on their way to its tally.
pub type Bridger {
  pub readonly min_pixels: Int,
  pub readonly bridge: Bridge,
  recent: Deque<Pending> = Deque(),  // enough for the longest gap and the frame before it
  pub readonly settled: Tally,  // of the frames before those
  pub readonly views: ProofOnly<List<View>> = proof_only([]),  // of all that were added
}
  claim @recent.size == min(@views.size, @bridge + 1)
  claim @settled.frame_count + @recent.size == @views.size
  claim every frame, mark in @settled.marks { mark == mark_of(@views, @bridge, frame) }
  claim every frame in @settled.frame_count..@views.size {
    pending = @recent[frame - @settled.frame_count]
    pending.glimpse.is_of(@views[frame]) and pending.mark == mark_of(@views, @bridge, frame)
  }

pub fn Bridger.new(min_pixels: Int, min_frames: Size, bridge: Bridge) -> Bridger {
  claim result.min_pixels == min_pixels, result.settled.min_frames == min_frames
  claim result.bridge == bridge, result.views.is_empty()

  Bridger { min_pixels, bridge, settled: Tally.new(min_frames) }
}

pub fn Bridger.add_frame(edit self, glimpse: Glimpse, given: Allotment, view: ProofOnly<View>) {
  proved require glimpse.is_of(view), given.agrees(@views)
  claim @views == old @views + [view], @settled.min_frames == old @settled.min_frames
  claim @min_pixels == old @min_pixels, @bridge == old @bridge

  (first, end) = @recent_frames()
  start = @gap_start(glimpse, given, view)
  proof frame_changes_marks(@views, view, @bridge, start)
  for at in start - first..end - first {
    invariant every each in 0..@recent.size {
      identical(@recent[each].glimpse, (old @recent)[each].glimpse)
        and @recent[each].mark
          == mark_of(if each < at { @views + [view] } else { @views }, @bridge, first + each)
    }

    if @recent[at].mark is not :large { @recent[at].mark = :lost }
  }

  prove glimpse.mark() == mark_of(@views + [view], @bridge, end)
  @recent.push_back(Pending { glimpse, mark: glimpse.mark() })
  @views = proof_only(@views + [view])
  if @recent.size > @bridge + 1 and @recent.pop_front() is some(oldest) {
    @settled.add(oldest.mark, oldest.glimpse.area)
  }
}

// Where the longest gap starts that the next frame bridges. Here and below, a gap that can't be
// bridged is taken to be empty.
fn Bridger.gap_start(self, next: Glimpse, given: Allotment, view: ProofOnly<View>) -> Size {
  proved require next.is_of(view), given.agrees(@views)
  claim @is_earliest(result, start => is_gap(@views + [view], start, @views.size))

  if next.large.is_empty() { return @recent_frames().1 }
  var start = @blank_gap_start(next, given, view), rest = copy next.large
  while rest.pop() is some(board) {
    invariant every each in 0..256 { next.large.holds(each) or not rest.holds(each) }
    invariant @is_earliest(start, at => {
      is_blank_gap(@views + [view], at, @views.size) or any done in 1..256 {
        not rest.holds(done) and is_board_gap(@views + [view], done, at, @views.size)
      }
    })

    start = min(start, @board_gap_start(board, given, view))
  }

  start
}

// One board was off screen, whatever the others showed.
fn Bridger.board_gap_start(self, board: Board, given: Allotment, view: ProofOnly<View>) -> Size {
  proved require has_status(view, board, :large), given.agrees(@views)
  claim @is_earliest(result, start => is_board_gap(@views + [view], board, start, @views.size))

  (first, end) = @recent_frames()
  var start = end
  while start > first and not @glimpse(start - 1).seen.has(board) {
    invariant every frame in start..end { @views[frame][board] is :not_given | :off_screen }

    start -= 1
  }

  if start == first or not @glimpse(start - 1).large.has(board) { return end }
  for frame in start..end {
    invariant every done in start..frame { has_status(@views[done], board, :off_screen) }

    if not given.has(board, frame) { return end }
  }

  start
}

// All of the sponsor's boards were off screen.
fn Bridger.blank_gap_start(self, next: Glimpse, given: Allotment, view: ProofOnly<View>) -> Size {
  proved require next.is_of(view), is_large(view), given.agrees(@views)
  claim @is_earliest(result, start => is_blank_gap(@views + [view], start, @views.size))

  (first, end) = @recent_frames()
  var start = end
  while start > first and @glimpse(start - 1).seen.is_empty() {
    invariant first <= start <= end, every frame in start..end { not is_visible(@views[frame]) }

    start -= 1
  }

  if start == first { return end }
  before = @glimpse(start - 1)
  if before.large.is_empty() { return end }
  for frame in start..end {
    invariant every done in start..frame { is_blank_between(@views[start - 1], @views[done], view) }

    is_kept = given.has_any(before.large, frame) or given.has_any(next.large, frame)
    prove is_kept == is_blank_between(@views[start - 1], @views[frame], view)
    if not is_kept { return end }
  }

  start
}

// The numbers of the first recent frame and of the next to come.
fn Bridger.recent_frames(self) -> (Size, Size) {
  (@settled.frame_count, @settled.frame_count + @recent.size)
}

fn Bridger.glimpse(self, frame: Size) -> read Glimpse {
  proved require @settled.frame_count <= frame < @views.size
  claim result.is_of(@views[frame])

  @recent[frame - @settled.frame_count].glimpse
}

pub fn Bridger.total(self) -> Exposure {
  claim is_total_of(result, marks_of(@views, @bridge), @settled.min_frames)

  var all = copy @settled
  for at, pending in @recent {
    invariant all.marks == marks_of(@views, @bridge)[..@settled.frame_count + at]

    all.add(pending.mark, pending.glimpse.area)
  }

  all.total()
}
