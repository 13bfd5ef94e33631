// The rules for what a sponsor earns, as claims state them. Nothing here runs.
import ./rotation { Rotation }
import ./shapes { Shape }
import ./timing { FrameRate }

// What one board is to the sponsor in one frame. The rotation gives it the board in all but the
// first.
pub type Status = not_given | off_screen | too_small | large

// One frame, with a status for each board number.
pub type View = List<Status>

pub spec fn has_status(view: [Status], board: Int, status: Status) -> Bool {
  1 <= board < min(view.size, 256) and view[board] == status
}

pub spec fn status_of(is_given: Bool, pixels: Int, min_pixels: Int) -> Status {
  if not is_given { return :not_given }
  if pixels == 0 { :off_screen } else if pixels < min_pixels { :too_small } else { :large }
}

pub spec fn pixels_in(found: [Shape], board: Int) -> Int {
  found.sum(shape => if shape.board == board { shape.pixels } else { 0 })
}

pub spec fn view_of(
  found: [Shape],
  frame: Int,
  rate: FrameRate,
  rotation: Rotation,
  sponsor: Int,
  min_pixels: Int,
) -> View {
  range_list(0, 256).map(board => {
    status_of(rotation.shows(rate, board, frame, sponsor), pixels_in(found, board), min_pixels)
  })
}

pub spec fn views_of(
  frames: [List<Shape>],
  rate: FrameRate,
  rotation: Rotation,
  sponsor: Int,
  min_pixels: Int,
) -> [View] {
  range_list(0, frames.size)
    .map(frame => view_of(frames[frame], frame, rate, rotation, sponsor, min_pixels))
}

// Some board shows the sponsor large enough. It makes no difference how many do.
pub spec fn is_large(view: [Status]) -> Bool {
  any board in 1..256 { has_status(view, board, :large) }
}

pub spec fn is_visible(view: [Status]) -> Bool {
  is_large(view) or any board in 1..256 { has_status(view, board, :too_small) }
}

// For each frame, whether it's part of an appearance.
pub spec fn carried(views: [View], bridge: Int) -> [Bool] {
  opaque

  claim result.size == views.size

  range_list(0, views.size)
    .map(frame => { is_large(views[frame]) or is_bridged(views, bridge, frame) })
}

pub spec fn is_bridged(views: [View], bridge: Int, frame: Int) -> Bool {
  any start in 0..frame + 1 {
    any end in frame + 1..views.size { end - start <= bridge and is_gap(views, start, end) }
  }
}

pub spec fn is_gap(views: [View], start: Int, end: Int) -> Bool {
  is_blank_gap(views, start, end) or any board in 1..256 { is_board_gap(views, board, start, end) }
}

// One board is the sponsor's but off screen from `start` up to `end`, and is large enough on both
// sides.
pub spec fn is_board_gap(views: [View], board: Int, start: Int, end: Int) -> Bool {
  0 < start <= end < views.size
    and has_status(views[start - 1], board, :large)
    and has_status(views[end], board, :large)
    and every at in start..end { has_status(views[at], board, :off_screen) }
}

// The sponsor is off screen from `start` up to `end`, and is large enough on both sides. All the
// while, it has one of the boards that showed it so.
pub spec fn is_blank_gap(views: [View], start: Int, end: Int) -> Bool {
  0 < start <= end < views.size
    and is_large(views[start - 1])
    and is_large(views[end])
    and every at in start..end { is_blank_between(views[start - 1], views[at], views[end]) }
}

pub spec fn is_blank_between(before: [Status], view: [Status], after: [Status]) -> Bool {
  not is_visible(view) and any board in 1..256 {
    has_status(view, board, :off_screen)
      and (has_status(before, board, :large) or has_status(after, board, :large))
  }
}

// The frame is in an unbroken run of at least `min_frames` that are shown.
pub spec fn lasts(shown: [Bool], min_frames: Int, frame: Int) -> Bool {
  any start in 0..frame + 1 {
    any end in frame + 1..shown.size + 1 { is_long_run(shown, min_frames, start, end) }
  }
}

spec fn is_long_run(shown: [Bool], min_frames: Int, start: Int, end: Int) -> Bool {
  0 <= start
    and end <= shown.size
    and end - start >= min_frames
    and every at in start..end { shown[at] }
}

// How many frames are in such runs.
pub spec fn count_lasting(shown: [Bool], min_frames: Int) -> Int {
  range_list(0, shown.size).count(frame => lasts(shown, min_frames, frame))
}

// How many of those have no board that's large enough, and so were bridged.
pub spec fn count_bridged(shown: [Bool], large: [Bool], min_frames: Int) -> Int {
  require shown.size <= large.size

  range_list(0, shown.size).count(frame => lasts(shown, min_frames, frame) and not large[frame])
}

// Any run through a frame lies inside the longest one, so only that one's length matters.
pub proof fn whole_run_decides(shown: [Bool], min_frames: Int, start: Int, end: Int, frame: Int) {
  require 0 <= start <= frame < end <= shown.size, every at in start..end { shown[at] }
  require start == 0 or not shown[start - 1], end == shown.size or not shown[end]
  claim lasts(shown, min_frames, frame) == (end - start >= min_frames)

  prove is_long_run(shown, min_frames, start, end) == (end - start >= min_frames)
}

// The frames from `start` up to `end` are the last whole run, which may be empty.
pub spec fn is_last_run(shown: [Bool], start: Int, end: Int) -> Bool {
  0 <= start <= end <= shown.size
    and (start == 0 or not shown[start - 1])
    and every at in start..shown.size { shown[at] == (at < end) }
}

// So the last run can be counted apart from those before it.
pub proof fn last_run_adds(shown: [Bool], min_frames: Int, start: Int, end: Int) {
  require is_last_run(shown, start, end)
  claim count_lasting(shown, min_frames)
    == count_lasting(shown[..start], min_frames)
      + if end - start >= min_frames { end - start } else { 0 }
  claim shown.count_of(true) == shown[..start].count_of(true) + end - start

  prove every frame in 0..start {
    lasts(shown, min_frames, frame) == lasts(shown[..start], min_frames, frame)
  }

  prove every frame in start..end {
    lasts(shown, min_frames, frame) == (end - start >= min_frames)
  } by {
    whole_run_decides(shown, min_frames, start, end, frame)
  }

  prove every frame in end..shown.size { not lasts(shown, min_frames, frame) }
  prove every n in start..shown.size + 1 {
    range_list(0, n).count(frame => lasts(shown, min_frames, frame))
      == count_lasting(shown[..start], min_frames)
        + if end - start >= min_frames { min(n, end) - start } else { 0 }
  }

  prove every n in start..shown.size + 1 {
    shown[..n].count_of(true) == shown[..start].count_of(true) + min(n, end) - start
  }
}

// With a bridge of 0, an appearance is an unbroken run of frames that have a large board.
pub proof fn no_bridge_adds_nothing(views: [View]) {
  claim carried(views, 0) == views.map(view => is_large(view))
}

// Whatever the bridge, a frame in which the sponsor is on screen but too small doesn't earn, unless
// another of its boards is off screen for a short gap.
pub proof fn too_small_earns_only_in_a_gap(
  views: [View],
  bridge: Int,
  min_frames: Int,
  frame: Size,
) {
  require frame < views.size, is_visible(views[frame]), not is_large(views[frame])
  claim if lasts(carried(views, bridge), min_frames, frame) {
    any start in 0..frame + 1 {
      any end in frame + 1..start + bridge + 1 {
        any board in 1..256 { is_board_gap(views, board, start, end) }
      }
    }
  }
}

// No frame earns before the sponsor was first large enough, or after it last was, or more than a
// bridge away from any in which it was.
pub proof fn earning_is_near_large(views: [View], bridge: Size, min_frames: Int, frame: Size) {
  require frame < views.size, lasts(carried(views, bridge), min_frames, frame)
  claim any at in 0..frame + 1 { is_large(views[at]) and frame - at <= bridge }
  claim any at in frame..views.size { is_large(views[at]) and at - frame <= bridge }
}

// In each frame of an appearance, the sponsor has a board that's large enough or else off screen.
pub proof fn carried_has_a_board(views: [View], bridge: Int, frame: Size) {
  require frame < views.size, carried(views, bridge)[frame]
  claim any board in 1..256 {
    has_status(views[frame], board, :large) or has_status(views[frame], board, :off_screen)
  }
}

pub proof fn larger_bridge_earns_no_less(views: [View], narrow: Int, wide: Int, min_frames: Int) {
  require narrow <= wide
  claim count_lasting(carried(views, narrow), min_frames)
    <= count_lasting(carried(views, wide), min_frames)

  (fewer, more) = (carried(views, narrow), carried(views, wide))
  prove every frame in 0..views.size {
    lasts(more, min_frames, frame) or not lasts(fewer, min_frames, frame)
  }
}

pub proof fn one_board_earns_no_more(
  alone: [View],
  all: [View],
  kept: Int,
  bridge: Int,
  min_frames: Int,
) {
  require alone.size == all.size
  require every frame, view in alone {
    view.size == 256 and all[frame].size == 256 and every board in 1..256 {
      view[board] == if board == kept { all[frame][board] } else { :not_given }
    }
  }

  claim count_lasting(carried(alone, bridge), min_frames)
    <= count_lasting(carried(all, bridge), min_frames)

  // With one board, every gap is that board's own, which no other board can spoil.
  prove every start in 0..all.size {
    every end in start + 1..all.size {
      if is_gap(alone, start, end) { is_board_gap(all, kept, start, end) }
    }
  }

  (fewer, more) = (carried(alone, bridge), carried(all, bridge))
  prove every frame in 0..all.size { more[frame] or not fewer[frame] }
  prove every frame in 0..all.size {
    lasts(more, min_frames, frame) or not lasts(fewer, min_frames, frame)
  }
}
