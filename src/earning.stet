// The rules for what a sponsor earns, as claims state them. Nothing here runs.
part proofs/earning

import ./counting { pixels_in }
import ./rotation { Rotation }
import ./shapes { Shape }
import ./timing { FrameRate }

// What one board is to the sponsor in one frame. The rotation gives it the board in all but the
// first.
pub type Status = not_given | off_screen | too_small | large

// One frame, with a status for each board number.
pub type View = List<Status>

pub spec fn has_status(view: [Status], board: Int, status: Status) -> Bool {
  1 <= board < min(view.size, 256) and view[board] == status
}

pub spec fn status_of(is_given: Bool, pixels: Int, min_pixels: Int) -> Status {
  if not is_given { return :not_given }
  if pixels == 0 { :off_screen } else if pixels < min_pixels { :too_small } else { :large }
}

pub spec fn view_of(
  found: [Shape],
  frame: Int,
  rate: FrameRate,
  rotation: Rotation,
  sponsor: Int,
  min_pixels: Int,
) -> View {
  range_list(0, 256).map(board => {
    status_of(rotation.shows(rate, board, frame, sponsor), pixels_in(found, board), min_pixels)
  })
}

pub spec fn views_of(
  frames: [List<Shape>],
  rate: FrameRate,
  rotation: Rotation,
  sponsor: Int,
  min_pixels: Int,
) -> [View] {
  range_list(0, frames.size)
    .map(frame => view_of(frames[frame], frame, rate, rotation, sponsor, min_pixels))
}

// Some board shows the sponsor large enough. It makes no difference how many do.
pub spec fn is_large(view: [Status]) -> Bool {
  any board in 1..256 { has_status(view, board, :large) }
}

pub spec fn is_visible(view: [Status]) -> Bool {
  is_large(view) or any board in 1..256 { has_status(view, board, :too_small) }
}

// For each frame, whether it's part of an appearance.
pub spec fn carried(views: [View], bridge: Int) -> [Bool] {
  opaque

  claim result.size == views.size

  range_list(0, views.size).map(frame => is_large(views[frame]) or is_bridged(views, bridge, frame))
}

pub spec fn is_bridged(views: [View], bridge: Int, frame: Int) -> Bool {
  any start in 0..frame + 1 {
    any end in frame + 1..views.size { end - start <= bridge and is_gap(views, start, end) }
  }
}

pub spec fn is_gap(views: [View], start: Int, end: Int) -> Bool {
  is_blank_gap(views, start, end) or any board in 1..256 { is_board_gap(views, board, start, end) }
}

// One board is the sponsor's but off screen from `start` up to `end`, and is large enough on both
// sides.
pub spec fn is_board_gap(views: [View], board: Int, start: Int, end: Int) -> Bool {
  0 < start <= end < views.size
    and has_status(views[start - 1], board, :large)
    and has_status(views[end], board, :large)
    and every at in start..end { has_status(views[at], board, :off_screen) }
}

// The sponsor is off screen from `start` up to `end`, and is large enough on both sides. All the
// while, it has one of the boards that showed it so.
pub spec fn is_blank_gap(views: [View], start: Int, end: Int) -> Bool {
  0 < start <= end < views.size
    and is_large(views[start - 1])
    and is_large(views[end])
    and every at in start..end { is_blank_between(views[start - 1], views[at], views[end]) }
}

pub spec fn is_blank_between(before: [Status], view: [Status], after: [Status]) -> Bool {
  not is_visible(view) and any board in 1..256 {
    has_status(view, board, :off_screen)
      and (has_status(before, board, :large) or has_status(after, board, :large))
  }
}

// The frame is in an unbroken run of at least `min_frames` that are shown.
pub spec fn lasts(shown: [Bool], min_frames: Int, frame: Int) -> Bool {
  any start in 0..frame + 1 {
    any end in frame + 1..shown.size + 1 { is_long_run(shown, min_frames, start, end) }
  }
}

spec fn is_long_run(shown: [Bool], min_frames: Int, start: Int, end: Int) -> Bool {
  0 <= start
    and end <= shown.size
    and end - start >= min_frames
    and every at in start..end { shown[at] }
}

// How many frames are in such runs.
pub spec fn count_lasting(shown: [Bool], min_frames: Int) -> Int {
  range_list(0, shown.size).count(frame => lasts(shown, min_frames, frame))
}

// How many of those have no board that's large enough, and so were bridged.
pub spec fn count_bridged(shown: [Bool], large: [Bool], min_frames: Int) -> Int {
  require shown.size <= large.size

  range_list(0, shown.size).count(frame => lasts(shown, min_frames, frame) and not large[frame])
}

// With a bridge of 0, an appearance is an unbroken run of frames that have a large board.
pub proof fn no_bridge_adds_nothing(views: [View]) {
  claim carried(views, 0) == views.map(view => is_large(view))
}

// Whatever the bridge, a frame in which the sponsor is on screen but too small doesn't earn, unless
// another of its boards is off screen for a short gap.
pub proof fn too_small_earns_only_in_a_gap(
  views: [View],
  bridge: Int,
  min_frames: Int,
  frame: Size,
) {
  require frame < views.size, is_visible(views[frame]), not is_large(views[frame])
  claim if lasts(carried(views, bridge), min_frames, frame) {
    any start in 0..frame + 1 {
      any end in frame + 1..start + bridge + 1 {
        any board in 1..256 { is_board_gap(views, board, start, end) }
      }
    }
  }
}

// No frame earns before the sponsor was first large enough, or after it last was, or more than a
// bridge away from any in which it was.
pub proof fn earning_is_near_large(views: [View], bridge: Size, min_frames: Int, frame: Size) {
  require frame < views.size, lasts(carried(views, bridge), min_frames, frame)
  claim any at in 0..frame + 1 { is_large(views[at]) and frame - at <= bridge }
  claim any at in frame..views.size { is_large(views[at]) and at - frame <= bridge }
}
