// The rules for what a sponsor earns, as claims state them. Nothing here runs.
import ./rotation { Rotation }
import ./shapes { Shape }
import ./timing { FrameRate }

// For each frame, whether some board shows the sponsor with at least this many pixels. There's one
// flag for a frame, however many boards do.
pub spec fn shown_in(
  frames: [List<Shape>],
  rate: FrameRate,
  rotation: Rotation,
  sponsor: Int,
  min_pixels: Int,
) -> [Bool] {
  range_list(0, frames.size).map(frame => {
    any shape in frames[frame] {
      rotation.shows(rate, shape.board, frame, sponsor) and shape.pixels >= min_pixels
    }
  })
}

// For each frame, whether it's part of an appearance. `visible` says whether the sponsor is on any
// board, and `readable` whether it's on one that's large enough.
pub spec fn carried(visible: [Bool], readable: [Bool], bridge: Int) -> [Bool] {
  opaque

  claim result.size == readable.size

  range_list(0, readable.size).map(frame => {
    readable[frame] or is_bridged(visible, readable, bridge, frame)
  })
}

pub spec fn is_bridged(visible: [Bool], readable: [Bool], bridge: Int, frame: Int) -> Bool {
  any start in 0..frame + 1 {
    any end in frame + 1..readable.size { is_short_gap(visible, readable, bridge, start, end) }
  }
}

// The sponsor is off screen from `start` up to `end`, and is large enough on both sides. A frame in
// which it's too small isn't lost, or a board that's below the minimum would earn.
pub spec fn is_short_gap(
  visible: [Bool],
  readable: [Bool],
  bridge: Int,
  start: Int,
  end: Int,
) -> Bool {
  0 < start <= end < readable.size
    and end <= visible.size
    and end - start <= bridge
    and readable[start - 1]
    and readable[end]
    and every at in start..end { not visible[at] }
}

// The frame is in an unbroken run of at least `min_frames` that are shown.
pub spec fn lasts(shown: [Bool], min_frames: Int, frame: Int) -> Bool {
  any start in 0..frame + 1 {
    any end in frame + 1..shown.size + 1 { is_long_run(shown, min_frames, start, end) }
  }
}

spec fn is_long_run(shown: [Bool], min_frames: Int, start: Int, end: Int) -> Bool {
  0 <= start
    and end <= shown.size
    and end - start >= min_frames
    and every at in start..end { shown[at] }
}

// How many frames are in such runs.
pub spec fn count_lasting(shown: [Bool], min_frames: Int) -> Int {
  range_list(0, shown.size).count(frame => lasts(shown, min_frames, frame))
}

// How many of those aren't readable, and so were bridged.
pub spec fn count_bridged(shown: [Bool], readable: [Bool], min_frames: Int) -> Int {
  require shown.size <= readable.size

  range_list(0, shown.size).count(frame => lasts(shown, min_frames, frame) and not readable[frame])
}

// Any run through a frame lies inside the longest one, so only that one's length matters.
pub proof fn whole_run_decides(shown: [Bool], min_frames: Int, start: Int, end: Int, frame: Int) {
  require 0 <= start <= frame < end <= shown.size, every at in start..end { shown[at] }
  require start == 0 or not shown[start - 1], end == shown.size or not shown[end]
  claim lasts(shown, min_frames, frame) == (end - start >= min_frames)

  prove is_long_run(shown, min_frames, start, end) == (end - start >= min_frames)
}

// The frames from `start` up to `end` are the last whole run, which may be empty.
pub spec fn is_last_run(shown: [Bool], start: Int, end: Int) -> Bool {
  0 <= start <= end <= shown.size
    and (start == 0 or not shown[start - 1])
    and every at in start..shown.size { shown[at] == (at < end) }
}

// So the last run can be counted apart from those before it.
pub proof fn last_run_adds(shown: [Bool], min_frames: Int, start: Int, end: Int) {
  require is_last_run(shown, start, end)
  claim count_lasting(shown, min_frames)
    == count_lasting(shown[..start], min_frames)
      + if end - start >= min_frames { end - start } else { 0 }
  claim shown.count_of(true) == shown[..start].count_of(true) + end - start

  prove every frame in 0..start {
    lasts(shown, min_frames, frame) == lasts(shown[..start], min_frames, frame)
  }

  prove every frame in start..end {
    lasts(shown, min_frames, frame) == (end - start >= min_frames)
  } by {
    whole_run_decides(shown, min_frames, start, end, frame)
  }

  prove every frame in end..shown.size { not lasts(shown, min_frames, frame) }
  prove every n in start..shown.size + 1 {
    range_list(0, n).count(frame => lasts(shown, min_frames, frame))
      == count_lasting(shown[..start], min_frames)
        + if end - start >= min_frames { min(n, end) - start } else { 0 }
  }

  prove every n in start..shown.size + 1 {
    shown[..n].count_of(true) == shown[..start].count_of(true) + min(n, end) - start
  }
}

// With a bridge of 0, an appearance is an unbroken run of readable frames.
pub proof fn no_bridge_adds_nothing(visible: [Bool], readable: [Bool]) {
  claim carried(visible, readable, 0) == readable
}

// Whatever the bridge, a frame in which the sponsor is on screen but too small doesn't earn.
pub proof fn too_small_never_earns(
  visible: [Bool],
  readable: [Bool],
  bridge: Int,
  min_frames: Int,
  frame: Size,
) {
  require frame < visible.size, frame < readable.size, visible[frame], not readable[frame]
  claim not lasts(carried(visible, readable, bridge), min_frames, frame)
}

// Nor does a frame before the sponsor was first large enough, or after it last was, or one that's
// more than a bridge away from any in which it was.
pub proof fn earning_is_near_readable(
  visible: [Bool],
  readable: [Bool],
  bridge: Size,
  min_frames: Int,
  frame: Size,
) {
  require frame < readable.size, lasts(carried(visible, readable, bridge), min_frames, frame)
  claim any at in 0..frame + 1 { readable[at] and frame - at <= bridge }
  claim any at in frame..readable.size { readable[at] and at - frame <= bridge }
}

pub proof fn larger_bridge_earns_no_less(
  visible: [Bool],
  readable: [Bool],
  small: Int,
  large: Int,
  min_frames: Int,
) {
  require small <= large
  claim count_lasting(carried(visible, readable, small), min_frames)
    <= count_lasting(carried(visible, readable, large), min_frames)

  (fewer, more) = (carried(visible, readable, small), carried(visible, readable, large))
  prove every frame in 0..readable.size {
    lasts(more, min_frames, frame) or not lasts(fewer, min_frames, frame)
  }
}
