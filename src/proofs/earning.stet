// How the frames that are carried change as a match goes on.
part of earning

pub spec fn is_within(some_flags: [Bool], all_flags: [Bool]) -> Bool {
  some_flags.size == all_flags.size
    and every frame in 0..some_flags.size { all_flags[frame] or not some_flags[frame] }
}

pub proof fn readable_is_carried(visible: [Bool], readable: [Bool], bridge: Int) {
  claim is_within(readable, carried(visible, readable, bridge))
}

pub proof fn blank_is_not_carried(visible: [Bool], readable: [Bool], bridge: Int) {
  require visible.size == readable.size
  claim carried(visible + [false], readable + [false], bridge)
    == carried(visible, readable, bridge) + [false]
}

// No gap takes in the last frame, so it doesn't matter whether that's visible.
pub proof fn last_is_not_lost(visible: [Bool], readable: [Bool], bridge: Int, last: Size) {
  require visible.size == last + 1, readable.size == last + 1
  claim carried(visible.with_item_at(last, true), readable, bridge)
    == carried(visible, readable, bridge)
}

// When the last frame turns out to be readable, the only new gap is from the readable one before
// it, which is just before `end`.
pub proof fn last_closes_gap(
  visible: [Bool],
  readable: [Bool],
  bridge: Int,
  end: Size,
  last: Size,
) {
  require is_within(readable, visible), readable.size == last + 1, end <= last
  require end == 0 or readable[end - 1], every frame in end..last + 1 { not readable[frame] }

  spec next = readable.with_item_at(last, true)
  claim every frame in 0..last + 1 {
    carried(visible, next, bridge)[frame]
      == (carried(visible, readable, bridge)[frame]
        or frame == last
        or (frame >= end and is_short_gap(visible, next, bridge, end, last)))
  }
}

// The last run's lost frames can be counted apart too.
pub proof fn last_run_bridges(
  shown: [Bool],
  readable: [Bool],
  min_frames: Int,
  start: Int,
  end: Int,
) {
  require is_last_run(shown, start, end), shown.size <= readable.size
  claim count_bridged(shown, readable, min_frames)
    == count_bridged(shown[..start], readable[..start], min_frames)
      + if end - start >= min_frames {
        end - start - (readable[..end].count_of(true) - readable[..start].count_of(true))
      } else {
        0
      }

  prove every frame in 0..start {
    lasts(shown, min_frames, frame) == lasts(shown[..start], min_frames, frame)
  }

  prove every frame in start..end {
    lasts(shown, min_frames, frame) == (end - start >= min_frames)
  } by {
    whole_run_decides(shown, min_frames, start, end, frame)
  }

  prove every frame in end..shown.size { not lasts(shown, min_frames, frame) }
  prove every n in start..shown.size + 1 {
    range_list(0, n).count(frame => lasts(shown, min_frames, frame) and not readable[frame])
      == count_bridged(shown[..start], readable[..start], min_frames)
        + if end - start >= min_frames {
          min(n, end)
            - start
            - (readable[..min(n, end)].count_of(true) - readable[..start].count_of(true))
        } else {
          0
        }
  }
}

// No frame is both bridged and on screen.
pub proof fn bridged_are_not_visible(
  visible: [Bool],
  readable: [Bool],
  bridge: Int,
  min_frames: Int,
) {
  require visible.size == readable.size
  claim count_bridged(carried(visible, readable, bridge), readable, min_frames)
      + visible.count_of(true)
    <= visible.size
}
