// How runs of frames can be counted, and what more gaps or boards do to them.
part of earning

// Any run through a frame lies inside the longest one, so only that one's length matters.
pub proof fn whole_run_decides(shown: [Bool], min_frames: Int, start: Int, end: Int, frame: Int) {
  require 0 <= start <= frame < end <= shown.size, every at in start..end { shown[at] }
  require start == 0 or not shown[start - 1], end == shown.size or not shown[end]
  claim lasts(shown, min_frames, frame) == (end - start >= min_frames)

  prove is_long_run(shown, min_frames, start, end) == (end - start >= min_frames)
}

// The frames from `start` up to `end` are the last whole run, which may be empty.
pub spec fn is_last_run(shown: [Bool], start: Int, end: Int) -> Bool {
  0 <= start <= end <= shown.size
    and (start == 0 or not shown[start - 1])
    and every at in start..shown.size { shown[at] == (at < end) }
}

// The last run makes no difference to the frames before it, and lasts or not as a whole.
proof fn last_run_decides(shown: [Bool], min_frames: Int, start: Int, end: Int) {
  require is_last_run(shown, start, end)
  claim every frame in 0..start {
    lasts(shown, min_frames, frame) == lasts(shown[..start], min_frames, frame)
  }

  claim every frame in start..end {
    lasts(shown, min_frames, frame) == (end - start >= min_frames)
  } by {
    whole_run_decides(shown, min_frames, start, end, frame)
  }

  claim every frame in end..shown.size { not lasts(shown, min_frames, frame) }
}

// So the last run can be counted apart from those before it.
pub proof fn last_run_adds(shown: [Bool], min_frames: Int, start: Int, end: Int) {
  require is_last_run(shown, start, end)
  claim count_lasting(shown, min_frames)
    == count_lasting(shown[..start], min_frames)
      + if end - start >= min_frames { end - start } else { 0 }
  claim shown.count_of(true) == shown[..start].count_of(true) + end - start

  last_run_decides(shown, min_frames, start, end)
  prove every n in start..shown.size + 1 {
    range_list(0, n).count(frame => lasts(shown, min_frames, frame))
      == count_lasting(shown[..start], min_frames)
        + if end - start >= min_frames { min(n, end) - start } else { 0 }
  }

  prove every n in start..shown.size + 1 {
    shown[..n].count_of(true) == shown[..start].count_of(true) + min(n, end) - start
  }
}

// The last run's lost frames can be counted apart too.
pub proof fn last_run_bridges(shown: [Bool], large: [Bool], min_frames: Int, start: Int, end: Int) {
  require is_last_run(shown, start, end), shown.size <= large.size
  claim count_bridged(shown, large, min_frames)
    == count_bridged(shown[..start], large[..start], min_frames)
      + if end - start >= min_frames {
        end - start - (large[..end].count_of(true) - large[..start].count_of(true))
      } else {
        0
      }

  last_run_decides(shown, min_frames, start, end)
  prove every n in start..shown.size + 1 {
    range_list(0, n).count(frame => lasts(shown, min_frames, frame) and not large[frame])
      == count_bridged(shown[..start], large[..start], min_frames)
        + if end - start >= min_frames {
          min(n, end)
            - start
            - (large[..min(n, end)].count_of(true) - large[..start].count_of(true))
        } else {
          0
        }
  }
}

// The rest are for the rules that ledger.stet states.

// In each frame of an appearance, the sponsor has a board that's large enough or else off screen.
pub proof fn carried_has_a_board(views: [View], bridge: Int, frame: Size) {
  require frame < views.size, carried(views, bridge)[frame]
  claim any board in 1..256 {
    has_status(views[frame], board, :large) or has_status(views[frame], board, :off_screen)
  }
}

pub proof fn larger_bridge_earns_no_less(views: [View], narrow: Int, wide: Int, min_frames: Int) {
  require narrow <= wide
  claim count_lasting(carried(views, narrow), min_frames)
    <= count_lasting(carried(views, wide), min_frames)

  (fewer, more) = (carried(views, narrow), carried(views, wide))
  prove every frame in 0..views.size {
    lasts(more, min_frames, frame) or not lasts(fewer, min_frames, frame)
  }
}

pub proof fn one_board_earns_no_more(
  alone: [View],
  all: [View],
  kept: Int,
  bridge: Int,
  min_frames: Int,
) {
  require alone.size == all.size
  require every frame, view in alone {
    view.size == 256 and all[frame].size == 256 and every board in 1..256 {
      view[board] == if board == kept { all[frame][board] } else { :not_given }
    }
  }

  claim count_lasting(carried(alone, bridge), min_frames)
    <= count_lasting(carried(all, bridge), min_frames)

  // With one board, every gap is that board's own, which no other board can spoil.
  prove every start in 0..all.size {
    every end in start + 1..all.size {
      if is_gap(alone, start, end) { is_board_gap(all, kept, start, end) }
    }
  }

  (fewer, more) = (carried(alone, bridge), carried(all, bridge))
  prove every frame in 0..all.size { more[frame] or not fewer[frame] }
  prove every frame in 0..all.size {
    lasts(more, min_frames, frame) or not lasts(fewer, min_frames, frame)
  }
}
