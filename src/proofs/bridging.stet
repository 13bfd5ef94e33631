// How an account's last few frames are enough to find every gap.
part of bridging

// A new frame adds only the gaps that end at it.
proof fn frame_closes_gaps(views: [View], view: View, bridge: Int, frame: Size) {
  require frame < views.size
  claim is_bridged(views + [view], bridge, frame)
    == (is_bridged(views, bridge, frame) or any start in 0..frame + 1 {
      views.size - start <= bridge and is_gap(views + [view], start, views.size)
    })

  prove every start in 0..views.size {
    every end in 0..views.size {
      is_gap(views + [view], start, end) == is_gap(views, start, end)
    }
  }
}

// So if the longest of those is from `start`, just its frames can become lost.
proof fn frame_changes_marks(views: [View], view: View, bridge: Size, start: Size) {
  spec (next, end) = (views + [view], views.size)

  require start == end or (end - bridge <= start < end and is_gap(next, start, end))
  require every earlier in end - bridge..start { not is_gap(next, earlier, end) }

  claim every frame in 0..end {
    before = mark_of(views, bridge, frame)
    mark_of(next, bridge, frame) == if frame >= start and before != :large { :lost } else { before }
  }

  prove every frame in 0..end {
    is_bridged(next, bridge, frame) == (is_bridged(views, bridge, frame) or frame >= start)
  } by {
    frame_closes_gaps(views, view, bridge, frame)
  }
}

// No gap that's short enough starts before `start`, and one starts there unless it's the next
// frame.
spec fn Account.is_earliest(self, start: Int, starts_gap: fn(Int) -> Bool) -> Bool {
  (start == @views.size or (@views.size - @bridge <= start < @views.size and starts_gap(start)))
    and every earlier in @views.size - @bridge..start { not starts_gap(earlier) }
}

pub proof fn marks_follow_rules(views: [View], bridge: Int) {
  spec marks = marks_of(views, bridge)
  claim appearing_in(marks) == carried(views, bridge)
  claim readable_in(marks) == views.map(view => is_readable(view))
  claim marks.count(mark => mark is :too_small) == range_list(0, views.size).count(frame => {
    is_visible(views[frame]) and not carried(views, bridge)[frame]
  })
}
