// How a bridger's last few frames are enough to find every gap.
part of bridging

// A new frame adds only the gaps that end at it. If the longest of those is from `start`, just its
// frames can become lost.
proof fn frame_changes_marks(views: [View], view: View, bridge: Size, start: Size) {
  spec (next, end) = (views + [view], views.size)

  require start == end or (end - bridge <= start < end and is_gap(next, start, end))
  require every earlier in end - bridge..start { not is_gap(next, earlier, end) }

  claim every frame in 0..end {
    before = mark_of(views, bridge, frame)
    mark_of(next, bridge, frame) == if frame >= start and before != :large { :lost } else { before }
  }
}

// No gap that's short enough starts before `start`, and one starts there unless it's the next
// frame.
spec fn Bridger.is_earliest(self, start: Int, starts_gap: fn(Int) -> Bool) -> Bool {
  (start == @views.size or (@views.size - @bridge <= start < @views.size and starts_gap(start)))
    and every earlier in @views.size - @bridge..start { not starts_gap(earlier) }
}

pub proof fn marks_follow_rules(views: [View], bridge: Int) {
  spec marks = marks_of(views, bridge)
  claim appearing_in(marks) == carried(views, bridge)
  claim large_in(marks) == views.map(view => is_large(view))
  claim marks.count(mark => mark is :too_small) == range_list(0, views.size).count(frame => {
    is_visible(views[frame]) and not carried(views, bridge)[frame]
  })
}
