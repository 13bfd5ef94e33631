// How a tally's few counts stand for all the frames so far.
part of tally

spec fn has_runs(earlier: Exposure, latest: Appearance, min_frames: Int, marks: [Mark]) -> Bool {
  (appearing, large, start) = (appearing_in(marks), large_in(marks), marks.size - latest.frames)
  is_last_run(appearing, start, marks.size)
    and earlier.earned_frames == count_lasting(appearing[..start], min_frames)
    and earlier.bridged_frames == count_bridged(appearing[..start], large[..start], min_frames)
    and latest.frames - latest.lost == large.count_of(true) - large[..start].count_of(true)
}

proof fn mark_adds(marks: [Mark], mark: Mark, min_frames: Int, start: Int) {
  require is_last_run(appearing_in(marks), start, marks.size)

  spec (appearing, large) = (appearing_in(marks + [mark]), large_in(marks + [mark]))
  claim appearing[..start] == appearing_in(marks)[..start]
  claim large[..start] == large_in(marks)[..start]
  claim if mark is :absent | :too_small {
    count_lasting(appearing, min_frames) == count_lasting(appearing_in(marks), min_frames)
      and count_bridged(appearing, large, min_frames)
        == count_bridged(appearing_in(marks), large_in(marks), min_frames)
  }

  if mark is :absent | :too_small {
    last_run_adds(appearing, min_frames, start, marks.size)
    last_run_adds(appearing_in(marks), min_frames, start, marks.size)
    last_run_bridges(appearing, large, min_frames, start, marks.size)
  }
}
