// Adds up a sponsor's appearances, from frames that are already known to be lost or not.
part proofs/tally

import ./areas { Area }
import ./earning { count_bridged, count_lasting, is_last_run, last_run_adds, last_run_bridges }

// A sponsor's totals for a match.
pub data Exposure {
  earned_frames: Size = 0,
  bridged_frames: Size = 0,    // those of them that were lost
  too_small_frames: Size = 0,  // on screen, but on no board that was large enough
  too_short_frames: Size = 0,  // large enough, but not for long enough
  appearances: Int = 0,
  area: Area = Area {},  // of the boards that were large enough, in the frames that earned
}

// The frames that earned, and had the sponsor on screen.
pub fn Exposure.seen_frames(self) -> Int { @earned_frames - @bridged_frames }

// How one frame counts for the sponsor.
pub type Mark = absent | too_small | lost | large

pub spec fn appearing_in(marks: [Mark]) -> [Bool] { marks.map(mark => mark is :lost | :large) }
pub spec fn large_in(marks: [Mark]) -> [Bool] { marks.map(mark => mark is :large) }

pub spec fn is_total_of(total: Exposure, marks: [Mark], min_frames: Int) -> Bool {
  total.earned_frames == count_lasting(appearing_in(marks), min_frames)
    and total.bridged_frames == count_bridged(appearing_in(marks), large_in(marks), min_frames)
    and total.earned_frames - total.bridged_frames + total.too_short_frames
      == large_in(marks).count_of(true)
    and total.too_small_frames == marks.count(mark => mark is :too_small)
    and total.earned_frames + total.too_short_frames + total.too_small_frames <= marks.size
}

// Some board was large enough in all but the `lost` frames.
data Appearance { frames: Size = 0, lost: Size = 0, area: Area = Area {} }

pub type Tally {
  pub readonly min_frames: Size,
  pub readonly frame_count: Size = 0,
  latest: Appearance = Appearance {},  // which reaches the last frame, or else is empty
  earlier: Exposure = Exposure {},
  pub readonly marks: ProofOnly<List<Mark>> = proof_only([]),  // all that were added
}
  claim @marks.size == @frame_count, has_runs(@earlier, @latest, @min_frames, @marks)
  claim @earlier.too_small_frames == @marks.count(mark => mark is :too_small)
  claim @earlier.earned_frames
      - @earlier.bridged_frames
      + @earlier.too_short_frames
      + @latest.frames
      - @latest.lost
    == large_in(@marks).count_of(true)
  claim @earlier.earned_frames
      + @earlier.too_short_frames
      + @earlier.too_small_frames
      + @latest.frames
    <= @frame_count

pub fn Tally.new(min_frames: Size) -> Tally {
  claim result.min_frames == min_frames, result.marks.is_empty()

  Tally { min_frames }
}

// `area` is that of the boards that were large enough.
pub fn Tally.add(edit self, mark: Mark, area: Area) {
  claim @marks == old @marks + [mark], @min_frames == old @min_frames

  proof mark_adds(@marks, mark, @min_frames, @marks.size - @latest.frames)
  match mark {
    :lost | :large => {
      @latest.frames += 1
      @latest.lost += Int(mark is :lost)
      @latest.area.add_all(area)
    }
    :absent | :too_small => {
      @earlier = @total()
      @earlier.too_small_frames += Int(mark is :too_small)
      @latest = Appearance {}
    }
  }

  @frame_count += 1
  @marks = proof_only(@marks + [mark])
}

pub fn Tally.total(self) -> Exposure {
  claim is_total_of(result, @marks, @min_frames)

  spec (start, end) = (@frame_count - @latest.frames, @frame_count)
  proof last_run_adds(appearing_in(@marks), @min_frames, start, end)
  proof last_run_bridges(appearing_in(@marks), large_in(@marks), @min_frames, start, end)
  var total = @earlier
  if @latest.frames >= max(@min_frames, 1) {
    total.earned_frames += @latest.frames
    total.bridged_frames += @latest.lost
    total.appearances += 1
    total.area.add_all(@latest.area)
  } else {
    total.too_short_frames += @latest.frames - @latest.lost
  }

  total
}
