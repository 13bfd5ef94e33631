// Adds up a sponsor's appearances, from frames that are already known to be lost or not.
import ./areas { Area }
import ./exposure { Exposure }

// How one frame counts for the sponsor.
pub type Mark = absent | too_small | lost | large

// Some board was large enough in all but the `lost` frames.
data Appearance { frames: Size = 0, lost: Size = 0, area: Area = Area {} }

pub type Tally {
  pub readonly min_frames: Size,
  pub readonly frame_count: Size = 0,
  latest: Appearance = Appearance {},  // which reaches the last frame, or else is empty
  earlier: Exposure = Exposure {},
}

pub fn Tally.new(min_frames: Size) -> Tally { Tally { min_frames } }

// `area` is that of the boards that were large enough.
pub fn Tally.add(edit self, mark: Mark, area: Area) {
  @frame_count += 1
  match mark {
    :lost | :large => {
      @latest.frames += 1
      @latest.lost += Int(mark is :lost)
      @latest.area.add_all(area)
    }
    :absent | :too_small => {
      @earlier = @total()
      @earlier.too_small_frames += Int(mark is :too_small)
      @latest = Appearance {}
    }
  }
}

pub fn Tally.total(self) -> Exposure {
  var total = @earlier
  if @latest.frames >= max(@min_frames, 1) {
    total.earned_frames += @latest.frames
    total.bridged_frames += @latest.lost
    total.appearances += 1
    total.area.add_all(@latest.area)
  } else {
    total.too_short_frames += @latest.frames - @latest.lost
  }

  total
}
