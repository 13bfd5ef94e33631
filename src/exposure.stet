// Says what a sponsor earns from a match. `total` is the plain version, which the program doesn't
// run. It uses ledger.stet, which earns the same frames by proof, and is tested against this for
// the rest.
import ./areas { Area }
import ./contracts { Contract, Sponsor }
import ./earning { lasts, whole_run_decides }
import ./footage { Footage }
import ./rotation { Booking, Rotation }
import ./timing { FrameRate, frames_before }

// A match as it was filmed, and what its boards were showing.
pub data Match { footage: Footage, rate: FrameRate, rotation: Rotation }

pub data Exposure {
  earned_frames: Size = 0,
  too_small_frames: Size = 0,  // on screen, but on no board that was large enough
  too_short_frames: Size = 0,  // large enough, but not for long enough
  appearances: Int = 0,
  area: Area = Area {},  // of the boards that were large enough, in the frames that earned
}

// In this frame, some board shows the sponsor with at least this many pixels.
spec fn is_shown(played: Match, sponsor: Sponsor, min_pixels: Int, frame: Int) -> Bool {
  any booking in played.rotation.bookings { shows(played, booking, sponsor, min_pixels, frame) }
}

spec fn shows(
  played: Match,
  booking: Booking,
  sponsor: Sponsor,
  min_pixels: Int,
  frame: Int,
) -> Bool {
  booking.sponsor == sponsor
    and frames_before(booking.from, played.rate) <= frame < frames_before(booking.to, played.rate)
    and played.footage.sighting(booking.board, frame).pixels >= min_pixels
}

// For each frame, whether the sponsor is on a board that's large enough for its contract.
spec fn readable(played: Match, sponsor: Sponsor, contract: Contract) -> [Bool] {
  range_list(0, played.footage.frame_count).map(frame => {
    is_shown(played, sponsor, contract.min_pixels(played.footage.screen), frame)
  })
}

pub fn total(played: Match, sponsor: Sponsor, contract: Contract) -> Exposure {
  // The frames that earn are exactly those of the appearances that meet both minimums.
  claim result.earned_frames == range_list(0, played.footage.frame_count).count(frame => {
    lasts(
      readable(played, sponsor, contract),
      frames_before(contract.min_seconds.units, played.rate),
      frame,
    )
  })

  // However many boards a sponsor has, it can't earn more time than there was.
  claim result.earned_frames <= played.footage.frame_count

  min_pixels = contract.min_pixels(played.footage.screen)
  min_frames = frames_before(contract.min_seconds.units, played.rate)
  large = shown_frames(played, sponsor, min_pixels)
  earning = long_runs(large, min_frames)
  earned_frames = count_frames(earning)
  prove large == readable(played, sponsor, contract)

  Exposure {
    earned_frames,
    too_small_frames: count_frames(shown_frames(played, sponsor, 1)) - count_frames(large),
    too_short_frames: count_frames(large) - earned_frames,
    appearances: count_runs(earning),
    area: earning_area(played, sponsor, min_pixels, earning),
  }
}

// There's one flag for each frame, however many boards set it, so no frame can count twice.
fn shown_frames(played: Match, sponsor: Sponsor, min_pixels: Int) -> List<Bool> {
  claim result.size == played.footage.frame_count
  claim every frame in 0..result.size {
    result[frame] == is_shown(played, sponsor, min_pixels, frame)
  }

  var shown = List.filled(played.footage.frame_count, false)
  for booking in played.rotation.bookings {
    if booking.sponsor != sponsor { continue }
    (start, end) = filmed_frames(played, booking)
    for frame in start..end {
      if played.footage.sighting(booking.board, frame).pixels >= min_pixels { shown[frame] = true }
    }
  }

  shown
}

// Keeps the runs of at least `min_frames`, and clears the rest.
pub fn long_runs(shown: [Bool], min_frames: Size) -> List<Bool> {
  claim result.size == shown.size
  claim every frame in 0..shown.size { result[frame] == lasts(shown, min_frames, frame) }

  var kept = List<Bool>()
  while kept.size < shown.size {
    // Each pass starts just after a gap, so it sees a whole run.
    invariant kept.size == 0 or kept.size == shown.size or not shown[kept.size - 1]

    start = kept.size
    var end = start
    while end < shown.size and shown[end] { end += 1 }

    prove every frame in start..end {
      lasts(shown, min_frames, frame) == (end - start >= min_frames)
    } by {
      whole_run_decides(shown, min_frames, start, end, frame)
    }

    kept.grow_to(end, end - start >= min_frames)
    if end < shown.size { kept.push(false) }
  }

  kept
}

fn earning_area(played: Match, sponsor: Sponsor, min_pixels: Int, earning: [Bool]) -> Area {
  var area = Area {}
  for booking in played.rotation.bookings {
    if booking.sponsor != sponsor { continue }
    (start, end) = filmed_frames(played, booking)
    for frame in start..end {
      sighting = played.footage.sighting(booking.board, frame)
      if earning[frame] and sighting.pixels >= min_pixels { area.add(sighting) }
    }
  }

  area
}

// A booking may run past the last frame.
fn filmed_frames(played: Match, booking: Booking) -> (Size, Size) {
  end = min(frames_before(booking.to, played.rate), played.footage.frame_count)
  (frames_before(booking.from, played.rate), end)
}

fn count_frames(flags: [Bool]) -> Size { flags.count(is_set => is_set) }

fn count_runs(flags: [Bool]) -> Int {
  var runs = 0
  for frame, is_set in flags {
    if is_set and (frame == 0 or not flags[frame - 1]) { runs += 1 }
  }

  runs
}
