// Says what a sponsor earns from a match. `total` is the plain version, which the program doesn't
// run. It uses ledger.stet, which earns the same frames by proof, and is tested against this for
// the rest.
import ./areas { Area }
import ./contracts { Contract, Sponsor }
import ./earning { carried, lasts, whole_run_decides }
import ./footage { Footage }
import ./rotation { Booking, Rotation }
import ./timing { Bridge, FrameRate, frames_before }

// A match as it was filmed, and what its boards were showing.
pub data Match { footage: Footage, rate: FrameRate, rotation: Rotation, bridge: Bridge = 0 }

pub data Exposure {
  earned_frames: Size = 0,
  bridged_frames: Size = 0,    // those of them that were lost
  too_small_frames: Size = 0,  // on screen, but on no board that was large enough
  too_short_frames: Size = 0,  // large enough, but not for long enough
  appearances: Int = 0,
  area: Area = Area {},  // of the boards that were large enough, in the frames that earned
}

// The frames that earned, and had the sponsor on screen.
pub fn Exposure.seen_frames(self) -> Int { @earned_frames - @bridged_frames }

// In this frame, some board shows the sponsor with at least this many pixels.
spec fn is_shown(played: Match, sponsor: Sponsor, min_pixels: Int, frame: Int) -> Bool {
  any booking in played.rotation.bookings { shows(played, booking, sponsor, min_pixels, frame) }
}

spec fn shows(
  played: Match,
  booking: Booking,
  sponsor: Sponsor,
  min_pixels: Int,
  frame: Int,
) -> Bool {
  booking.sponsor == sponsor
    and frames_before(booking.from, played.rate) <= frame < frames_before(booking.to, played.rate)
    and played.footage.sighting(booking.board, frame).pixels >= min_pixels
}

spec fn shown_with(played: Match, sponsor: Sponsor, min_pixels: Int) -> [Bool] {
  range_list(0, played.footage.frame_count)
    .map(frame => is_shown(played, sponsor, min_pixels, frame))
}

// For each frame, whether it's part of one of the sponsor's appearances.
spec fn appearing(played: Match, sponsor: Sponsor, contract: Contract) -> [Bool] {
  carried(
    shown_with(played, sponsor, 1),
    shown_with(played, sponsor, contract.min_pixels(played.footage.screen)),
    played.bridge,
  )
}

pub fn total(played: Match, sponsor: Sponsor, contract: Contract) -> Exposure {
  // The frames that earn are exactly those of the appearances that meet both minimums.
  claim result.earned_frames == range_list(0, played.footage.frame_count).count(frame => {
    lasts(
      appearing(played, sponsor, contract),
      frames_before(contract.min_seconds.units, played.rate),
      frame,
    )
  })

  // However many boards a sponsor has, it can't earn more time than there was.
  claim result.earned_frames <= played.footage.frame_count

  min_pixels = contract.min_pixels(played.footage.screen)
  min_frames = frames_before(contract.min_seconds.units, played.rate)
  visible = shown_frames(played, sponsor, 1)
  large = shown_frames(played, sponsor, min_pixels)
  earning = long_runs(fill_gaps(visible, large, played.bridge), min_frames)
  prove visible == shown_with(played, sponsor, 1)
    and large == shown_with(played, sponsor, min_pixels)

  Exposure {
    earned_frames: count_frames(earning),
    bridged_frames: count_without(earning, large),
    too_small_frames: count_without(visible, large),
    too_short_frames: count_without(large, earning),
    appearances: count_runs(earning),
    area: earning_area(played, sponsor, min_pixels, earning),
  }
}

// There's one flag for each frame, however many boards set it, so no frame can count twice.
fn shown_frames(played: Match, sponsor: Sponsor, min_pixels: Int) -> List<Bool> {
  claim result.size == played.footage.frame_count
  claim every frame in 0..result.size {
    result[frame] == is_shown(played, sponsor, min_pixels, frame)
  }

  var shown = List.filled(played.footage.frame_count, false)
  for booking in played.rotation.bookings {
    if booking.sponsor != sponsor { continue }
    (start, end) = filmed_frames(played, booking)
    for frame in start..end {
      if played.footage.sighting(booking.board, frame).pixels >= min_pixels { shown[frame] = true }
    }
  }

  shown
}

// Adds to the large frames each gap between two of them that has at most `bridge` frames, all lost.
pub fn fill_gaps(visible: [Bool], large: [Bool], bridge: Bridge) -> List<Bool> {
  require visible.size == large.size
  proved require every frame in 0..large.size { visible[frame] or not large[frame] }
  claim result == carried(visible, large, bridge)

  List.filled_by(
    large.size,
    frame => large[frame] or is_in_short_gap(visible, large, bridge, frame),
  )
}

fn is_in_short_gap(visible: [Bool], large: [Bool], bridge: Bridge, frame: Size) -> Bool {
  if visible[frame] { return false }
  var start = frame, end = frame + 1
  while start > 0 and not visible[start - 1] { start -= 1 }
  while end < visible.size and not visible[end] { end += 1 }
  start > 0 and end < visible.size and large[start - 1] and large[end] and end - start <= bridge
}

// Keeps the runs of at least `min_frames`, and clears the rest.
pub fn long_runs(shown: [Bool], min_frames: Size) -> List<Bool> {
  claim result.size == shown.size
  claim every frame in 0..shown.size { result[frame] == lasts(shown, min_frames, frame) }

  var kept = List<Bool>()
  while kept.size < shown.size {
    // Each pass starts just after a gap, so it sees a whole run.
    invariant kept.size == 0 or kept.size == shown.size or not shown[kept.size - 1]

    start = kept.size
    var end = start
    while end < shown.size and shown[end] { end += 1 }

    prove every frame in start..end {
      lasts(shown, min_frames, frame) == (end - start >= min_frames)
    } by {
      whole_run_decides(shown, min_frames, start, end, frame)
    }

    kept.grow_to(end, end - start >= min_frames)
    if end < shown.size { kept.push(false) }
  }

  kept
}

fn earning_area(played: Match, sponsor: Sponsor, min_pixels: Int, earning: [Bool]) -> Area {
  var area = Area {}
  for booking in played.rotation.bookings {
    if booking.sponsor != sponsor { continue }
    (start, end) = filmed_frames(played, booking)
    for frame in start..end {
      sighting = played.footage.sighting(booking.board, frame)
      if earning[frame] and sighting.pixels >= min_pixels { area.add(sighting) }
    }
  }

  area
}

// A booking may run past the last frame.
fn filmed_frames(played: Match, booking: Booking) -> (Size, Size) {
  end = min(frames_before(booking.to, played.rate), played.footage.frame_count)
  (frames_before(booking.from, played.rate), end)
}

fn count_frames(flags: [Bool]) -> Size { flags.count(is_set => is_set) }

fn count_without(flags: [Bool], others: [Bool]) -> Size {
  count_frames(List.filled_by(flags.size, frame => flags[frame] and not others[frame]))
}

fn count_runs(flags: [Bool]) -> Int {
  var runs = 0
  for frame, is_set in flags {
    if is_set and (frame == 0 or not flags[frame - 1]) { runs += 1 }
  }

  runs
}
