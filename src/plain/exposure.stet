// A plain version of what a sponsor earns, which only tests run. It works from the whole match at
// once, and shares no counting with the program's ledger. Both are proved to earn the frames that
// earning.stet defines, and tests compare the rest of their totals.
import ../areas { Area }
import ../contracts { Contract, Sponsor }
import ../earning {
  Status, View, carried, has_status, is_blank_between, is_blank_gap, is_board_gap, is_visible,
  lasts, status_of, whole_run_decides,
}
import ../rotation { Booking, Rotation }
import ../shapes { Board }
import ../tally { Exposure }
import ../timing { Bridge, FrameRate, frames_before }
import ./footage { Footage }

// A match as it was filmed, and what its boards were showing.
pub data Match { footage: Footage, rate: FrameRate, rotation: Rotation, bridge: Bridge = 0 }

// For each frame, what each board was to the sponsor.
spec fn views_of(played: Match, sponsor: Sponsor, min_pixels: Int) -> [View] {
  range_list(0, played.footage.frame_count).map(frame => range_list(0, 256).map(board => {
    status_in(played, played.rotation.bookings, sponsor, min_pixels, board, frame)
  }))
}

spec fn status_in(
  played: Match,
  bookings: [Booking],
  sponsor: Sponsor,
  min_pixels: Int,
  board: Int,
  frame: Int,
) -> Status {
  if not (1 <= board <= 255) { return :not_given }
  is_given = any booking in bookings {
    booking.board == board
      and booking.sponsor == sponsor
      and frames_before(booking.from, played.rate) <= frame < frames_before(booking.to, played.rate)
  }

  status_of(is_given, played.footage.sighting(board, frame).pixels, min_pixels)
}

// For each frame, whether it's part of one of the sponsor's appearances.
spec fn appearing(played: Match, sponsor: Sponsor, contract: Contract) -> [Bool] {
  carried(views_of(played, sponsor, contract.min_pixels(played.footage.screen)), played.bridge)
}

pub fn total(played: Match, sponsor: Sponsor, contract: Contract) -> Exposure {
  // The frames that earn are exactly those of the appearances that meet both minimums.
  claim result.earned_frames == range_list(0, played.footage.frame_count).count(frame => {
    lasts(
      appearing(played, sponsor, contract),
      frames_before(contract.min_seconds.units, played.rate),
      frame,
    )
  })

  // However many boards a sponsor has, it can't earn more time than there was.
  claim result.earned_frames <= played.footage.frame_count

  min_pixels = contract.min_pixels(played.footage.screen)
  min_frames = frames_before(contract.min_seconds.units, played.rate)
  views = view_frames(played, sponsor, min_pixels)
  visible = views.map(view => shows(view, :large) or shows(view, :too_small))
  large = views.map(view => shows(view, :large))
  filled = fill_gaps(views, played.bridge)
  earning = long_runs(filled, min_frames)

  Exposure {
    earned_frames: count_frames(earning),
    bridged_frames: count_without(earning, large),
    too_small_frames: count_without(visible, filled),
    too_short_frames: count_without(large, earning),
    appearances: count_runs(earning),
    area: earning_area(played, sponsor, min_pixels, earning),
  }
}

fn view_frames(played: Match, sponsor: Sponsor, min_pixels: Int) -> List<View> {
  claim result == views_of(played, sponsor, min_pixels)

  var views = List.filled(played.footage.frame_count, View.filled(256, :not_given))
  for done, booking in played.rotation.bookings {
    invariant every at in 0..views.size {
      every board in 0..256 {
        views[at][board]
          == status_in(played, played.rotation.bookings[..done], sponsor, min_pixels, board, at)
      }
    }

    if booking.sponsor != sponsor { continue }
    (start, end) = filmed_frames(played, booking)
    for frame in start..end {
      pixels = played.footage.sighting(booking.board, frame).pixels
      views[frame][booking.board] = status_if_given(pixels, min_pixels)
    }
  }

  views
}

pub fn status_if_given(pixels: Int, min_pixels: Int) -> Status {
  if pixels == 0 { :off_screen } else if pixels < min_pixels { :too_small } else { :large }
}

fn shows(view: View, status: Status) -> Bool {
  require 0 < view.size <= 256
  claim result == any board in 1..256 { has_status(view, board, status) }

  view[1..].has(status)
}

spec fn have_same_boards(views: [View]) -> Bool {
  every view in views { 0 < view.size <= 256 and view.size == views[0].size }
}

// Adds the bridged frames to the large ones. There's one flag for each frame, however many boards
// set it, so no frame can count twice.
pub fn fill_gaps(views: [View], bridge: Bridge) -> List<Bool> {
  proved require have_same_boards(views)
  claim result == carried(views, bridge)

  List.filled_by(views.size, frame => {
    shows(views[frame], :large)
      or is_in_blank_gap(views, bridge, frame)
      or is_in_board_gap(views, bridge, frame)
  })
}

fn is_in_board_gap(views: [View], bridge: Bridge, frame: Size) -> Bool {
  proved require have_same_boards(views), frame < views.size
  claim result == any start in 0..frame + 1 {
    any end in frame + 1..views.size {
      end - start <= bridge and any board in 1..256 { is_board_gap(views, board, start, end) }
    }
  }

  for board in 1..views[frame].size {
    if is_lost(views, board, bridge, frame) { return true }
  }

  false
}

fn is_lost(views: [View], board: Board, bridge: Bridge, frame: Size) -> Bool {
  proved require have_same_boards(views), frame < views.size, board < views[0].size
  claim result == any start in 0..frame + 1 {
    any end in frame + 1..views.size {
      end - start <= bridge and is_board_gap(views, board, start, end)
    }
  }

  if views[frame][board] is not :off_screen { return false }
  var start = frame, end = frame + 1
  while start > 0 and views[start - 1][board] is :off_screen {
    invariant start <= frame, every at in start..frame + 1 { views[at][board] is :off_screen }

    start -= 1
  }

  while end < views.size and views[end][board] is :off_screen { end += 1 }

  if start == 0 or end == views.size or end - start > bridge { return false }
  views[start - 1][board] is :large and views[end][board] is :large
}

fn is_blank(view: View) -> Bool {
  claim result == not is_visible(view)

  not shows(view, :large) and not shows(view, :too_small)
}

fn is_in_blank_gap(views: [View], bridge: Bridge, frame: Size) -> Bool {
  proved require have_same_boards(views), frame < views.size
  claim result == any start in 0..frame + 1 {
    any end in frame + 1..views.size { end - start <= bridge and is_blank_gap(views, start, end) }
  }

  if not is_blank(views[frame]) { return false }
  var start = frame, end = frame + 1
  while start > 0 and is_blank(views[start - 1]) {
    invariant start <= frame, every at in start..frame + 1 { not is_visible(views[at]) }

    start -= 1
  }

  while end < views.size and is_blank(views[end]) {
    invariant frame < end <= views.size, every at in frame..end { not is_visible(views[at]) }

    end += 1
  }

  if start == 0 or end == views.size or end - start > bridge { return false }

  (before, after) = (views[start - 1], views[end])
  shows(before, :large)
    and shows(after, :large)
    and views[start..end].all(view => keeps_a_board(before, view, after))
}

fn keeps_a_board(before: View, view: View, after: View) -> Bool {
  require before.size == view.size, after.size == view.size, view.size <= 256
  claim is_blank_between(before, view, after) == (result and not is_visible(view))

  for board in 1..view.size {
    if view[board] is :off_screen and (before[board] is :large or after[board] is :large) {
      return true
    }
  }

  false
}

// Keeps the runs of at least `min_frames`, and clears the rest.
pub fn long_runs(shown: [Bool], min_frames: Size) -> List<Bool> {
  claim result.size == shown.size
  claim every frame in 0..shown.size { result[frame] == lasts(shown, min_frames, frame) }

  var kept = List<Bool>()
  while kept.size < shown.size {
    // Each pass starts just after a gap, so it sees a whole run.
    invariant kept.size == 0 or kept.size == shown.size or not shown[kept.size - 1]

    start = kept.size
    var end = start
    while end < shown.size and shown[end] { end += 1 }

    prove every frame in start..end {
      lasts(shown, min_frames, frame) == (end - start >= min_frames)
    } by {
      whole_run_decides(shown, min_frames, start, end, frame)
    }

    kept.grow_to(end, end - start >= min_frames)
    if end < shown.size { kept.push(false) }
  }

  kept
}

fn earning_area(played: Match, sponsor: Sponsor, min_pixels: Int, earning: [Bool]) -> Area {
  var area = Area {}
  for booking in played.rotation.bookings {
    if booking.sponsor != sponsor { continue }
    (start, end) = filmed_frames(played, booking)
    for frame in start..end {
      sighting = played.footage.sighting(booking.board, frame)
      if earning[frame] and sighting.pixels >= min_pixels { area.add(sighting) }
    }
  }

  area
}

// A booking may run past the last frame.
fn filmed_frames(played: Match, booking: Booking) -> (Size, Size) {
  end = min(frames_before(booking.to, played.rate), played.footage.frame_count)
  (frames_before(booking.from, played.rate), end)
}

fn count_frames(flags: [Bool]) -> Size { flags.count(is_set => is_set) }

fn count_without(flags: [Bool], others: [Bool]) -> Size {
  count_frames(List.filled_by(flags.size, frame => flags[frame] and not others[frame]))
}

fn count_runs(flags: [Bool]) -> Int {
  var runs = 0
  for frame, is_set in flags {
    if is_set and (frame == 0 or not flags[frame - 1]) { runs += 1 }
  }

  runs
}
