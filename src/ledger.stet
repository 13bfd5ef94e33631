// Totals each board's size and each sponsor's appearances, a frame at a time, and keeps no frames.
// It has to agree with the plain version in exposure.stet, which has the whole match at hand.
import ./areas { Area, Sighting }
import ./contracts { Contract, Sponsor }
import ./exposure { Exposure }
import ./rotation { Rotation }
import ./shapes { Board, Screen, Shape }
import ./timing { FrameRate, frames_before }

// One board through the match.
pub data BoardTotal { frames: Size = 0, area: Area = Area {}, widest: Int = 0, tallest: Int = 0 }

fn BoardTotal.add(edit self, shape: Shape, sighting: Sighting) {
  @frames += 1
  @area.add(sighting)
  @widest = max(@widest, shape.right - shape.left + 1)
  @tallest = max(@tallest, shape.bottom - shape.top + 1)
}

// The frames from `start` up to `end`, in each of which some board was large enough.
data Appearance { start: Size = 0, end: Size = 0, area: Area = Area {} }

type Account {
  min_pixels: Int,
  min_frames: Size,
  shown_frames: Size = 0,
  shown_until: Size = 0,  // the frame after the last of those
  latest: Appearance = Appearance {},
  earlier: Exposure = Exposure {},  // without `latest`, or the frames that were too small
}

// A second board in the same frame adds its area, but moves no count on.
fn Account.add(edit self, frame: Size, sighting: Sighting) {
  @shown_frames += Int(@shown_until <= frame)
  @shown_until = frame + 1
  if sighting.pixels < @min_pixels { return }

  if @latest.end < frame {
    @earlier = @with_latest()
    @latest = Appearance { start: frame }
  }

  @latest.end = frame + 1
  @latest.area.add(sighting)
}

fn Account.with_latest(self) -> Exposure {
  var total = @earlier
  frames = @latest.end - @latest.start
  if frames >= max(@min_frames, 1) {
    total.earned_frames += frames
    total.appearances += 1
    total.area.pixels += @latest.area.pixels
    total.area.weighted_closeness += @latest.area.weighted_closeness
  } else {
    total.too_short_frames += frames
  }

  total
}

fn Account.total(self) -> Exposure {
  var total = @with_latest()
  total.too_small_frames = @shown_frames - total.earned_frames - total.too_short_frames
  total
}

// What a board shows up to, but not including, some frame.
data Showing { sponsor: Sponsor? = none, until: Int = 0 }

pub type Ledger {
  pub readonly screen: Screen,
  pub readonly rate: FrameRate,
  pub readonly frame_count: Size = 0,
  pub readonly boards: List<BoardTotal>,  // by board number
  showing: List<Showing>,                 // likewise
  accounts: List<Account>,                // by sponsor
} where boards.size == 256 and showing.size == 256

pub fn Ledger.new(screen: Screen, rate: FrameRate, signed: [Contract]) -> Ledger {
  accounts = signed.map(contract => Account {
    min_pixels: contract.min_pixels(screen),
    min_frames: frames_before(contract.min_seconds.units, rate),
  })

  Ledger {
    screen,
    rate,
    boards: List.filled(256, BoardTotal {}),
    showing: List.filled(256, Showing {}),
    accounts,
  }
}

// Every call has to pass the same rotation.
pub fn Ledger.add_frame(edit self, found: [Shape], shown: Rotation) {
  for shape in found {
    sighting = Sighting.of(shape, @screen)
    @boards[shape.board].add(shape, sighting)
    edit showing = @showing[shape.board]
    if showing.until <= @frame_count { showing = look_up(shown, @rate, shape.board, @frame_count) }
    if showing.sponsor is some(sponsor) { @accounts[sponsor].add(@frame_count, sighting) }
  }

  @frame_count += 1
}

fn look_up(shown: Rotation, rate: FrameRate, board: Board, frame: Size) -> Showing {
  next = shown.bookings.partition_point(booking => {
    booking.board < board or (booking.board == board and frames_before(booking.to, rate) <= frame)
  })

  if shown.bookings.get(next) is some(booking) and booking.board == board {
    start = frames_before(booking.from, rate)
    if frame < start { return Showing { until: start } }
    return Showing { sponsor: booking.sponsor, until: frames_before(booking.to, rate) }
  }

  Showing { until: Int.max_value() }
}

// Returns each sponsor's totals so far.
pub fn Ledger.totals(self) -> List<Exposure> { @accounts.map(account => account.total()) }
