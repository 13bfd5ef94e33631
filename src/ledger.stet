// Totals each board's size and each sponsor's appearances, a frame at a time, and keeps no frames.
// It has to agree with the plain version in exposure.stet, which has the whole match at hand.
import ./areas { Area, Sighting }
import ./contracts { Contract }
import ./exposure { Exposure }
import ./rotation { Rotation, Showing }
import ./shapes { Screen, Shape }
import ./timing { FrameRate, frames_before }

// One board through the match.
pub data BoardTotal { frames: Size = 0, area: Area = Area {}, widest: Int = 0, tallest: Int = 0 }

fn BoardTotal.add(edit self, shape: Shape, sighting: Sighting) {
  @frames += 1
  @area.add(sighting)
  @widest = max(@widest, shape.right - shape.left + 1)
  @tallest = max(@tallest, shape.bottom - shape.top + 1)
}

// The frames from `start` up to `end`, in each of which some board was large enough.
data Appearance { start: Size = 0, end: Size = 0, area: Area = Area {} }

type Account {
  min_pixels: Int,
  min_frames: Size,
  shown_frames: Size = 0,
  shown_until: Size = 0,  // the frame after the last of those
  latest: Appearance = Appearance {},
  earlier: Exposure = Exposure {},  // without `latest`, or the frames that were too small
}

// A second board in the same frame adds its area, but moves no count on.
fn Account.add(edit self, frame: Size, sighting: Sighting) {
  @shown_frames += Int(@shown_until <= frame)
  @shown_until = frame + 1
  if sighting.pixels < @min_pixels { return }

  if @latest.end < frame {
    @earlier = @with_latest()
    @latest = Appearance { start: frame }
  }

  @latest.end = frame + 1
  @latest.area.add(sighting)
}

fn Account.with_latest(self) -> Exposure {
  var total = @earlier
  frames = @latest.end - @latest.start
  if frames >= max(@min_frames, 1) {
    total.earned_frames += frames
    total.appearances += 1
    total.area.pixels += @latest.area.pixels
    total.area.weighted_closeness += @latest.area.weighted_closeness
  } else {
    total.too_short_frames += frames
  }

  total
}

fn Account.total(self) -> Exposure {
  var total = @with_latest()
  total.too_small_frames = @shown_frames - total.earned_frames - total.too_short_frames
  total
}

pub type Ledger {
  pub readonly screen: Screen,
  pub readonly rate: FrameRate,
  pub readonly signed: List<Contract>,
  pub readonly rotation: Rotation,
  pub readonly frame_count: Size = 0,
  pub readonly boards: List<BoardTotal>,  // by board number
  showing: List<Showing>,                 // likewise
  accounts: List<Account>,                // by sponsor
} where boards.size == 256 and showing.size == 256
  // What was looked up for a board is never out of date.
  claim every board, showing in @showing { @rotation.agrees(@rate, board, @frame_count, showing) }

  claim every method {
    @screen == old @screen
      and @rate == old @rate
      and @signed == old @signed
      and @rotation == old @rotation
  }

pub fn Ledger.new(
  screen: Screen,
  rate: FrameRate,
  take signed: List<Contract>,
  take rotation: Rotation,
) -> Ledger {
  claim result.screen == screen, result.rate == rate
  claim result.signed == signed, result.rotation == rotation

  accounts = signed.map(contract => Account {
    min_pixels: contract.min_pixels(screen),
    min_frames: frames_before(contract.min_seconds.units, rate),
  })

  Ledger {
    screen,
    rate,
    signed,
    rotation,
    boards: List.filled(256, BoardTotal {}),
    showing: List.filled(256, Showing {}),
    accounts,
  }
}

pub fn Ledger.add_frame(edit self, found: [Shape]) {
  frame = @frame_count
  for shape in found {
    invariant every board, showing in @showing { @rotation.agrees(@rate, board, frame, showing) }

    sighting = Sighting.of(shape, @screen)
    @boards[shape.board].add(shape, sighting)
    edit showing = @showing[shape.board]
    if showing.until <= frame { showing = @rotation.look_up(@rate, shape.board, frame) }
    if showing.sponsor is some(sponsor) { @accounts[sponsor].add(frame, sighting) }
  }

  @frame_count += 1
}

// Returns each sponsor's totals so far.
pub fn Ledger.totals(self) -> List<Exposure> { @accounts.map(account => account.total()) }
