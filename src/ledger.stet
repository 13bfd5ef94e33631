// Totals each board's size and each sponsor's appearances, a frame at a time, and keeps no frames.
part proofs/ledger

import ./areas { Area, Sighting }
import ./contracts { Contract, Sponsor }
import ./counting { is_by_board }
import ./earning {
  blank_is_not_carried, bridged_are_not_visible, carried, count_bridged, count_lasting, is_last_run,
  is_within, larger_bridge_earns_no_less, last_closes_gap, last_is_not_lost, last_run_adds,
  last_run_bridges, shown_in,
}
import ./exposure { Exposure }
import ./rotation { Rotation, Showing }
import ./shapes { Screen, Shape }
import ./timing { Bridge, FrameRate, Milliseconds, duration, frames_before }

// One board through the match.
pub data BoardTotal { frames: Size = 0, area: Area = Area {}, widest: Int = 0, tallest: Int = 0 }

// The total is the one before, with the board's shape if the frame has one.
pub spec fn BoardTotal.follows(self, before: BoardTotal, board: Int, found: [Shape]) -> Bool {
  @frames == before.frames + Int(any shape in found { shape.board == board })
    and @area.pixels
      == before.area.pixels
        + found.sum(shape => if shape.board == board { shape.pixels } else { 0 })
}

fn BoardTotal.add(edit self, shape: Shape, sighting: Sighting) {
  @frames += 1
  @area.add(sighting)
  @widest = max(@widest, shape.right - shape.left + 1)
  @tallest = max(@tallest, shape.bottom - shape.top + 1)
}

// The frames from `start` up to `end`. Some board was large enough in all but the `lost` ones.
data Appearance { start: Size = 0, end: Size = 0, lost: Size = 0, area: Area = Area {} }

type Account {
  min_pixels: Int,
  min_frames: Size,
  bridge: Bridge,
  shown_frames: Size = 0,
  shown_until: Size = 0,  // the frame after the last of those
  gap_start: Size = 0,    // and the frame after the one before that
  latest: Appearance = Appearance {},
  earlier: Exposure = Exposure {},  // without `latest`, or the frames that were too small
}

// A second board in the same frame adds its area, but moves no count on. `flags` ends with this
// frame, as far as its earlier boards go.
fn Account.add(edit self, frame: Size, sighting: Sighting, flags: ProofOnly<Flags>) {
  proved require flags.visible.size == frame + 1, flags.readable.size == frame + 1, @is_of(flags)
  claim @is_of(flags.with_board(frame, sighting.pixels >= @min_pixels))
  claim @min_pixels == old @min_pixels, @min_frames == old @min_frames, @bridge == old @bridge

  proof last_is_not_lost(flags.visible, flags.readable, @bridge, frame)
  if @shown_until <= frame {
    @shown_frames += 1
    (@gap_start, @shown_until) = (@shown_until, frame + 1)
  }

  if sighting.pixels < @min_pixels { return }

  if @latest.end <= frame {
    proof large_board_appears(self, flags, frame)
  }

  if @latest.end < frame {
    if @carries_on_at(frame) {
      @latest.lost += frame - @latest.end
    } else {
      proof latest_adds(
        @earlier,
        @latest,
        @min_frames,
        flags.appearing(@bridge)[..frame],
        flags.readable[..frame],
      )
      @earlier = @with_latest()
      @latest = Appearance { start: frame }
    }
  }

  @latest.end = frame + 1
  @latest.area.add(sighting)
}

// The gap since the latest appearance is short enough, and the sponsor was off screen for all of
// it.
fn Account.carries_on_at(self, frame: Size) -> Bool {
  @latest.end > 0 and @gap_start == @latest.end and frame - @latest.end <= @bridge
}

fn Account.with_latest(self) -> Exposure {
  var total = @earlier
  frames = @latest.end - @latest.start
  if frames >= max(@min_frames, 1) {
    total.earned_frames += frames
    total.bridged_frames += @latest.lost
    total.appearances += 1
    total.area.pixels += @latest.area.pixels
    total.area.weighted_closeness += @latest.area.weighted_closeness
  } else {
    total.too_short_frames += frames - @latest.lost
  }

  total
}

fn Account.total(self, flags: ProofOnly<Flags>) -> Exposure {
  proved require @is_of(flags)
  spec appearing = flags.appearing(@bridge)
  claim result.earned_frames == count_lasting(appearing, @min_frames)
  claim result.bridged_frames == count_bridged(appearing, flags.readable, @min_frames)
  claim result.seen_frames() + result.too_short_frames == flags.readable.count_of(true)
  claim result.too_small_frames == flags.visible.count_of(true) - flags.readable.count_of(true)

  proof latest_adds(@earlier, @latest, @min_frames, appearing, flags.readable)
  var total = @with_latest()
  total.too_small_frames = @shown_frames - total.seen_frames() - total.too_short_frames
  total
}

pub type Ledger {
  pub readonly screen: Screen,
  pub readonly rate: FrameRate,
  pub readonly signed: List<Contract>,
  pub readonly rotation: Rotation,
  pub readonly bridge: Bridge,
  pub readonly frame_count: Size = 0,
  pub readonly boards: List<BoardTotal>,                               // by board number
  showing: List<Showing>,                                              // likewise
  accounts: List<Account>,                                             // by sponsor
  pub readonly frames: ProofOnly<List<List<Shape>>> = proof_only([]),  // all that were added
} where boards.size == 256 and showing.size == 256
  claim @frames.size == @frame_count, @accounts.size == @signed.size

  claim every sponsor, account in @accounts {
    account.min_pixels == @signed[sponsor].min_pixels(@screen)
      and account.min_frames == frames_before(@signed[sponsor].min_seconds.units, @rate)
      and account.bridge == @bridge
      and account.is_of(flags_of(@frames, @rate, @rotation, sponsor, account.min_pixels))
  }

  // What was looked up for a board is never out of date.
  claim every board, showing in @showing { @rotation.agrees(@rate, board, @frame_count, showing) }

  claim every method {
    @screen == old @screen
      and @rate == old @rate
      and @signed == old @signed
      and @rotation == old @rotation
      and @bridge == old @bridge
  }

pub fn Ledger.new(
  screen: Screen,
  rate: FrameRate,
  take signed: List<Contract>,
  take rotation: Rotation,
  bridge: Bridge,
) -> Ledger {
  claim result.screen == screen, result.rate == rate, result.bridge == bridge
  claim result.signed == signed, result.rotation == rotation, result.frames.is_empty()
  claim every total in result.boards { total.frames == 0 and total.area.pixels == 0 }

  accounts = signed.map(contract => Account {
    min_pixels: contract.min_pixels(screen),
    min_frames: frames_before(contract.min_seconds.units, rate),
    bridge,
  })

  Ledger {
    screen,
    rate,
    signed,
    rotation,
    bridge,
    boards: List.filled(256, BoardTotal {}),
    showing: List.filled(256, Showing {}),
    accounts,
  }
}

pub fn Ledger.add_frame(edit self, found: [Shape]) {
  proved require is_by_board(found)
  claim @frames == old @frames + [found]
  claim every board in 1..256 { @boards[board].follows((old @boards)[board], board, found) }

  frame = @frame_count
  prove every sponsor, account in @accounts {
    account.is_of(flags_of(@frames + [[]], @rate, @rotation, sponsor, account.min_pixels))
  } by {
    frame_starts_blank(account, @frames, @rate, @rotation, sponsor)
  }

  for at, shape in found {
    invariant every board in 1..256 {
      @boards[board].follows((old @boards)[board], board, found[..at])
    }

    invariant every sponsor, account in @accounts {
      account.min_pixels == (old @accounts)[sponsor].min_pixels
        and account.min_frames == (old @accounts)[sponsor].min_frames
        and account.bridge == @bridge
        and account.is_of(
          flags_of(@frames + [found[..at]], @rate, @rotation, sponsor, account.min_pixels)
        )
    }

    sighting = Sighting.of(shape, @screen)
    @boards[shape.board].add(shape, sighting)
    edit showing = @showing[shape.board]
    if showing.until <= frame { showing = @rotation.look_up(@rate, shape.board, frame) }
    prove found[..at + 1] == found[..at] + [shape]
    prove every sponsor, account in @accounts {
      before = flags_of(@frames + [found[..at]], @rate, @rotation, sponsor, account.min_pixels)
      flags_of(@frames + [found[..at + 1]], @rate, @rotation, sponsor, account.min_pixels)
        == if showing.sponsor == sponsor {
          before.with_board(frame, shape.pixels >= account.min_pixels)
        } else {
          before
        }
    } by {
      shape_sets_flags(@frames, found[..at], shape, @rate, @rotation, sponsor, account.min_pixels)
    }

    if showing.sponsor is some(sponsor) {
      edit account = @accounts[sponsor]
      account.add(
        frame,
        sighting,
        proof_only(
          flags_of(@frames + [found[..at]], @rate, @rotation, sponsor, account.min_pixels)
        ),
      )
    }
  }

  @frame_count += 1
  @frames = proof_only(@frames + [found])
}

// For each frame, whether the sponsor is on a board that's large enough for its contract.
pub spec fn Ledger.readable(self, sponsor: Sponsor) -> [Bool] {
  require sponsor < @signed.size

  shown_in(@frames, @rate, @rotation, sponsor, @signed[sponsor].min_pixels(@screen))
}

// For each frame, whether the sponsor is on any board.
pub spec fn Ledger.visible(self, sponsor: Sponsor) -> [Bool] {
  shown_in(@frames, @rate, @rotation, sponsor, 1)
}

// For each frame, whether it's part of one of the sponsor's appearances.
pub spec fn Ledger.appearing(self, sponsor: Sponsor) -> [Bool] {
  require sponsor < @signed.size

  carried(@visible(sponsor), @readable(sponsor), @bridge)
}

// The frames of the sponsor's appearances that meet both minimums.
pub spec fn Ledger.earned_frames(self, sponsor: Sponsor) -> Int {
  require sponsor < @signed.size

  count_lasting(@appearing(sponsor), frames_before(@signed[sponsor].min_seconds.units, @rate))
}

// Those of them that were lost.
pub spec fn Ledger.bridged_frames(self, sponsor: Sponsor) -> Int {
  require sponsor < @signed.size

  count_bridged(
    @appearing(sponsor),
    @readable(sponsor),
    frames_before(@signed[sponsor].min_seconds.units, @rate),
  )
}

// Returns the sponsor's totals so far.
pub fn Ledger.total(self, sponsor: Sponsor) -> Exposure {
  require sponsor < @signed.size

  // The frames that earn are exactly those of the appearances that meet both minimums.
  claim result.earned_frames == @earned_frames(sponsor)
  claim result.bridged_frames == @bridged_frames(sponsor)

  // The sponsor's other frames on screen were too short if a board was large enough, or else too
  // small.
  claim result.seen_frames() + result.too_short_frames == @readable(sponsor).count_of(true)
  claim result.seen_frames() + result.too_short_frames + result.too_small_frames
    == @visible(sponsor).count_of(true)

  // However many boards a sponsor has, it can't be given more time than there was.
  claim result.earned_frames + result.too_short_frames + result.too_small_frames <= @frame_count

  account = @accounts[sponsor]
  proof bridged_are_not_visible(@visible(sponsor), @readable(sponsor), @bridge, account.min_frames)
  account.total(proof_only(flags_of(@frames, @rate, @rotation, sponsor, account.min_pixels)))
}

// The milliseconds that the sponsor has earned, rounded down.
pub fn Ledger.earned(self, sponsor: Sponsor) -> Size {
  require sponsor < @signed.size
  claim result == @earned_time(sponsor)

  duration(@total(sponsor).earned_frames, @rate)
}

pub spec fn Ledger.earned_time(self, sponsor: Sponsor) -> Int {
  require sponsor < @signed.size

  @earned_frames(sponsor) * 1000 * 1000 / @rate.units
}

// Of two ledgers of one match, the one with the larger bridge never shows less as earned.
pub proof fn bridging_never_costs(narrow: Ledger, wide: Ledger, sponsor: Sponsor) {
  require narrow.frames == wide.frames, narrow.screen == wide.screen, narrow.rate == wide.rate
  require narrow.signed == wide.signed, narrow.rotation == wide.rotation
  require narrow.bridge <= wide.bridge, sponsor < narrow.signed.size
  claim narrow.earned_time(sponsor) <= wide.earned_time(sponsor)

  min_frames = frames_before(wide.signed[sponsor].min_seconds.units, wide.rate)
  larger_bridge_earns_no_less(
    wide.visible(sponsor),
    wide.readable(sponsor),
    narrow.bridge,
    wide.bridge,
    min_frames,
  )
}

pub spec fn Ledger.missing_time(self, sponsor: Sponsor) -> Int {
  require sponsor < @signed.size

  max(@signed[sponsor].promised_seconds.units - @earned_time(sponsor), 0)
}

pub fn Ledger.shortfall(self, sponsor: Sponsor) -> Milliseconds {
  require sponsor < @signed.size
  claim result == @missing_time(sponsor)

  // Rounding hides nothing: with the shortfall, the earned frames' exact time keeps the promise.
  claim @earned_frames(sponsor) * 1000 * 1000 + result * @rate.units
    >= @signed[sponsor].promised_seconds.units * @rate.units

  // Nor does it make one up for a promise that was kept.
  claim result == 0
    or @earned_frames(sponsor) * 1000 * 1000 < @signed[sponsor].promised_seconds.units * @rate.units

  @signed[sponsor].shortfall(@earned(sponsor))
}
