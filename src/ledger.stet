// Totals each board's size and each sponsor's appearances, a frame at a time.
import ./areas { Area, Sighting }
import ./bridging { Allotment, Bridger, Glimpse, marks_follow_rules }
import ./contracts { Contract, Sponsor }
import ./counting { is_by_board, pixels_in }
import ./earning {
  View, carried, carried_has_a_board, count_bridged, count_lasting, is_large, is_visible,
  larger_bridge_earns_no_less, one_board_earns_no_more, view_of, views_of,
}
import ./rotation { Rotation, Showing }
import ./shapes { Screen, Shape }
import ./tally { Exposure }
import ./timing { Bridge, FrameRate, Milliseconds, duration, frames_before }

// One board through the match.
pub data BoardTotal { frames: Size = 0, area: Area = Area {}, widest: Int = 0, tallest: Int = 0 }

// The total is the one before, with the board's shape if the frame has one.
pub spec fn BoardTotal.follows(self, before: BoardTotal, board: Int, found: [Shape]) -> Bool {
  @frames == before.frames + Int(any shape in found { shape.board == board })
    and @area.pixels == before.area.pixels + pixels_in(found, board)
}

fn BoardTotal.add(edit self, shape: Shape, sighting: Sighting) {
  @frames += 1
  @area.add(sighting)
  @widest = max(@widest, shape.right - shape.left + 1)
  @tallest = max(@tallest, shape.bottom - shape.top + 1)
}

pub type Ledger {
  pub readonly screen: Screen,
  pub readonly rate: FrameRate,
  pub readonly signed: List<Contract>,
  pub readonly rotation: Rotation,
  pub readonly bridge: Bridge,
  pub readonly frame_count: Size = 0,
  pub readonly boards: List<BoardTotal>,  // by board number
  showing: List<Showing>,  // likewise
  bridgers: List<Bridger>,  // by sponsor
  glimpses: List<Glimpse>,  // likewise, and empty between frames
  pub readonly frames: ProofOnly<List<List<Shape>>> = proof_only([]),  // all that were added
} where boards.size == 256 and showing.size == 256
  claim @frames.size == @frame_count, @bridgers.size == @signed.size
  claim @glimpses.size == @signed.size,
    every glimpse in @glimpses { identical(glimpse, Glimpse {}) }

  claim every sponsor, bridger in @bridgers {
    bridger.min_pixels == @signed[sponsor].min_pixels(@screen)
      and bridger.settled.min_frames == frames_before(@signed[sponsor].min_seconds.units, @rate)
      and bridger.bridge == @bridge
      and bridger.views == views_of(@frames, @rate, @rotation, sponsor, bridger.min_pixels)
  }

  // What was looked up for a board is never out of date.
  claim every board, showing in @showing { @rotation.agrees(@rate, board, @frame_count, showing) }

  claim every method {
    @screen == old @screen
      and @rate == old @rate
      and @signed == old @signed
      and @rotation == old @rotation
      and @bridge == old @bridge
  }

pub fn Ledger.new(
  screen: Screen,
  rate: FrameRate,
  take signed: List<Contract>,
  take rotation: Rotation,
  bridge: Bridge,
) -> Ledger {
  claim result.screen == screen, result.rate == rate, result.bridge == bridge
  claim result.signed == signed, result.rotation == rotation, result.frames.is_empty()
  claim every total in result.boards { total.frames == 0 and total.area.pixels == 0 }

  bridgers = signed.map(contract => {
    min_frames = frames_before(contract.min_seconds.units, rate)
    Bridger.new(contract.min_pixels(screen), min_frames, bridge)
  })

  Ledger {
    screen,
    rate,
    signed,
    rotation,
    bridge,
    boards: List.filled(256, BoardTotal {}),
    showing: List.filled(256, Showing {}),
    glimpses: List.filled(bridgers.size, Glimpse {}),
    bridgers,
  }
}

pub fn Ledger.add_frame(edit self, found: [Shape]) {
  proved require is_by_board(found)
  claim @frames == old @frames + [found]
  claim every board in 1..256 { @boards[board].follows((old @boards)[board], board, found) }

  frame = @frame_count
  for at, shape in found {
    invariant every board in 1..256 {
      @boards[board].follows((old @boards)[board], board, found[..at])
    }

    invariant @glimpses.size == @signed.size
    invariant every sponsor, glimpse in @glimpses {
      glimpse.is_of(
        view_of(found[..at], frame, @rate, @rotation, sponsor, @bridgers[sponsor].min_pixels)
      )
    }

    sighting = Sighting.of(shape, @screen)
    @boards[shape.board].add(shape, sighting)
    edit showing = @showing[shape.board]
    if showing.until <= frame { showing = @rotation.look_up(@rate, shape.board, frame) }
    prove every board in 1..256 {
      pixels_in(found[..at + 1], board)
        == if board == shape.board { shape.pixels } else { pixels_in(found[..at], board) }
    }

    prove pixels_in(found[..at], shape.board) == 0
    if showing.sponsor is some(sponsor) {
      @glimpses[sponsor].add(shape.board, sighting, @bridgers[sponsor].min_pixels)
    }
  }

  for sponsor, edit bridger in @bridgers {
    invariant @glimpses.size == @signed.size
    invariant every each, now in @bridgers {
      before = (old @bridgers)[each]
      view = view_of(found, frame, @rate, @rotation, each, before.min_pixels)
      now.min_pixels == before.min_pixels
        and now.bridge == @bridge
        and now.settled.min_frames == before.settled.min_frames
        and if each < sponsor {
          now.views == before.views + [view] and identical(@glimpses[each], Glimpse {})
        } else {
          now.views == before.views and @glimpses[each].is_of(view)
        }
    }

    bridger.add_frame(
      @glimpses[sponsor],
      Allotment { rotation: @rotation, rate: @rate, sponsor },
      proof_only(view_of(found, frame, @rate, @rotation, sponsor, bridger.min_pixels)),
    )
    @glimpses[sponsor] = Glimpse {}
  }

  @frame_count += 1
  @frames = proof_only(@frames + [found])
}

// For each frame, what each board was to the sponsor.
pub spec fn Ledger.views(self, sponsor: Sponsor) -> [View] {
  require sponsor < @signed.size

  views_of(@frames, @rate, @rotation, sponsor, @signed[sponsor].min_pixels(@screen))
}

// For each frame, whether the sponsor is on a board that's large enough for its contract.
pub spec fn Ledger.large(self, sponsor: Sponsor) -> [Bool] {
  require sponsor < @signed.size

  @views(sponsor).map(view => is_large(view))
}

// For each frame, whether the sponsor is on any board.
pub spec fn Ledger.visible(self, sponsor: Sponsor) -> [Bool] {
  require sponsor < @signed.size

  @views(sponsor).map(view => is_visible(view))
}

// For each frame, whether it's part of one of the sponsor's appearances.
pub spec fn Ledger.appearing(self, sponsor: Sponsor) -> [Bool] {
  require sponsor < @signed.size

  carried(@views(sponsor), @bridge)
}

// The frames of the sponsor's appearances that meet both minimums.
pub spec fn Ledger.earned_frames(self, sponsor: Sponsor) -> Int {
  require sponsor < @signed.size

  count_lasting(@appearing(sponsor), frames_before(@signed[sponsor].min_seconds.units, @rate))
}

// Those of them that were lost.
pub spec fn Ledger.bridged_frames(self, sponsor: Sponsor) -> Int {
  require sponsor < @signed.size

  count_bridged(
    @appearing(sponsor),
    @large(sponsor),
    frames_before(@signed[sponsor].min_seconds.units, @rate),
  )
}

// Returns the sponsor's totals so far.
pub fn Ledger.total(self, sponsor: Sponsor) -> Exposure {
  require sponsor < @signed.size

  // The frames that earn are exactly those of the appearances that meet both minimums.
  claim result.earned_frames == @earned_frames(sponsor)
  claim result.bridged_frames == @bridged_frames(sponsor)

  // The sponsor's other frames on screen were too short if a board was large enough, or else too
  // small, unless they were lost.
  claim result.seen_frames() + result.too_short_frames == @large(sponsor).count_of(true)
  claim result.too_small_frames == range_list(0, @frame_count)
    .count(frame => { @visible(sponsor)[frame] and not @appearing(sponsor)[frame] })

  // However many boards a sponsor has, it can't be given more time than there was.
  claim result.earned_frames + result.too_short_frames + result.too_small_frames <= @frame_count

  proof marks_follow_rules(@views(sponsor), @bridge)
  @bridgers[sponsor].total()
}

// The milliseconds that the sponsor has earned, rounded down.
pub fn Ledger.earned(self, sponsor: Sponsor) -> Size {
  require sponsor < @signed.size
  claim result == @earned_time(sponsor)

  duration(@total(sponsor).earned_frames, @rate)
}

pub spec fn Ledger.earned_time(self, sponsor: Sponsor) -> Int {
  require sponsor < @signed.size

  @earned_frames(sponsor) * 1000 * 1000 / @rate.units
}

// Of two ledgers of one match, the one with the larger bridge never shows less as earned.
pub proof fn bridging_never_costs(narrow: Ledger, wide: Ledger, sponsor: Sponsor) {
  require narrow.frames == wide.frames, narrow.screen == wide.screen, narrow.rate == wide.rate
  require narrow.signed == wide.signed, narrow.rotation == wide.rotation
  require narrow.bridge <= wide.bridge, sponsor < narrow.signed.size
  claim narrow.earned_time(sponsor) <= wide.earned_time(sponsor)

  min_frames = frames_before(wide.signed[sponsor].min_seconds.units, wide.rate)
  larger_bridge_earns_no_less(wide.views(sponsor), narrow.bridge, wide.bridge, min_frames)
}

// Nor does a sponsor earn less than it would with all but one of its boards taken away.
pub proof fn more_boards_never_cost(alone: Ledger, all: Ledger, sponsor: Sponsor, kept: Int) {
  require alone.frames == all.frames, alone.screen == all.screen, alone.rate == all.rate
  require alone.signed == all.signed, alone.bridge == all.bridge, sponsor < all.signed.size
  require every frame in 0..all.frame_count {
    every board in 1..256 {
      alone.rotation.shows(all.rate, board, frame, sponsor)
        == (board == kept and all.rotation.shows(all.rate, board, frame, sponsor))
    }
  }

  claim alone.earned_time(sponsor) <= all.earned_time(sponsor)

  min_frames = frames_before(all.signed[sponsor].min_seconds.units, all.rate)
  one_board_earns_no_more(alone.views(sponsor), all.views(sponsor), kept, all.bridge, min_frames)
}

// A frame in which the rotation gives a sponsor no board is in none of its appearances, so it can't
// earn.
pub proof fn appearing_takes_a_board(played: Ledger, sponsor: Sponsor, frame: Size) {
  require sponsor < played.signed.size, frame < played.frame_count
  require played.appearing(sponsor)[frame]
  claim any board in 1..256 { played.rotation.shows(played.rate, board, frame, sponsor) }

  carried_has_a_board(played.views(sponsor), played.bridge, frame)
}

pub spec fn Ledger.missing_time(self, sponsor: Sponsor) -> Int {
  require sponsor < @signed.size

  max(@signed[sponsor].promised_seconds.units - @earned_time(sponsor), 0)
}

pub fn Ledger.shortfall(self, sponsor: Sponsor) -> Milliseconds {
  require sponsor < @signed.size
  claim result == @missing_time(sponsor)

  // Rounding hides nothing: with the shortfall, the earned frames' exact time keeps the promise.
  claim @earned_frames(sponsor) * 1000 * 1000 + result * @rate.units
    >= @signed[sponsor].promised_seconds.units * @rate.units

  // Nor does it make one up for a promise that was kept.
  claim result == 0
    or @earned_frames(sponsor) * 1000 * 1000 < @signed[sponsor].promised_seconds.units * @rate.units

  @signed[sponsor].shortfall(@earned(sponsor))
}
