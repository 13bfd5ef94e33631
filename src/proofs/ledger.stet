// How an account's few counts stand for all the frames so far.
part of ledger

// For each frame, whether the sponsor is on any board, and whether it's on one that's large enough.
spec data Flags { visible: List<Bool>, readable: List<Bool> }

// These are the frames that the account has added up.
spec fn Account.is_of(self, flags: Flags) -> Bool {
  (visible, readable, start) = (flags.visible, flags.readable, @latest.start)
  @shown_frames == visible.count_of(true)
    and @shown_until <= visible.size
    and (@shown_until == 0 or visible[@shown_until - 1])
    and (every frame in @shown_until..visible.size { not visible[frame] })
    and is_last_run(readable, start, @latest.end)
    and (start == 0 or start < @latest.end)
    and @earlier.earned_frames == count_lasting(readable[..start], @min_frames)
    and @earlier.earned_frames + @earlier.too_short_frames == readable[..start].count_of(true)
}

spec fn Flags.with_board(self, frame: Int, is_large: Bool) -> Flags {
  require 0 <= frame < @visible.size, frame < @readable.size

  Flags {
    visible: @visible.with_item_at(frame, true),
    readable: @readable.with_item_at(frame, @readable[frame] or is_large),
  }
}

spec fn flags_of(
  frames: [List<Shape>],
  rate: FrameRate,
  rotation: Rotation,
  sponsor: Int,
  min_pixels: Int,
) -> Flags {
  opaque

  claim result.visible.size == frames.size, result.readable.size == frames.size

  Flags {
    visible: shown_in(frames, rate, rotation, sponsor, 1),
    readable: shown_in(frames, rate, rotation, sponsor, min_pixels),
  }
}

proof fn frame_starts_blank(
  account: Account,
  frames: [List<Shape>],
  rate: FrameRate,
  rotation: Rotation,
  sponsor: Int,
) {
  require account.is_of(flags_of(frames, rate, rotation, sponsor, account.min_pixels))
  claim account.is_of(flags_of(frames + [[]], rate, rotation, sponsor, account.min_pixels))

  before = flags_of(frames, rate, rotation, sponsor, account.min_pixels)
  after = flags_of(frames + [[]], rate, rotation, sponsor, account.min_pixels)
  prove after.visible == before.visible + [false]
  prove after.readable[..account.latest.start] == before.readable[..account.latest.start]
}

proof fn shape_sets_flags(
  frames: [List<Shape>],
  found: [Shape],
  shape: Shape,
  rate: FrameRate,
  rotation: Rotation,
  sponsor: Int,
  min_pixels: Int,
) {
  spec before = flags_of(frames + [found], rate, rotation, sponsor, min_pixels)
  claim flags_of(frames + [found + [shape]], rate, rotation, sponsor, min_pixels)
    == if rotation.shows(rate, shape.board, frames.size, sponsor) {
      before.with_board(frames.size, shape.pixels >= min_pixels)
    } else {
      before
    }
}
