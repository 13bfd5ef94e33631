// How an account's few counts stand for all the frames so far.
part of ledger

// For each frame, whether the sponsor is on any board, and whether it's on one that's large enough.
spec data Flags { visible: List<Bool>, readable: List<Bool> }

// These are the frames that the account has added up.
spec fn Account.is_of(self, flags: Flags) -> Bool {
  is_within(flags.readable, flags.visible)
    and @has_shown(flags.visible)
    and has_runs(@earlier, @latest, @min_frames, flags.appearing(@bridge), flags.readable)
}

spec fn Account.has_shown(self, visible: [Bool]) -> Bool {
  @shown_frames == visible.count_of(true)
    and @shown_until <= visible.size
    and (@shown_until == 0 or visible[@shown_until - 1])
    and (every frame in @shown_until..visible.size { not visible[frame] })
    and (@gap_start == 0 or (@gap_start < @shown_until and visible[@gap_start - 1]))
    and every frame in @gap_start..@shown_until - 1 { not visible[frame] }
}

spec fn has_runs(
  earlier: Exposure,
  latest: Appearance,
  min_frames: Int,
  appearing: [Bool],
  readable: [Bool],
) -> Bool {
  (start, end) = (latest.start, latest.end)
  is_within(readable, appearing)
    and is_last_run(appearing, start, end)
    and (end == 0 or (start < end and readable[end - 1]))
    and earlier.earned_frames == count_lasting(appearing[..start], min_frames)
    and earlier.bridged_frames == count_bridged(appearing[..start], readable[..start], min_frames)
    and earlier.earned_frames - earlier.bridged_frames + earlier.too_short_frames
      == readable[..start].count_of(true)
    and end - start - latest.lost == readable.count_of(true) - readable[..start].count_of(true)
}

spec fn Flags.appearing(self, bridge: Int) -> [Bool] { carried(@visible, @readable, bridge) }

spec fn Flags.with_board(self, frame: Int, is_large: Bool) -> Flags {
  require 0 <= frame < @visible.size, frame < @readable.size

  Flags {
    visible: @visible.with_item_at(frame, true),
    readable: @readable.with_item_at(frame, @readable[frame] or is_large),
  }
}

spec fn flags_of(
  frames: [List<Shape>],
  rate: FrameRate,
  rotation: Rotation,
  sponsor: Int,
  min_pixels: Int,
) -> Flags {
  opaque

  claim result.visible.size == frames.size, result.readable.size == frames.size

  Flags {
    visible: shown_in(frames, rate, rotation, sponsor, 1),
    readable: shown_in(frames, rate, rotation, sponsor, min_pixels),
  }
}

// The latest appearance earns as a whole or not at all.
proof fn latest_adds(
  earlier: Exposure,
  latest: Appearance,
  min_frames: Int,
  appearing: [Bool],
  readable: [Bool],
) {
  require has_runs(earlier, latest, min_frames, appearing, readable)

  spec frames = latest.end - latest.start
  spec earns = frames >= max(min_frames, 1)
  claim count_lasting(appearing, min_frames)
    == earlier.earned_frames + if earns { frames } else { 0 }
  claim count_bridged(appearing, readable, min_frames)
    == earlier.bridged_frames + if earns { latest.lost } else { 0 }

  (start, end) = (latest.start, latest.end)
  last_run_adds(appearing, min_frames, start, end)
  last_run_bridges(appearing, readable, min_frames, start, end)
}

// A frame's first large board carries the latest appearance on, or starts another.
proof fn large_board_appears(account: Account, flags: Flags, frame: Size) {
  require is_within(flags.readable, flags.visible), flags.visible.size == frame + 1

  spec next = flags.with_board(frame, true)
  spec (before, after) = (flags.appearing(account.bridge), next.appearing(account.bridge))
  spec (earlier, latest) = (account.earlier, account.latest)

  require account.has_shown(next.visible), latest.end <= frame
  require has_runs(earlier, latest, account.min_frames, before, flags.readable)

  spec start = if latest.end == frame or account.carries_on_at(frame) {
    latest.start
  } else {
    frame
  }

  claim is_last_run(after, start, frame + 1), is_within(next.readable, after)
  claim after[..start] == before[..start], next.readable[..start] == flags.readable[..start]
  claim next.readable.count_of(true) == flags.readable.count_of(true) + 1
  claim flags.readable[..frame].count_of(true) == flags.readable.count_of(true)
  claim has_runs(earlier, latest, account.min_frames, before[..frame], flags.readable[..frame])

  last_is_not_lost(flags.visible, flags.readable, account.bridge, frame)
  last_closes_gap(next.visible, flags.readable, account.bridge, latest.end, frame)
}

proof fn frame_starts_blank(
  account: Account,
  frames: [List<Shape>],
  rate: FrameRate,
  rotation: Rotation,
  sponsor: Int,
) {
  require account.is_of(flags_of(frames, rate, rotation, sponsor, account.min_pixels))
  claim account.is_of(flags_of(frames + [[]], rate, rotation, sponsor, account.min_pixels))

  before = flags_of(frames, rate, rotation, sponsor, account.min_pixels)
  after = flags_of(frames + [[]], rate, rotation, sponsor, account.min_pixels)
  prove after.visible == before.visible + [false]
  prove after.readable == before.readable + [false]
  blank_is_not_carried(before.visible, before.readable, account.bridge)
  prove after.readable[..account.latest.start] == before.readable[..account.latest.start]
}

proof fn shape_sets_flags(
  frames: [List<Shape>],
  found: [Shape],
  shape: Shape,
  rate: FrameRate,
  rotation: Rotation,
  sponsor: Int,
  min_pixels: Int,
) {
  spec before = flags_of(frames + [found], rate, rotation, sponsor, min_pixels)
  claim flags_of(frames + [found + [shape]], rate, rotation, sponsor, min_pixels)
    == if rotation.shows(rate, shape.board, frames.size, sponsor) {
      before.with_board(frames.size, shape.pixels >= min_pixels)
    } else {
      before
    }
}
