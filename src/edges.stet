// Finds the edges in some pixels, 64 at a time. An edge is a pixel whose label isn't that of the
// one before it.
//
// Whether a block has edges is hard to predict, so most steps here store what they find in any
// case, and only move on past it if it's wanted.
part proofs/edges

import masks

// Pixels are worked through in windows of up to 64 groups, each of four blocks.
const block = 64
const group = 4 * block
const window_groups = 64

pub const max_batch = 512

pub const max_piece = (1 << 32) - 1 - block

// Each bound but the last starts a run of pixels with one label, which goes up to the next.
pub spec fn are_runs(piece: [u8], bounds: [u32]) -> Bool {
  every run in 1..bounds.size {
    bounds[run - 1] < bounds[run] <= piece.size and is_flat(piece, bounds[run - 1] + 1, bounds[run])
  }
}

// None of these pixels is an edge.
pub spec fn is_flat(piece: [u8], from: Int, to: Int) -> Bool {
  every at in from..to { not is_edge(piece, at) }
}

pub spec fn is_edge(piece: [u8], at: Int) -> Bool {
  0 < at < piece.size and piece[at] != piece[at - 1]
}

// The blocks that have edges, in a window of a piece.
type Blocks {
  starts: [u16; 4 * window_groups] = [0; 4 * window_groups],  // from the window's start
  edges: [u64; 4 * window_groups] = [0; 4 * window_groups],
}

// Its arrays are kept from piece to piece, so that they needn't be cleared.
pub type Finder {
  window_start: Size = 0,
  window_end: Size = 0,
  blocks: Blocks = Blocks {},
  block_count: Size = 0,
  blocks_done: Size = 0,
  pub readonly bounds: [u32; max_batch] = [0; max_batch],
}

pub fn Finder.new() -> Finder { Finder {} }

// The finder is ready to give the runs of this piece, starting at `from`.
pub spec fn Finder.is_at(self, piece: [u8], from: Int) -> Bool {
  piece.size <= max_piece
    and 0 <= from < @window_end <= piece.size
    and (@window_end == piece.size or piece.size > block)
    and @blocks_done <= @block_count
    and @blocks.lists(piece, @window_start, @window_end, @block_count, @window_end)
    and from < @blocks.gap(@window_start, @blocks_done)
    and is_flat(piece, from + 1, min(@blocks.gap(@window_start, @blocks_done), @window_end))
}

// `offset` is where the piece is in its buffer. It only helps to line the blocks up with the cache,
// by way of a first window that's less than a block.
pub inline fn Finder.start(edit self, piece: [u8], offset: Size) {
  require 0 < piece.size <= max_piece
  claim @is_at(piece, 0)

  var end = piece.size, edges: u64 = 0
  if piece.size <= block {
    for at in 1..end {
      invariant is_mask(piece, 1, at, edges)

      edges |= u64(Int(piece[at] != piece[at - 1])) << (at - 1)
    }
  } else {
    end = block - offset % block
    edges = edges_at(piece, 1) & ((u64(1) << (end - 1)) - 1)
  }

  (@window_start, @window_end) = (1, end)
  (@block_count, @blocks_done) = (@blocks.add(0, 0, edges), 0)
}

// Puts the bounds of the next runs in `bounds`, and returns how many there are. The first is
// `from`, which ended the last batch. The rest are edges, and finally the size of the piece.
pub inline fn Finder.next_batch(edit self, piece: [u8], from: Size) -> Size {
  proved require @is_at(piece, from)
  claim 2 <= result <= max_batch, @bounds[0] == from, are_runs(piece, @bounds[..result])
  claim @bounds[result - 1] == piece.size or @is_at(piece, @bounds[result - 1])

  @bounds[0] = u32(from)
  var count: Size = 1
  loop {
    invariant 1 <= count < max_batch, @bounds[0] == from, are_runs(piece, @bounds[..count])

    for found in @blocks_done..@block_count {
      invariant @blocks_done == found
      invariant 1 <= count < max_batch, @bounds[0] == from, are_runs(piece, @bounds[..count])
      invariant @is_at(piece, @bounds[count - 1])

      if count >= max_batch - block { return count }
      start = @window_start + @blocks.starts[found]
      spec before = @bounds[..count]
      count = add_bounds(edit @bounds, count, start, @blocks.edges[found])
      proof block_adds_runs(
        piece,
        before,
        @bounds[..count],
        start,
        @window_end,
        @blocks.edges[found],
      )
      @blocks_done = found + 1
    }

    if @window_end == piece.size { break }
    size = min(piece.size - @window_end, window_groups * group)
    (@block_count, @blocks_done) = (@blocks.find(piece, @window_end, size), 0)
    (@window_start, @window_end) = (@window_end, @window_end + size)
  }

  @bounds[count] = u32(piece.size)
  count + 1
}

// Lists the window's blocks that have edges, and returns how many there are.
inline fn Blocks.find(edit self, piece: [u8], start: Size, size: Size) -> Size {
  require piece.size > block, 1 <= start <= piece.size - size, size <= window_groups * group
  proved require size == window_groups * group or start + size == piece.size
  claim @lists(piece, start, start + size, result, start + size)

  groups = size / group
  window = piece[start - 1..start + size]
  var busy = busy_groups(window, groups), count: Size = 0
  spec var done = 0
  while masks.first_set_bit(busy) < groups {
    invariant 0 <= done <= groups, count <= 4 * done
    invariant @gap(start, count) <= start + group * done
    invariant @lists(piece, start, start + size, count, start + group * done)
    invariant every at in 0..groups {
      if at < done { not has_bit(busy, at) } else { has_bit(busy, at) or is_quiet(window, at) }
    }

    first = group * masks.first_set_bit(busy)
    proof quiet_groups_are_flat(piece, start, size, done, masks.first_set_bit(busy))
    for k in 0..4 {
      invariant count <= 4 * done + k, @gap(start, count) <= start + first + block * k
      invariant @lists(piece, start, start + size, count, start + first + block * k)

      at = first + block * k
      edges = edges_at(window, 1 + at)
      prove is_mask(piece, start + at, start + size, edges)
      spec (before, listed) = (self, count)
      count = @add(count, at, edges)
      proof block_is_listed(before, self, piece, start, start + size, listed, at, edges)
    }

    spec done = masks.first_set_bit(busy) + 1
    busy = masks.clear_first_set_bit(busy)
  }

  proof quiet_groups_are_flat(piece, start, size, done, groups)

  // The piece's last block overlaps the one before it.
  var at = groups * group
  while at < size {
    invariant at % block == 0, block * count <= at, @gap(start, count) <= start + at
    invariant @lists(piece, start, start + size, count, start + at)

    from = min(start + at, piece.size - block)
    edges = edges_at(piece, from) >> (start + at - from)
    count = @add(count, at, edges)
    at += block
  }

  count
}

inline fn Blocks.add(edit self, count: Size, start: Size, edges: u64) -> Size {
  @starts[count] = u16(start)
  @edges[count] = edges
  count + Int(edges != 0)
}

// Has a bit for each group that may have edges. A group that's all 0 has none, unless a board ran
// right up to it, so `window` begins with the pixel before the first group.
inline fn busy_groups(window: [u8], groups: Size) -> u64 {
  require groups <= window_groups, group * groups < window.size
  claim every at in 0..groups { has_bit(result, at) or is_quiet(window, at) }

  var busy: u64 = 0
  for at in 0..groups {
    invariant every done in 0..at {
      has_bit(busy, done) or every k in 1 + group * done..1 + group * (done + 1) { window[k] == 0 }
    }

    busy |= u64(Int(not is_blank(window[1 + group * at..1 + group * (at + 1)]))) << at
  }

  busy | (busy <<% 1) | u64(Int(window[0] != 0))
}

inline fn is_blank(pixels: [u8]) -> Bool {
  require pixels.size == group
  claim if result {
    every pixel in pixels { pixel == 0 }
  }

  var merged = [u8(0); block]
  for k in 0..block {
    merged[k] = pixels[k] | pixels[k + block] | pixels[k + 2 * block] | pixels[k + 3 * block]
  }

  masks.bitmask_x64(k => merged[k] != 0) == 0
}

// Has a bit for each pixel of the block that starts here.
inline fn edges_at(pixels: [u8], start: Size) -> u64 {
  require 1 <= start <= pixels.size - block
  claim every k in 0..block { has_bit(result, k) == is_edge(pixels, start + k) }

  masks.bitmask_x64(k => pixels[start + k] != pixels[start + k - 1])
}

// Adds a block's edges after the first `count` bounds, and returns the new count.
inline fn add_bounds(edit bounds: [u32; max_batch], count: Size, start: Size, edges: u64) -> Size {
  require count < max_batch - block, start + block <= u32.max_value()
  claim result == count + edges.count_ones(), bounds[..count] == (old bounds)[..count]
  claim every at in count..result { bounds[at] == start + nth_bit(edges, at - count) }

  var remaining = edges
  for k in 0..4 {
    invariant remaining == without_bits(edges, k)

    bounds[count + k] = u32(start + masks.first_set_bit(remaining))
    remaining = masks.clear_first_set_bit(remaining)
  }

  end = count + edges.count_ones()
  for at in count + 4..end {
    invariant remaining == without_bits(edges, at - count)
    invariant every done in count..at { bounds[done] == start + nth_bit(edges, done - count) }

    bounds[at] = u32(start + masks.first_set_bit(remaining))
    remaining = masks.clear_first_set_bit(remaining)
  }

  end
}
