// Finds the edges in some pixels, 64 at a time. An edge is a pixel whose label isn't that of the
// one before it.
//
// Whether a block has edges is hard to predict, so most steps here store what they find in any
// case, and only move on past it if it's wanted.
import masks

// Pixels are worked through in windows of up to 64 groups, each of four blocks.
const block = 64
const group = 4 * block
const window_groups = 64

pub const max_batch = 512

// This is only room to work in, which is kept so that it needn't be cleared for each piece.
pub type Finder {
  block_starts: [u16; 4 * window_groups] = [0; 4 * window_groups],
  block_edges: [u64; 4 * window_groups] = [0; 4 * window_groups],
  bounds: [u32; max_batch] = [0; max_batch],
}

pub fn Finder.new() -> Finder { Finder {} }

// Passes `visit` the bounds of all the runs of one label, a batch at a time. They are 0, each edge,
// and the size of the piece, and each batch starts with the bound that ended the last.
//
// `offset` is where the piece is in its buffer. It only helps to line the blocks up with the cache.
pub inline fn Finder.each_batch(edit self, piece: [u8], offset: Size, visit: fn([u32])) {
  require 0 < piece.size <= u32.max_value() - block

  @bounds[0] = 0
  var count: Size = 1
  if piece.size <= block {
    for at in 1..piece.size {
      @bounds[count] = u32(at)
      count += Int(piece[at] != piece[at - 1])
    }
  } else {
    var at: Size = block - offset % block
    count = add_bounds(edit @bounds, count, 1, edges_at(piece, 1) & ((u64(1) << (at - 1)) - 1))
    while at < piece.size {
      size = min(piece.size - at, window_groups * group)
      for found in 0..@find_blocks(piece, at, size) {
        if count >= max_batch - block {
          visit(@bounds[..count])
          (@bounds[0], count) = (@bounds[count - 1], 1)
        }

        count = add_bounds(edit @bounds, count, at + @block_starts[found], @block_edges[found])
      }

      at += size
    }
  }

  @bounds[count] = u32(piece.size)
  visit(@bounds[..count + 1])
}

// Lists the window's blocks that have edges, and returns how many there are.
inline fn Finder.find_blocks(edit self, piece: [u8], start: Size, size: Size) -> Size {
  require piece.size > block, 1 <= start <= piece.size - size, size <= window_groups * group

  // A group that's all 0 has no edges, unless a board ran right up to it.
  groups = size / group
  window = piece[start - 1..start + size]
  var busy: u64 = 0
  for at in 0..groups {
    busy |= u64(Int(not is_blank(window[1 + group * at..1 + group * (at + 1)]))) << at
  }

  busy |= (busy <<% 1) | u64(Int(window[0] != 0))
  var count: Size = 0
  while masks.first_set_bit(busy) < groups {
    first = group * masks.first_set_bit(busy)
    for k in 0..4 {
      count = @add_block(count, first + block * k, edges_at(window, 1 + first + block * k))
    }

    busy = masks.clear_first_set_bit(busy)
  }

  // The piece's last block overlaps the one before it.
  for at in groups * group..size by block {
    from = min(start + at, piece.size - block)
    count = @add_block(count, at, edges_at(piece, from) >> (start + at - from))
  }

  count
}

inline fn Finder.add_block(edit self, count: Size, start: Size, edges: u64) -> Size {
  @block_starts[count] = u16(start)
  @block_edges[count] = edges
  count + Int(edges != 0)
}

inline fn is_blank(pixels: [u8]) -> Bool {
  require pixels.size == group

  var merged = [u8(0); block]
  for k in 0..block {
    merged[k] = pixels[k] | pixels[k + block] | pixels[k + 2 * block] | pixels[k + 3 * block]
  }

  masks.bitmask_x64(k => merged[k] != 0) == 0
}

// Has a bit for each pixel of the block that starts here.
inline fn edges_at(pixels: [u8], start: Size) -> u64 {
  require 1 <= start <= pixels.size - block

  masks.bitmask_x64(k => pixels[start + k] != pixels[start + k - 1])
}

// Adds a block's edges after the first `count` bounds, and returns the new count.
inline fn add_bounds(edit bounds: [u32; max_batch], count: Size, start: Size, edges: u64) -> Size {
  require count < max_batch - block, start + block <= u32.max_value()

  var remaining = edges
  for k in 0..4 {
    bounds[count + k] = u32(start + masks.first_set_bit(remaining))
    remaining = masks.clear_first_set_bit(remaining)
  }

  end = count + edges.count_ones()
  for at in count + 4..end {
    bounds[at] = u32(start + masks.first_set_bit(remaining))
    remaining = masks.clear_first_set_bit(remaining)
  }

  end
}
