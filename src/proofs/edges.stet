// Why no edge is missed, between the groups, the blocks and their bits.
part of edges

// The word has a bit for each edge of the block that starts here, as far as `end`.
spec fn is_mask(piece: [u8], start: Int, end: Int, edges: u64) -> Bool {
  every k in 0..block {
    has_bit(edges, k) == (start + k < end and is_edge(piece, start + k))
  }
}

// The group is all 0, and so is the pixel before it.
spec fn is_quiet(window: [u8], at: Int) -> Bool {
  0 <= at
    and group * (at + 1) < window.size
    and every k in group * at..group * (at + 1) + 1 { window[k] == 0 }
}

// Where the gap before a block of the list starts, in a window that starts at `start`.
spec fn Blocks.gap(self, start: Int, at: Int) -> Int {
  if 0 < at <= 4 * window_groups { start + @starts[at - 1] + block } else { start }
}

// The first `count` blocks have all of the window's edges before `done`.
spec fn Blocks.lists(self, piece: [u8], start: Int, end: Int, count: Int, done: Int) -> Bool {
  0 <= count <= 4 * window_groups
    and start <= end
    and is_flat(piece, @gap(start, count), min(done, end))
    and every at in 0..count { @is_listed(piece, start, end, at) }
}

spec fn Blocks.is_listed(self, piece: [u8], start: Int, end: Int, at: Int) -> Bool {
  require 0 <= at < 4 * window_groups

  @gap(start, at) <= start + @starts[at] < end
    and is_flat(piece, @gap(start, at), start + @starts[at])
    and is_mask(piece, start + @starts[at], end, @edges[at])
}

proof fn block_is_listed(
  before: Blocks,
  after: Blocks,
  piece: [u8],
  start: Int,
  end: Int,
  count: Int,
  at: Int,
  edges: u64,
) {
  require 0 <= count < 4 * window_groups, before.gap(start, count) <= start + at < end
  require before.lists(piece, start, end, count, start + at), is_mask(piece, start + at, end, edges)
  require after.starts[count] == at, after.edges[count] == edges
  require every done in 0..count {
    after.starts[done] == before.starts[done] and after.edges[done] == before.edges[done]
  }

  claim after.lists(piece, start, end, count + Int(edges != 0), start + at + block)
  claim after.gap(start, count + Int(edges != 0)) <= start + at + block
}

proof fn bits_are_flat(piece: [u8], start: Int, end: Int, edges: u64, from: Int, to: Int) {
  require is_mask(piece, start, end, edges), 0 <= from, to <= block
  require every k in from..to { not has_bit(edges, k) }
  claim is_flat(piece, start + from, min(start + to, end))
}

proof fn quiet_groups_are_flat(piece: [u8], start: Int, size: Int, from: Int, to: Int) {
  require 1 <= start, 0 <= size, start + size <= piece.size, 0 <= from
  require every at in from..to { is_quiet(piece[start - 1..start + size], at) }
  claim is_flat(piece, start + group * from, start + group * to)

  window = piece[start - 1..start + size]
  prove every at in start + group * from..start + group * to { not is_edge(piece, at) } by {
    prove is_quiet(window, (at - start) / group)
  }
}

// The word without its lowest few set bits.
spec fn without_bits(word: u64, count: Int) -> u64 {
  if count <= 0 { word } else { masks.clear_first_set_bit(without_bits(word, count - 1)) }
}

// Where a set bit is, counting from the 0th. It's 64 past the last.
spec fn nth_bit(word: u64, n: Int) -> Int { masks.first_set_bit(without_bits(word, n)) }

proof fn clearing_drops_one(word: u64) {
  claim masks.clear_first_set_bit(word).count_ones() == max(word.count_ones() - 1, 0)
  claim (word == 0) == (word.count_ones() == 0)
}

proof fn bits_come_in_order(word: u64, n: Int) {
  require 0 <= n <= word.count_ones()
  decreases n

  spec from = if n == 0 { 0 } else { nth_bit(word, n - 1) + 1 }
  claim without_bits(word, n).count_ones() == word.count_ones() - n
  claim every k in 0..64 {
    has_bit(without_bits(word, n), k) == (k >= from and has_bit(word, k))
  }

  claim from <= nth_bit(word, n), every k in from..nth_bit(word, n) { not has_bit(word, k) }
  claim if n < word.count_ones() { has_bit(word, nth_bit(word, n)) } else { nth_bit(word, n) == 64 }

  clearing_drops_one(without_bits(word, n))
  if n > 0 {
    bits_come_in_order(word, n - 1)
    clearing_drops_one(without_bits(word, n - 1))
  }
}

proof fn block_adds_runs(
  piece: [u8],
  before: [u32],
  after: [u32],
  start: Int,
  end: Int,
  edges: u64,
) {
  require before.size > 0, are_runs(piece, before), is_mask(piece, start, end, edges)
  require before[before.size - 1] < start < end <= piece.size,
    is_flat(piece, before[before.size - 1] + 1, start)
  require after.size == before.size + edges.count_ones(), after[..before.size] == before
  require every at in before.size..after.size {
    after[at] == start + nth_bit(edges, at - before.size)
  }

  spec last = after[after.size - 1]
  claim are_runs(piece, after),
    last < min(start + block, end),
    is_flat(piece, last + 1, min(start + block, end))

  prove every n in 0..edges.count_ones() + 1 {
    after[before.size + n - 1] < min(start + nth_bit(edges, n), end)
      and is_flat(piece, after[before.size + n - 1] + 1, min(start + nth_bit(edges, n), end))
      and (n == edges.count_ones() or start + nth_bit(edges, n) < end)
  } by {
    bits_come_in_order(edges, n)
    bits_are_flat(
      piece,
      start,
      end,
      edges,
      if n == 0 { 0 } else { nth_bit(edges, n - 1) + 1 },
      nth_bit(edges, n),
    )
  }

  bits_come_in_order(edges, edges.count_ones())
}
