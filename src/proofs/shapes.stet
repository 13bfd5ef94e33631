// Why adding a run at once is the same as adding its pixels one at a time.
part of shapes

spec fn with_run(count: Count, first: Int, size: Int, width: Side) -> Count {
  if size <= 0 { return count }
  last = first + size - 1
  with_run(count, first, size - 1, width).with_pixel(last % width, last / width)
}

spec fn Sums.count(self) -> Count {
  Count {
    pixels: @pixels,
    left: @left,
    top: @top,
    right: @right,
    bottom: @bottom,
    sum_x: @twice_sum_x / 2,
    sum_y: @sum_y,
  }
}

// These could be the sums of some pixels before `end`, so adding later ones won't overflow.
spec fn Sums.fits(self, end: Int, width: Side) -> Bool {
  @pixels <= end
    and @bottom * width <= end
    and @twice_sum_x % 2 == 0
    and 0 <= @twice_sum_x <= 2 * max_side * @pixels
    and 0 <= @sum_y <= max_side * @pixels
}

spec fn FrameSums.has_counted(self, pixels: [u8]) -> Bool {
  @is_seen[0] == 0 and every label in 1..256 {
    @by_label[label].count() == counted(pixels, @width, label)
      and @by_label[label].fits(pixels.size, @width)
      and (@is_seen[label] != 0) == (@by_label[label].pixels > 0)
  }
}

spec fn is_all(pixels: [u8], from: Int, to: Int, label: Int) -> Bool {
  0 <= from <= to <= pixels.size and every at in from..to { pixels[at] == label }
}

// The run after the one that's listed before this place.
spec fn next_run(labeled: [u16], at: Int) -> Int {
  if 0 < at <= labeled.size { labeled[at - 1] + 1 } else { 0 }
}

// Of the runs before `end`, the first `count` that are listed are just those that aren't 0.
spec fn lists_labeled(labeled: [u16], count: Int, piece: [u8], bounds: [u32], end: Int) -> Bool {
  0 <= count <= labeled.size
    and count <= end
    and next_run(labeled, count) <= end < bounds.size
    and is_all(piece, bounds[next_run(labeled, count)], bounds[end], 0)
    and every at in 0..count {
      next_run(labeled, at) <= labeled[at] < end
        and is_all(piece, bounds[next_run(labeled, at)], bounds[labeled[at]], 0)
        and bounds[labeled[at]] < piece.size
        and piece[bounds[labeled[at]]] != 0
    }
}

proof fn run_has_one_label(piece: [u8], bounds: [u32], run: Int) {
  require are_runs(piece, bounds), 0 <= run < bounds.size - 1
  claim bounds[run] < bounds[run + 1] <= piece.size
  claim is_all(piece, bounds[run], bounds[run + 1], piece[bounds[run]])
}

proof fn run_in_a_row(count: Count, left: Int, y: Int, size: Int, width: Side) {
  require 0 <= left, 0 <= y, 1 <= size, left + size <= width
  decreases size

  spec after = with_run(count, y * width + left, size, width)
  claim after.pixels == count.pixels + size
  claim after.left == min(count.left, left), after.right == max(count.right, left + size - 1)
  claim after.top == min(count.top, y), after.bottom == max(count.bottom, y)
  claim 2 * after.sum_x == 2 * count.sum_x + (2 * left + size - 1) * size
  claim after.sum_y == count.sum_y + y * size

  if size > 1 { run_in_a_row(count, left, y, size - 1, width) }
}

proof fn runs_join(count: Count, first: Int, size: Int, more: Int, width: Side) {
  require 0 <= size, 0 <= more
  claim with_run(with_run(count, first, size, width), first + size, more, width)
    == with_run(count, first, size + more, width)
}

proof fn run_is_counted(pixels: [u8], first: Int, end: Int, label: Int, width: Side, board: Int) {
  require is_all(pixels, first, end, label)
  decreases end - first

  spec before = counted(pixels[..first], width, board)
  claim counted(pixels[..end], width, board)
    == if board == label { with_run(before, first, end - first, width) } else { before }

  if first < end { run_is_counted(pixels, first, end - 1, label, width, board) }
}

proof fn blank_adds_nothing(sums: FrameSums, pixels: [u8], first: Int, end: Int) {
  require is_all(pixels, first, end, 0), sums.has_counted(pixels[..first])
  claim sums.has_counted(pixels[..end])
}

proof fn joined_run(earlier: [u8], piece: [u8], from: Int, to: Int, label: Int) {
  require is_all(piece, from, to, label)
  claim is_all(earlier + piece, earlier.size + from, earlier.size + to, label)
}

// The reciprocal is a little low, but by less over all the rows than one more pixel adds.
proof fn reciprocal_divides(y: Int, x: Int, width: Side, reciprocal: Int) {
  require 0 <= y < max_side, 0 <= x < width, reciprocal == u64.max_value() / width
  claim y * (1 << 64) <= reciprocal * (y * width + x + 1) < (y + 1) * (1 << 64)

  error = (1 << 64) - reciprocal * width
  prove 1 <= error <= width, reciprocal >= 1 << 48

  // Each row falls short by `error`, and the pixels of the last make up for that.
  prove reciprocal * (y * width + x + 1) == y * (1 << 64) - y * error + reciprocal * (x + 1)
}
