// Measures the boards in a frame, from its runs of pixels that have one label.
part proofs/shapes

import masks
import ./board_sets { BoardSet }
import ./counting { Count, are_shapes_of, count_is_bounded, count_of, counted, is_by_board }
import ./edges { Finder, are_runs, is_edge, is_flat, max_batch }

// A pixel's label is the number of the board that it shows, or 0 for anything else.
pub type Board = Int where 1 <= it <= 255

pub const max_side = 65_535  // This keeps a frame's count of pixels within 32 bits.
pub type Side = Int where 1 <= it <= max_side

pub type Coordinate = u16 where it < max_side

pub data Screen { width: Side, height: Side }

pub fn Screen.pixels(self) -> Int { @width * @height }

// All of one board's pixels in one frame. Coordinates count from 0 at the top left, and the bounds
// are inclusive.
pub data Shape {
  board: Board,
  pixels: u32,
  left: Coordinate,
  top: Coordinate,
  right: Coordinate,
  bottom: Coordinate,
  sum_x: Int,
  sum_y: Int,
} where pixels > 0 and left <= right and top <= bottom

// What has been seen of one label in this frame.
data Sums {
  pixels: u32 = 0,
  twice_sum_x: Int = 0,
  sum_y: Int = 0,
  left: u16 = max_side,
  top: u16 = max_side,
  right: u16 = 0,
  bottom: u16 = 0,
}

// Adds the pixels from `left` to `right` of a row that's no higher than the rows before it.
inline fn Sums.add(edit self, left: u16, right: u16, y: u16, width: Side) {
  spec first = y * width + left
  spec size = right - left + 1
  proved require left <= right < width, y < max_side, @fits(first, width)
  claim @count() == with_run((old self).count(), first, size, width), @fits(first + size, width)

  proof run_in_a_row(@count(), left, y, size, width)
  count = Int(right) - left + 1
  @pixels += u32(count)
  @twice_sum_x += (Int(left) + right) * count
  @sum_y += y * count
  @left = min(@left, left)
  @top = min(@top, y)
  @right = max(@right, right)
  @bottom = y
}

// Adds a run that may go on from the end of one row to the start of the next.
fn Sums.add_rows(edit self, first: Int, count: Int, width: Side) {
  proved require 0 <= first, 0 <= count, first + count <= width * max_side, @fits(first, width)
  claim @count() == with_run((old self).count(), first, count, width), @fits(first + count, width)

  var at = first
  while at < first + count {
    size = min(first + count - at, width - at % width)
    proof runs_join((old self).count(), first, at - first, size, width)
    @add(u16(at % width), u16(at % width + size - 1), u16(at / width), width)
    at += size
  }
}

// Takes a frame a piece at a time, so that the pixels can stay in the processor's cache.
pub type Meter {
  finder: Finder = Finder.new(),
  sums: FrameSums,
  pub readonly pixels: ProofOnly<List<u8>> = proof_only([]),  // of this frame, so far
}
  claim @pixels.size == @sums.pixels_done, @pixels.size <= @sums.width * max_side
  claim @sums.has_counted(@pixels)

// What has been seen of every label in this frame.
type FrameSums {
  width: Side,
  pixels_done: u32 = 0,
  is_seen: [u8; 256] = [0; 256],  // 1 or 0, by label
  by_label: [Sums; 256] = [Sums {}; 256],
  labeled: [u16; max_batch] = [0; max_batch],  // room to work in
}

pub fn Meter.new(width: Side) -> Meter {
  claim result.width() == width, result.pixels.is_empty()

  Meter { sums: FrameSums { width } }
}

pub spec fn Meter.width(self) -> Side { @sums.width }

pub fn Meter.set_width(edit self, width: Side) {
  proved require @pixels.is_empty()
  claim @width() == width, @pixels.is_empty()

  @sums.width = width
}

// Adds the frame's next pixels, which may start and end anywhere in a row. It's a little faster if
// it's told their offset in their buffer.
pub simd fn Meter.add(edit self, piece: [u8], offset: Size = 0) {
  proved require @pixels.size + piece.size <= @width() * max_side
  claim @pixels == old @pixels + piece, @width() == (old self).width()

  // No count or sum outgrows its type, even in the largest frame.
  claim never panics

  if piece.is_empty() { return }
  edit sums = @sums
  @finder.start(piece, offset)
  var from: Size = 0
  while from < piece.size {
    // The sums are of just the pixels before the next batch.
    invariant sums.has_counted((@pixels + piece)[..@pixels.size + from])

    count = @finder.next_batch(piece, from)
    sums.add_runs(piece, @finder.bounds[..count], @pixels)
    from = @finder.bounds[count - 1]
  }

  sums.pixels_done += u32(piece.size)
  @pixels = proof_only(@pixels + piece)
}

// `earlier` is the frame's pixels before this piece.
simd fn FrameSums.add_runs(edit self, piece: [u8], bounds: [u32], earlier: ProofOnly<List<u8>>) {
  require 2 <= bounds.size <= max_batch
  spec pixels = earlier + piece
  proved require earlier.size == @pixels_done, pixels.size <= @width * max_side
  proved require are_runs(piece, bounds),
    bounds[0] <= piece.size,
    @has_counted(pixels[..earlier.size + bounds[0]])
  claim bounds[bounds.size - 1] <= piece.size,
    @has_counted(pixels[..earlier.size + bounds[bounds.size - 1]])

  count = list_labeled(edit @labeled, piece, bounds)
  (width, done) = (@width, @pixels_done)
  reciprocal = u64.max_value() / u64(width)
  for at in 0..count {
    invariant next_run(@labeled, at) < bounds.size, bounds[next_run(@labeled, at)] <= piece.size

    // The pixels are counted up to the end of the last run that was listed.
    invariant @has_counted(pixels[..earlier.size + bounds[next_run(@labeled, at)]])

    run = Int(@labeled[at])
    (start, end) = (bounds[run], bounds[run + 1])
    proof {
      blank_adds_nothing(self, pixels, done + bounds[next_run(@labeled, at)], done + start)
      run_has_one_label(piece, bounds, run)
    }

    @add_run(piece[start], Int(done) + start, end - start, width, reciprocal, proof_only(pixels))
  }

  proof {
    joined_run(earlier, piece, bounds[next_run(@labeled, count)], bounds[bounds.size - 1], 0)
  }
}

// About half of the runs are of 0. Listing the others first saves a branch that's hard to predict.
inline fn list_labeled(edit labeled: [u16; max_batch], piece: [u8], bounds: [u32]) -> Size {
  require 2 <= bounds.size <= max_batch
  proved require are_runs(piece, bounds)
  claim lists_labeled(labeled, result, piece, bounds, bounds.size - 1)

  var count: Size = 0
  for run in 0..bounds.size - 1 {
    labeled[count] = u16(run)
    count += Int(piece[bounds[run]] != 0)
  }

  count
}

inline fn FrameSums.add_run(
  edit self,
  label: u8,
  first: Int,
  size: u32,
  width: Side,
  reciprocal: u64,
  pixels: ProofOnly<List<u8>>,
) {
  proved require label != 0,
    size > 0,
    is_all(pixels, first, first + size, label),
    pixels.size <= @width * max_side
  proved require width == @width,
    reciprocal == u64.max_value() / width,
    @has_counted(pixels[..first])
  claim @has_counted(pixels[..first + size])

  prove every board in 1..256 {
    before = counted(pixels[..first], @width, board)
    counted(pixels[..first + size], @width, board)
      == if board == label { with_run(before, first, size, @width) } else { before }
  } by {
    run_is_counted(pixels, first, first + size, label, @width, board)
  }

  y = row_of(first, width, reciprocal)
  left = u16(first - y * width)
  right = Int(left) + size - 1
  @is_seen[label] = 1
  if 0 <= right < width {
    @by_label[label].add(left, u16(right), y, width)
  } else {
    @by_label[label].add_rows(first, size, width)
  }
}

// Multiplying by the reciprocal divides any position in a frame by the width.
inline fn row_of(position: Int, width: Side, reciprocal: u64) -> u16 {
  proved require 0 <= position < width * max_side, reciprocal == u64.max_value() / width
  claim result == position / width, result < max_side, 0 <= position - result * width < width

  proof reciprocal_divides(position / width, position % width, width, reciprocal)
  u16(reciprocal.mul_high(u64(position + 1)))
}

// Appends the boards that were seen, and starts on the next frame.
pub simd fn Meter.end_frame(edit self, edit found: List<Shape>) {
  // Counts, bounds and sums are what counting one pixel at a time gives.
  claim (old found).is_prefix_of(found),
    are_shapes_of(found[(old found).size..], old @pixels, @width())
  claim @pixels.is_empty(), @width() == (old self).width()
  claim never panics

  edit sums = @sums
  var seen = boards_in(sums.is_seen)
  spec (start, before) = (found.size, sums)
  spec var done = 1
  while seen.pop() is some(board) {
    invariant 1 <= done <= 256, not seen.holds(0), sums.is_seen[0] == 0
    invariant every label in 1..256 {
      seen.holds(label) == (label >= done and before.is_seen[label] != 0)
        and if seen.holds(label) {
          sums.by_label[label] == before.by_label[label]
        } else {
          sums.by_label[label] == Sums {} and sums.is_seen[label] == 0
        }
    }

    invariant (old found).is_prefix_of(found), is_by_board(found[start..])
    invariant every shape in found[start..] {
      shape.board < done and count_of(shape) == counted(@pixels, sums.width, shape.board)
    }

    invariant every label in 1..done {
      before.is_seen[label] == 0 or any shape in found[start..] { shape.board == label }
    }

    proof count_is_bounded(@pixels, sums.width, max_side, board)
    Sums { pixels, twice_sum_x, sum_y, left, top, right, bottom } = sums.by_label[board]
    found.push(Shape { board, pixels, left, top, right, bottom, sum_x: twice_sum_x / 2, sum_y })
    prove found[start..][found.size - start - 1].board == board
    sums.by_label[board] = Sums {}
    sums.is_seen[board] = 0
    spec done = board + 1
  }

  sums.pixels_done = 0
  @pixels = proof_only([])
}

inline fn boards_in(is_seen: [u8; 256]) -> BoardSet {
  claim every label in 0..256 { result.holds(label) == (is_seen[label] != 0) }

  var seen = BoardSet {}
  for word in 0..4 {
    seen.words[word] = masks.bitmask_x64(k => is_seen[64 * word + k] != 0)
  }

  seen
}
