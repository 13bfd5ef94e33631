// Measures the boards in a frame, from its runs of pixels that have one label.
import masks
import ./board_sets { BoardSet }
import ./edges { Finder, max_batch }

// A pixel's label is the number of the board that it shows, or 0 for anything else.
pub type Board = Int where 1 <= it <= 255

pub const max_side = 65_535  // This keeps a frame's count of pixels within 32 bits.
pub type Side = Int where 1 <= it <= max_side

pub data Screen { width: Side, height: Side }

pub fn Screen.pixels(self) -> Int { @width * @height }

// All of one board's pixels in one frame. Coordinates count from 0 at the top left, and the bounds
// are inclusive.
pub data Shape {
  board: Board,
  pixels: u32,
  left: u16,
  top: u16,
  right: u16,
  bottom: u16,
  sum_x: Int,
  sum_y: Int,
} where pixels > 0

// What has been seen of one label in this frame.
data Sums {
  pixels: u32 = 0,
  twice_sum_x: Int = 0,
  sum_y: Int = 0,
  left: u16 = max_side,
  top: u16 = max_side,
  right: u16 = 0,
  bottom: u16 = 0,
}

// Adds the pixels from `left` to `right` of a row that's no higher than the rows before it.
inline fn Sums.add(edit self, left: u16, right: u16, y: u16) {
  count = Int(right) - left + 1
  @pixels += u32(count)
  @twice_sum_x += (Int(left) + right) * count
  @sum_y += y * count
  @left = min(@left, left)
  @top = min(@top, y)
  @right = max(@right, right)
  @bottom = y
}

// Adds a run that may go on from the end of one row to the start of the next.
fn Sums.add_rows(edit self, first: Int, count: Int, width: Side) {
  var at = first
  while at < first + count {
    size = min(first + count - at, width - at % width)
    @add(u16(at % width), u16(at % width + size - 1), u16(at / width))
    at += size
  }
}

// Takes a frame a piece at a time, so that the pixels can stay in the processor's cache.
pub type Meter { finder: Finder = Finder.new(), tally: Tally }

type Tally {
  width: Side,
  pixels_done: u32 = 0,
  is_seen: [u8; 256] = [0; 256],  // 1 or 0, by label
  by_label: [Sums; 256] = [Sums {}; 256],
  labeled: [u16; max_batch] = [0; max_batch],  // room to work in
}

pub fn Meter.new(width: Side) -> Meter { Meter { tally: Tally { width } } }

// This is only for between frames.
pub fn Meter.set_width(edit self, width: Side) { @tally.width = width }

// Adds the frame's next pixels, which may start and end anywhere in a row. It's a little faster if
// it's told their offset in their buffer.
pub simd fn Meter.add(edit self, piece: [u8], offset: Size = 0) {
  if piece.is_empty() { return }
  edit tally = @tally
  @finder.start(piece, offset)
  var from: Size = 0
  while from < piece.size {
    invariant from == piece.size or @finder.is_at(piece, from)

    count = @finder.next_batch(piece, from)
    tally.add_runs(piece, @finder.bounds[..count])
    from = @finder.bounds[count - 1]
  }

  tally.pixels_done += u32(piece.size)
}

simd fn Tally.add_runs(edit self, piece: [u8], bounds: [u32]) {
  require 1 <= bounds.size <= max_batch

  // About half of the runs are of 0. Listing the others first saves a branch that's hard to
  // predict.
  var count: Size = 0
  for run in 0..bounds.size - 1 {
    @labeled[count] = u16(run)
    count += Int(piece[bounds[run]] != 0)
  }

  // Multiplying by this divides any position by the width.
  (width, done) = (@width, @pixels_done)
  reciprocal = u64.max_value() / u64(width)
  for run in @labeled[..count] {
    (start, end) = (bounds[run], bounds[Int(run) + 1])
    (label, first) = (piece[start], Int(done) + start)
    y = u16(reciprocal.mul_high(u64(first + 1)))
    left = u16(first - y * width)
    right = Int(left) + (end - start) - 1
    @is_seen[label] = 1
    if 0 <= right < width {
      @by_label[label].add(left, u16(right), y)
    } else {
      @by_label[label].add_rows(first, end - start, width)
    }
  }
}

// Appends the boards that were seen, in order of their numbers, and starts on the next frame.
pub simd fn Meter.end_frame(edit self, edit found: List<Shape>) {
  edit tally = @tally
  var seen = BoardSet {}
  for word in 0..4 {
    seen.words[word] = masks.bitmask_x64(k => tally.is_seen[64 * word + k] != 0)
  }

  while seen.pop() is some(board) {
    Sums { pixels, twice_sum_x, sum_y, left, top, right, bottom } = tally.by_label[board]
    found.push(Shape { board, pixels, left, top, right, bottom, sum_x: twice_sum_x / 2, sum_y })
    tally.by_label[board] = Sums {}
    tally.is_seen[board] = 0
  }

  tally.pixels_done = 0
}
