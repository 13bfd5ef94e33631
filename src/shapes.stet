// Measures the boards in a frame, 64 pixels at a time.
import masks

// A pixel's label is the number of the board that it shows, or 0 for anything else.
pub type Board = Int where 1 <= it <= 255

pub const max_side = 65_535  // This keeps a frame's count of pixels within 32 bits.
pub type Side = Int where 1 <= it <= max_side
type Coordinate = Int where 0 <= it < max_side

pub data Screen { width: Side, height: Side }

pub fn Screen.pixels(self) -> Int { @width * @height }

// All of one board's pixels in one frame. Coordinates count from 0 at the top left, and the bounds
// are inclusive.
pub data Shape {
  board: Board,
  pixels: Int,
  left: Int,
  top: Int,
  right: Int,
  bottom: Int,
  sum_x: Int,
  sum_y: Int,
}

// Takes a frame a piece at a time, so that the pixels can stay in the processor's cache.
pub type Meter { width: Side, pixels_done: Size, by_label: [Shape; 256] }

const unseen = Shape {
  board: 1,
  pixels: 0,
  left: max_side,
  top: max_side,
  right: 0,
  bottom: 0,
  sum_x: 0,
  sum_y: 0,
}

pub fn Meter.new(width: Side) -> Meter { Meter { width, pixels_done: 0, by_label: [unseen; 256] } }

// Adds the frame's next pixels, which may start and end anywhere in a row.
pub simd fn Meter.add(edit self, piece: [u8]) {
  var at: Size = 0
  while at < piece.size {
    left = @pixels_done % @width
    y = Coordinate.of(@pixels_done / @width) else panic("a frame has at most max_side rows")
    row = piece[at..min(at + @width - left, piece.size)]
    var x: Size = 0
    while x + 64 <= row.size {
      add_block(edit @by_label, row[x..x + 64], left + x, y)
      x += 64
    }

    if x < row.size {
      var padded = [u8(0); 64]
      padded[..row.size - x].copy_from(row[x..])
      add_block(edit @by_label, padded, left + x, y)
    }

    at += row.size
    @pixels_done += row.size
  }
}

// Appends the boards that were seen, in order of their numbers, and starts on the next frame.
pub fn Meter.end_frame(edit self, edit found: List<Shape>) {
  for board in 1..=255 {
    if @by_label[board].pixels > 0 {
      found.push(Shape { ..@by_label[board], board })
      @by_label[board] = unseen
    }
  }

  @pixels_done = 0
}

// One vector comparison finds all of a board's pixels in the block, so this loops once for each
// board there. Most blocks have none.
inline fn add_block(edit by_label: [Shape; 256], block: [u8], x: Coordinate, y: Coordinate) {
  require block.size == 64

  var remaining = masks.bitmask_x64(k => block[k] != 0)
  while remaining != 0 {
    first = masks.first_set_bit(remaining)
    label = block[first]
    lanes = masks.bitmask_x64(k => block[k] == label)
    count = lanes.count_ones()

    edit shape = by_label[label]
    shape.pixels += count
    shape.left = min(shape.left, x + first)
    shape.right = max(shape.right, x + 63 - lanes.leading_zeros())
    shape.top = min(shape.top, y)
    shape.bottom = y
    shape.sum_x += x * count + sum_of_positions(lanes)
    shape.sum_y += y * count
    remaining &= ~lanes
  }
}

// Adds up the positions of the set bits. Each constant picks the positions that have one binary
// digit set, so its count is weighted by that digit.
inline fn sum_of_positions(lanes: u64) -> Int {
  (lanes & 0xaaaa_aaaa_aaaa_aaaa).count_ones()
    + 2 * (lanes & 0xcccc_cccc_cccc_cccc).count_ones()
    + 4 * (lanes & 0xf0f0_f0f0_f0f0_f0f0).count_ones()
    + 8 * (lanes & 0xff00_ff00_ff00_ff00).count_ones()
    + 16 * (lanes & 0xffff_0000_ffff_0000).count_ones()
    + 32 * (lanes & 0xffff_ffff_0000_0000).count_ones()
}
