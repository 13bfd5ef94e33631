// The plain version, which looks at one pixel at a time.
fn plain_shapes(pixels: [u8], width: Side) -> List<Shape> {
  var points = Map<Int, List<(Int, Int)>>()
  for at, label in pixels {
    if label != 0 {
      points.get_or_insert(label, []).push((at % width, at / width))
    }
  }

  points.keys().sorted().map(board => {
    own = points.get(board) else panic("it's one of the keys")
    xs = own.map(point => point.0).sorted()
    ys = own.map(point => point.1).sorted()
    Shape {
      board,
      pixels: u32(own.size),
      left: u16(xs[0]),
      top: u16(ys[0]),
      right: u16(xs[xs.size - 1]),
      bottom: u16(ys[ys.size - 1]),
      sum_x: xs.sum(),
      sum_y: ys.sum(),
    }
  })
}

fn fast_shapes(pixels: [u8], width: Side, piece_size: Side = max_side) -> List<Shape> {
  var meter = Meter.new(width), found = List<Shape>()
  for piece in pixels.chunks(piece_size) { meter.add(piece) }
  meter.end_frame(edit found)
  found
}

test "a small frame, worked out by hand" {
  pixels: List<u8> = [0, 7, 7, 0, 2, 0, 7, 0, 0, 0, 0, 7]
  expect fast_shapes(pixels, 4) == [
    Shape { board: 2, pixels: 1, left: 0, top: 1, right: 0, bottom: 1, sum_x: 0, sum_y: 1 },
    Shape { board: 7, pixels: 4, left: 1, top: 0, right: 3, bottom: 2, sum_x: 8, sum_y: 3 },
  ]
}

test "a frame with no boards" { expect fast_shapes([u8(0); 200], 100).is_empty() }

test "a lone pixel is found in every lane, and in the padded end of a row" {
  var pixels = [u8(0); 300]
  pixels[each(0..300)] = 255
  expect fast_shapes(pixels, 150) == plain_shapes(pixels, 150)
}

test "every label at once, at widths around a block's" {
  width = each(1, 63, 64, 65, 127, 128, 129, 257)
  pixels = List.filled_by(width * 9, at => u8(at * 7 % 256))
  expect fast_shapes(pixels, width, 2 * width) == plain_shapes(pixels, width)
}

test "the widest and the tallest frame" {
  pixels = List.filled(max_side, u8(3))
  width = each(1, max_side)
  expect fast_shapes(pixels, width) == plain_shapes(pixels, width)
}

// Few labels, so that a board often comes back within a block.
table Paint | label: u8 {
  grass     | 0
  low       | 1
  high      | 128
  last      | 255
}

type Width = Int where 1 <= it <= 200
type Rows = Int where 1 <= it <= 4
type Piece = Int where 1 <= it <= 800

test "runs of labels match the plain version" (
  runs: List<(Paint, u8)>,
  width: Width,
  piece: Piece,
) {
  var pixels = List<u8>()
  for (paint, length) in runs { pixels.grow_by(length, paint.label) }
  pixels.truncate(width * max_side)  // A taller frame is refused at its header.
  pixels.grow_to(pixels.size.round_up(width), 0)
  expect fast_shapes(pixels, width, piece) == plain_shapes(pixels, width)
}

test "noise matches the plain version" (noise: List<u8>, width: Width, height: Rows, piece: Piece) {
  if noise.is_empty() { return }
  pixels = List.filled_by(width * height, at => noise[at % noise.size])
  expect fast_shapes(pixels, width, piece) == plain_shapes(pixels, width)
}

test "a frame leaves nothing behind for the next" (
  first: List<u8>,
  second: List<u8>,
  width: Width,
) {
  var meter = Meter.new(width), found = List<Shape>()
  for pixels in [first, second] {
    meter.add(pixels)
    meter.end_frame(edit found)
  }

  expect found == plain_shapes(first, width) + plain_shapes(second, width)
}

test "a run is placed exactly, anywhere in the largest frames" (width: Side, row: u16, x: u16) {
  (y, left) = (row % max_side, x % u16(width))
  var meter = Meter.new(width), found = List<Shape>()
  meter.sums.pixels_done = u32(width * y + left)
  meter.add([7])
  meter.end_frame(edit found)
  expect found
    == [Shape { board: 7, pixels: 1, left, top: y, right: left, bottom: y, sum_x: left, sum_y: y }]
}
