// What counting one pixel at a time gives, as claims state it. Nothing here runs.
import ./shapes { Screen, Shape, Side, max_side }

pub spec data Count {
  pixels: Int = 0,
  left: Int = max_side,
  top: Int = max_side,
  right: Int = 0,
  bottom: Int = 0,
  sum_x: Int = 0,
  sum_y: Int = 0,
}

pub spec fn Count.with_pixel(self, x: Int, y: Int) -> Count {
  Count {
    pixels: @pixels + 1,
    left: min(@left, x),
    top: min(@top, y),
    right: max(@right, x),
    bottom: max(@bottom, y),
    sum_x: @sum_x + x,
    sum_y: @sum_y + y,
  }
}

// Counts one board in a frame's pixels, which go row by row.
pub spec fn counted(pixels: [u8], width: Side, board: Int) -> Count {
  claim result.pixels == pixels.count(label => label == board)
  claim result.pixels > 0 or result == Count {}

  if pixels.is_empty() { return Count {} }
  at = pixels.size - 1
  before = counted(pixels[..at], width, board)
  if pixels[at] == board { before.with_pixel(at % width, at / width) } else { before }
}

pub spec fn count_of(shape: Shape) -> Count {
  Shape { pixels, left, top, right, bottom, sum_x, sum_y, .. } = shape
  Count { pixels, left, top, right, bottom, sum_x, sum_y }
}

// The shapes are those of the boards that have pixels, each once and in order of their numbers.
pub spec fn are_shapes_of(found: [Shape], pixels: [u8], width: Side) -> Bool {
  is_by_board(found)
    and (every shape in found { count_of(shape) == counted(pixels, width, shape.board) })
    and every board in 1..256 {
      counted(pixels, width, board).pixels == 0 or any shape in found { shape.board == board }
    }
}

pub spec fn is_by_board(found: [Shape]) -> Bool {
  every later in 0..found.size {
    every at in 0..later { found[at].board < found[later].board }
  }
}

pub spec fn pixels_in(found: [Shape], board: Int) -> Int {
  found.sum(shape => if shape.board == board { shape.pixels } else { 0 })
}

// No shape is off the screen, is larger than it, or has its centroid outside its bounds.
pub proof fn shapes_lie_on_screen(found: [Shape], pixels: [u8], screen: Screen) {
  require are_shapes_of(found, pixels, screen.width), pixels.size == screen.width * screen.height
  claim every shape in found {
    shape.right < screen.width
      and shape.bottom < screen.height
      and shape.pixels <= pixels.size
      and shape.left * shape.pixels <= shape.sum_x <= shape.right * shape.pixels
      and shape.top * shape.pixels <= shape.sum_y <= shape.bottom * shape.pixels
  } by {
    count_is_bounded(pixels, screen.width, screen.height, shape.board)
  }
}

pub proof fn count_is_bounded(pixels: [u8], width: Side, height: Side, board: Int) {
  require pixels.size <= width * height
  decreases pixels.size

  spec count = counted(pixels, width, board)
  claim count.right < width, count.bottom < height, count.pixels <= pixels.size
  claim count.left >= 0, count.top >= 0, count.right >= 0, count.bottom >= 0
  claim count.pixels == 0 or (count.left <= count.right and count.top <= count.bottom)
  claim count.left * count.pixels <= count.sum_x <= count.right * count.pixels
  claim count.top * count.pixels <= count.sum_y <= count.bottom * count.pixels

  if pixels.size > 0 {
    count_is_bounded(pixels[..pixels.size - 1], width, height, board)
  }
}

// A board's one shape has all of its pixels, so adding up the shapes counts none twice.
pub proof fn shapes_add_up(found: [Shape], pixels: [u8], width: Side, board: Int) {
  require are_shapes_of(found, pixels, width), 1 <= board <= 255

  spec own = pixels.count(label => label == board)
  claim (any shape in found { shape.board == board }) == (own > 0)
  claim pixels_in(found, board) == own
}
