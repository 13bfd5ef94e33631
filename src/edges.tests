import sim

fn plain_bounds(pixels: [u8]) -> List<u32> {
  List
    .filled_by(pixels.size + 1, at => u32(at))
    .filter(at => at == 0 or at == pixels.size or pixels[at] != pixels[at - 1])
}

fn fast_bounds(pixels: [u8], offset: Size) -> List<u32> {
  var finder = Finder.new(), found: List<u32> = [0]
  finder.start(pixels, offset)
  while found.last() is some(from) and from < pixels.size {
    count = finder.next_batch(pixels, from)
    expect finder.bounds[0] == from
    found.extend(finder.bounds[1..count])
  }

  found
}

const window = window_groups * group

test "a board that ends at or beside a block's, a group's or a window's end" {
  end = block + each(block, group, window, window + group) + each(-1, 0, 1)
  var pixels = List.filled(end + each(0, 1, 2 * group), u8(0))
  pixels[end - each(1, 70)..end].fill(9)
  expect fast_bounds(pixels, 0) == plain_bounds(pixels)
}

test "every pixel is an edge" {
  size = each(1, 2, block, block + 1, max_batch - 1, max_batch, window + 2 * block)
  pixels = List.filled_by(size, at => u8(at % 2))
  expect fast_bounds(pixels, each(0, 1, 63)) == plain_bounds(pixels)
}

test "runs of every length, at every offset" (runs: u8, offset: u8) {
  var pixels = List<u8>()
  for _ in 0..=runs {
    if pixels.size > 2 * window { break }
    pixels.grow_by(1 + Sim.below(sim.one_of([1, 4, 80, 700])), sim.one_of<u8>([0, 0, 1, 128, 255]))
  }

  expect fast_bounds(pixels, offset) == plain_bounds(pixels)
}
