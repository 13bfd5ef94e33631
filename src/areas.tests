import sim

fn dot(x: u16, y: u16) -> Shape {
  Shape { board: 1, pixels: 1, left: x, top: y, right: x, bottom: y, sum_x: x, sum_y: y }
}

test "closeness falls from the center to the corners" {
  screen = Screen { width: 1001, height: 501 }
  expect closeness(dot(500, 250), screen) == 1.0
  expect F64(closeness(dot(750, 125), screen)).to_fixed(2) == "0.50"
  expect 0.0 < closeness(dot(each(0, 1000), each(0, 500)), screen) < 0.002
  expect closeness(dot(0, 0), Screen { width: 1, height: 1 }) == 1.0
}

test "a mean closeness is weighted by size" {
  var area = Area {}
  expect area.closeness() is none
  area.add(Sighting { pixels: 3, closeness: 1.0 })
  area.add(Sighting { pixels: 1, closeness: 0.0 })
  expect area.closeness() == 0.75
}

fn plain_closeness(shape: Shape, screen: Screen) -> F32 {
  (half_width, half_height) = (F64(screen.width) / 2.0, F64(screen.height) / 2.0)
  x = F64(shape.sum_x) / F64(shape.pixels) + 0.5 - half_width
  y = F64(shape.sum_y) / F64(shape.pixels) + 0.5 - half_height
  F32(1.0 - x.hypot(y) / half_width.hypot(half_height))
}

test "closeness is the plain version's, to the last bit" (screen: Screen) {
  for _ in 0..100 {
    pixels = 1 + Sim.below(min(screen.pixels(), 1000))
    sum_x = Sim.below(pixels * (screen.width - 1) + 1)
    sum_y = Sim.below(pixels * (screen.height - 1) + 1)
    shape = Shape { ..dot(0, 0), pixels: u32(pixels), sum_x, sum_y }
    expect closeness(shape, screen) == plain_closeness(shape, screen)
  }
}

// Closeness is small there, so an F32 has few spare digits.
test "closeness is the plain version's beside the corners" {
  screen = Screen { width: 65_535, height: each(1, 1080, 65_535) }
  for sum_x in 0..2000 {
    shape = Shape { ..dot(0, 0), pixels: 1000, sum_x }
    expect closeness(shape, screen) == plain_closeness(shape, screen)
  }
}
