fn dot(x: Int, y: Int) -> Shape {
  Shape { board: 1, pixels: 1, left: x, top: y, right: x, bottom: y, sum_x: x, sum_y: y }
}

test "closeness falls from the center to the corners" {
  screen = Screen { width: 1001, height: 501 }
  expect closeness(dot(500, 250), screen) == 1.0
  expect F64(closeness(dot(750, 125), screen)).to_fixed(2) == "0.50"
  expect 0.0 < closeness(dot(each(0, 1000), each(0, 500)), screen) < 0.002
  expect closeness(dot(0, 0), Screen { width: 1, height: 1 }) == 1.0
}

test "a mean closeness is weighted by size" {
  var area = Area {}
  expect area.closeness() is none
  area.add(Sighting { pixels: 3, closeness: 1.0 })
  area.add(Sighting { pixels: 1, closeness: 0.0 })
  expect area.closeness() == 0.75
}
