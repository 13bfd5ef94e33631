import ../helpers { film }

test "each board keeps its size in each frame" {
  filmed = film(["", "303", "1", "13", ""])
  expect filmed.frame_count == 5
  expect filmed.boards() == [1, 3]
  expect List.filled_by(5, frame => filmed.sighting(3, frame).pixels) == [0, 2, 0, 1, 0]
  expect (filmed.tracks[3].widest, filmed.tracks[3].tallest) == (3, 1)
}
