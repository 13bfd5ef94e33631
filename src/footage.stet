// What's kept of a match once its frames are measured: eight bytes for each board in each frame.
import ./shapes { Board, Screen, Shape }

pub data Sighting { pixels: u32, closeness: F32 }

const off_screen = Sighting { pixels: 0, closeness: 0.0 }

// One board through the match. `sightings` has one for each frame, up to the last that shows it.
pub data Track { sightings: List<Sighting> = [], widest: Int = 0, tallest: Int = 0 }

pub type Footage {
  pub readonly screen: Screen,
  pub readonly frame_count: Size,
  pub readonly tracks: List<Track>,  // by board number
} where tracks.size == 256

pub fn Footage.new(screen: Screen) -> Footage {
  Footage { screen, frame_count: 0, tracks: List.filled(256, Track {}) }
}

pub fn Footage.add_frame(edit self, found: [Shape]) {
  for shape in found {
    sighting = Sighting { pixels: u32(shape.pixels), closeness: closeness(shape, @screen) }
    edit track = @tracks[shape.board]
    track.sightings.grow_to(@frame_count, off_screen)
    track.sightings.push(sighting)
    track.widest = max(track.widest, shape.right - shape.left + 1)
    track.tallest = max(track.tallest, shape.bottom - shape.top + 1)
  }

  @frame_count += 1
}

pub fn Footage.sighting(self, board: Board, frame: Int) -> Sighting {
  @tracks[board].sightings.get(frame) else off_screen
}

// The boards that were ever on screen, in order.
pub fn Footage.boards(self) -> List<Board> {
  var seen = List<Board>()
  for board in 1..=255 {
    if not @tracks[board].sightings.is_empty() { seen.push(board) }
  }

  seen
}

// Falls evenly from 1, when the shape's centroid is at the screen's center, to 0 at a corner.
fn closeness(shape: Shape, screen: Screen) -> F32 {
  (half_width, half_height) = (F64(screen.width) / 2.0, F64(screen.height) / 2.0)

  // A pixel's middle is half a pixel past its coordinates.
  x = F64(shape.sum_x) / F64(shape.pixels) + 0.5 - half_width
  y = F64(shape.sum_y) / F64(shape.pixels) + 0.5 - half_height
  F32(1.0 - x.hypot(y) / half_width.hypot(half_height))
}

// The total of some sightings.
pub data Area { pixels: Int = 0, weighted_closeness: F64 = 0.0 }

pub fn Area.add(edit self, sighting: Sighting) {
  @pixels += sighting.pixels
  @weighted_closeness += F64(sighting.pixels) * F64(sighting.closeness)
}

// The mean closeness, in which a larger sighting counts for more.
pub fn Area.closeness(self) -> F64? {
  if @pixels == 0 { none } else { @weighted_closeness / F64(@pixels) }
}
