// A whole match, for the plain versions to work from. Only tests run this, since it keeps eight
// bytes for each board in each frame.
import ../areas { Sighting }
import ../shapes { Board, Screen, Shape }

const off_screen = Sighting { pixels: 0, closeness: 0.0 }

// One board through the match. `sightings` has one for each frame, up to the last that shows it.
pub data Track { sightings: List<Sighting> = [], widest: Int = 0, tallest: Int = 0 }

pub type Footage {
  pub readonly screen: Screen,
  pub readonly frame_count: Size,
  pub readonly tracks: List<Track>,  // by board number
} where tracks.size == 256

pub fn Footage.new(screen: Screen) -> Footage {
  Footage { screen, frame_count: 0, tracks: List.filled(256, Track {}) }
}

pub fn Footage.add_frame(edit self, found: [Shape]) {
  for shape in found {
    sighting = Sighting.of(shape, @screen)
    edit track = @tracks[shape.board]
    track.sightings.grow_to(@frame_count, off_screen)
    track.sightings.push(sighting)
    track.widest = max(track.widest, shape.right - shape.left + 1)
    track.tallest = max(track.tallest, shape.bottom - shape.top + 1)
  }

  @frame_count += 1
}

pub fn Footage.sighting(self, board: Board, frame: Int) -> Sighting {
  @tracks[board].sightings.get(frame) else off_screen
}

// The boards that were ever on screen, in order.
pub fn Footage.boards(self) -> List<Board> {
  var seen = List<Board>()
  for board in 1..=255 {
    if not @tracks[board].sightings.is_empty() { seen.push(board) }
  }

  seen
}
