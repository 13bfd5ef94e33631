// Passes each frame of a match to the ledger and the survey.
import ./contracts { Contract, Sponsor }
import ./counting { are_shapes_of, counted, pixels_in, shapes_add_up }
import ./earning { status_of }
import ./frames { Batch, Viewer }
import ./ledger { Ledger }
import ./pgm { Picture, bytes_of }
import ./rotation { Rotation }
import ./shapes { Screen, Shape }
import ./survey { Survey }
import ./timing { Bridge, FrameRate, Milliseconds }

pub data Terms {
  rate: FrameRate,
  slot_length: Milliseconds,
  signed: List<Contract>,
  rotation: Rotation,
  bridge: Bridge,
}

// All that's kept of the frames.
pub type Watched {
  pub readonly played: Ledger,
  pub readonly surveyed: Survey,
  pub readonly pictures: ProofOnly<List<Picture>> = proof_only([]),
}
  // The ledger's frames are these pictures' shapes, each once and in order.
  claim @played.frames.size == @pictures.size, @surveyed.frame_count == @pictures.size
  claim every frame, picture in @pictures {
    picture.screen == @played.screen and picture.has_shapes(@played.frames[frame])
  }

  // The forecast goes by the same clock as the ledger, and allows the same gaps.
  claim @surveyed.rate == @played.rate, @surveyed.bridge == @played.bridge

  // Each board's frames and pixels are what counting one pixel at a time gives.
  claim every board in 1..256 {
    @played.boards[board].frames == @pictures.count(picture => picture.pixels_of(board) > 0)
      and @played.boards[board].area.pixels == @pictures.sum(picture => picture.pixels_of(board))
  }

// So the views that a sponsor's earnings are worked out from can be told from the pixels alone.
pub proof fn views_in_pixels(watched: Watched, sponsor: Sponsor, frame: Size) {
  require sponsor < watched.played.signed.size, frame < watched.pictures.size

  spec played = watched.played
  claim every board in 1..256 {
    played.views(sponsor)[frame][board] == status_of(
      played.rotation.shows(played.rate, board, frame, sponsor),
      watched.pictures[frame].pixels_of(board),
      played.signed[sponsor].min_pixels(played.screen),
    )
  }

  picture = watched.pictures[frame]
  prove every board in 1..256 {
    pixels_in(played.frames[frame], board) == picture.pixels_of(board)
  }
}

pub spec fn Watched.terms(self) -> Terms {
  Terms {
    rate: @played.rate,
    slot_length: @surveyed.slot_length,
    signed: @played.signed,
    rotation: @played.rotation,
    bridge: @played.bridge,
  }
}

fn Watched.new(screen: Screen, terms: Terms) -> Watched {
  claim result.terms() == terms, result.played.screen == screen, result.pictures.is_empty()

  Watched {
    played: Ledger.new(screen, terms.rate, terms.signed, terms.rotation, terms.bridge),
    surveyed: Survey.new(screen, terms.rate, terms.slot_length, terms.signed, terms.bridge),
  }
}

fn Watched.add_frame(edit self, found: [Shape], picture: ProofOnly<Picture>) {
  proved require picture.screen == @played.screen, picture.has_shapes(found)
  claim @pictures == old @pictures + [picture]
  claim @terms() == (old self).terms(), @played.screen == old @played.screen

  // The ledger adds up shapes, and each board's shape has just its pixels.
  prove every board in 1..256 {
    (any shape in found { shape.board == board }) == (picture.pixels_of(board) > 0)
      and pixels_in(found, board) == picture.pixels_of(board)
  } by {
    // No pixel is in two shapes.
    shapes_add_up(found, picture.pixels, picture.screen.width, board)
  }

  @played.add_frame(found)
  @surveyed.add_frame(found)
  @pictures = proof_only(@pictures + [picture])
}

pub fn Watched.into_parts(take self) -> (Ledger, Survey) { (take @played, take @surveyed) }

// The screen's size isn't known until the first frame.
type Watcher { given: Terms, watched: Watched? = none }
  claim if @watched is some(known) { known.terms() == @given and known.pictures.size > 0 }

Watcher is Viewer {
  Terms = Terms

  spec fn terms(self) -> Terms { @given }

  spec fn seen(self) -> [Picture] {
    if @watched is some(known) { known.pictures } else { [] }
  }

  fn add(edit self, batch: Batch) {
    if @watched is none { @watched = Watched.new(batch.screen, @given) }
    edit known = @watched else panic("it was just made")
    for at in 0..batch.frames.count() {
      invariant known.terms() == @given, known.played.screen == batch.screen

      known.add_frame(batch.frames.shapes_in(at), proof_only(batch.frames.pictures[at]))
    }
  }
}

// Reads standard input if there's no path.
pub fn watch(path: Path?, terms: Terms) -> Watched {
  claim if succeeds { result.terms() == terms }
  claim never uses files except [files.read]
  claim before frames.fold<Watcher>(source, _) { source == path }
  claim every contents: List<u8> {
    if succeeds and frames.reads_gave(contents) { bytes_of(result.pictures) == contents }
  }

  watcher = frames.fold(path, Watcher { given: terms })
  watcher.watched else panic("input with no frames is refused")
}
