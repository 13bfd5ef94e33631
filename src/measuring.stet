// Lists the boards in each frame as CSV, and prints the rows as the frames are read.
import io
import ./frames
import ./pgm { Picture }

// Reads standard input if there's no path.
pub fn print_csv(path: Path?) { _ = frames.fold(path, Printer {}) }

// Every Viewer has to name the terms that it was made with, so that `frames.fold` can claim to
// leave them alone. A Printer is made with none.
data NoTerms {}

type Printer { printed: ProofOnly<List<Picture>> = proof_only([]) }

Printer is frames.Viewer {
  Terms = NoTerms

  spec fn terms(self) -> NoTerms { NoTerms {} }
  spec fn seen(self) -> [Picture] { @printed }

  fn add(edit self, batch: frames.Batch) {
    print_shapes(batch)
    @printed = proof_only(@printed + batch.frames.pictures)
  }
}

fn print_shapes(batch: frames.Batch) {
  io.with_stdout(add => {
    if batch.first == 0 {
      add("frame,board,pixels,left,top,right,bottom,sum_x,sum_y\n")
    }

    for at in 0..batch.frames.count() {
      for shape in batch.frames.shapes_in(at) {
        add("{batch.first + at},{shape.board},{shape.pixels},")
        add("{shape.left},{shape.top},{shape.right},{shape.bottom},{shape.sum_x},{shape.sum_y}\n")
      }
    }
  })
}
