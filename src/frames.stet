// Reads a match's frames from a file or a pipe.
import cores
import io
import ./pgm { Decoder, Fault, Frames, HeaderParser }
import ./shapes { Screen }

pub data Damaged { frame: Int, fault: Fault }  // Frames count from 0.

// Some frames of a match, beginning with frame number `first`.
pub data Batch { screen: Screen, first: Int, frames: read Frames }

// Each read is small enough that its pixels are still in the cache when they're measured.
const read_bytes = 1 << 17
const page_bytes = 4096

// A core takes as many frames at a time as are within both limits, or else just one.
const span_bytes = 1 << 22
const span_frames = 64

type Progress<S> { total: S, frame_count: Int = 0, offset: Int = 0 }

// Adds every frame to the total, in order. Reads standard input if there's no path.
pub fn fold<S: Owned, E: Copy>(
  path: Path?,
  take initial: S,
  add: concurrent fn(edit S, Batch) fails E,
) -> S {
  opened: io.File? = if path is some(named) { io.open(named) } else { io.open_stdin() }
  start = Progress { total: initial }
  done = match opened {
    none => fold_stream(io.stdin(), start, add)
    some(file) if file.stat().kind is :file and file.size() > 0 => fold_file(file, start, add)
    some(file) => fold_stream(file.reader(), start, add)
  }

  if done.frame_count == 0 { fail Damaged { frame: 0, fault: :missing } }
  done.total
}

// What a decoder made of some bytes. A fault comes after all of the frames.
data Decoded { screen: Screen?, frames: Frames, fault: Fault? }

// Returns the frames, for their memory.
fn Progress.add<S, E>(
  edit self,
  take decoded: Decoded,
  add: fn(edit S, Batch) fails E,
) -> ignorable Frames {
  count = decoded.frames.count()
  if count > 0 and decoded.screen is some(screen) {
    add(edit @total, Batch { screen, first: @frame_count, frames: decoded.frames })
    @frame_count += count
  }

  if decoded.fault is some(fault) { fail Damaged { frame: @frame_count, fault } }
  take decoded.frames
}

fn decode(edit decoder: Decoder, piece: [u8], from: Size = 0) -> Fault? {
  proved require decoder.is_ready()

  decoder.add(piece, from) catch fault { return fault }
  none
}

// Measuring takes far less time than a pipe does, so one core is enough.
fn fold_stream<S: Owned, E>(
  take reader: io.Reader,
  take progress: Progress<S>,
  add: fn(edit S, Batch) fails E,
) -> Progress<S> {
  var decoder = Decoder.new(none)
  while reader.fill(1) > 0 {
    invariant decoder.is_ready()

    fault = decode(edit decoder, reader.buffered())
    reader.skip(reader.buffered().size)
    progress.add(Decoded { screen: decoder.screen, frames: decoder.take_frames(), fault }, add)
  }

  if decoder.is_inside_frame() {
    fail Damaged { frame: progress.frame_count, fault: :cut_short }
  }

  progress
}

// A part of a file, from what may be the start of one frame to the start of another.
data Span { start: Int, end: Int }

// Copying the pixels in takes most of the time, so all cores read spans of the file. Headers are
// nearly always of one length, and then the first frame says where all the others start. If that
// guess turns out to be wrong, the rest of the frames are found by hopping from header to header.
fn fold_file<S: Owned, E: Copy>(
  file: io.File,
  take progress: Progress<S>,
  add: concurrent fn(edit S, Batch) fails E,
) -> Progress<S> {
  size = file.size()
  (screen, first_end) = locate(file, 0, size) else return fold_stream(file.reader(), progress, add)
  frames_each = (span_bytes / screen.pixels()).clamp(1, span_frames)
  step = first_end * frames_each
  guessed = List.filled_by(size.ceil_div(step), at => {
    Span { start: at * step, end: min((at + 1) * step, size) }
  })

  progress = fold_spans(file, size, screen, guessed, progress, add)
  if progress.offset < size {
    found = locate_spans(file, progress.offset, size, frames_each)
    progress = fold_spans(file, size, screen, found, progress, add)
  }

  if progress.offset < size { fail file.error(:busy) }  // It changed while it was being read.
  progress
}

// Lists that one core fills and another frees take megabytes to come back into use, so they're
// passed around instead.
locked type SpareFrames { kept: List<Frames> = [] }

port Spares {
  get() -> Frames
  put(take frames: Frames)
}

SpareFrames is Spares {
  fn get(edit self) -> Frames { @kept.pop() else Frames.new() }
  fn put(edit self, take frames: Frames) { @kept.push(frames) }
}

// A span only counts if it starts just where the last whole frame ended.
fn fold_spans<S: Owned, E: Copy>(
  file: io.File,
  size: Int,
  screen: Screen,
  spans: [Span],
  take progress: Progress<S>,
  add: concurrent fn(edit S, Batch) fails E,
) -> Progress<S> {
  with Spares = SpareFrames {} {
    cores.fold(
      spans,
      :in_order,
      progress,
      span => decode_span(file, size, screen, span),
      (edit so_far, take result) => {
        (whole, decoded) = take result
        if whole.start == so_far.offset {
          Spares.put(so_far.add(decoded, add))
          so_far.offset = whole.end
        }
      },
    )
  }
}

// Also returns the part of the span that holds whole frames.
fn decode_span(file: io.File, size: Int, screen: Screen, span: Span) -> (Span, Decoded) {
  var decoder = Decoder.new(screen, Spares.get()), fault: Fault? = none

  // The system copies faster from the start of a page.
  var at = span.start - span.start % page_bytes
  var buffer = List.filled(min(read_bytes, span.end - at), u8(0))
  while at < span.end and fault is none {
    invariant fault is not none or decoder.is_ready()

    count = min(buffer.size, span.end - at)
    if file.read_at(at, edit buffer[..count]) < count { fail file.error(:busy) }
    fault = decode(edit decoder, buffer[..count], max(span.start - at, 0))
    at += count
  }

  if fault is none and span.end == size and decoder.is_inside_frame() { fault = :cut_short }
  whole = Span { start: span.start, end: span.start + decoder.whole_bytes }
  (whole, Decoded { screen, frames: decoder.take_frames(), fault })
}

// If a frame is damaged, the last span runs on from there, and decoding it finds the fault.
fn locate_spans(file: io.File, from: Int, size: Int, frames_each: Int) -> List<Span> {
  var spans = List<Span>(), end = from
  while end < size {
    start = end
    for _ in 0..frames_each { end = locate(file, end, size)?.1 else size }
    spans.push(Span { start, end })
  }

  spans
}

// Returns the size of the frame that starts here, and where it ends, or none if it's damaged.
fn locate(file: io.File, start: Int, size: Int) -> (Screen, Int)? {
  var parser = HeaderParser.new(), buffer = [u8(0); 256], at = start
  while at < size {
    count = file.read_at(at, edit buffer)
    if count == 0 { return none }
    for byte in buffer[..count] {
      at += 1
      header = (parser.add(byte) catch _ { return none }) else continue
      end = at + header.screen.pixels()
      return if end <= size { (header.screen, end) } else { none }
    }
  }

  none
}
