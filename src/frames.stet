// Reads a match's frames from a file or a pipe.
import cores
import io
import system
import ./pgm { Decoder, Fault, Frames, HeaderParser, Picture, bytes_of }
import ./shapes { Screen }

pub data Damaged { frame: Int, fault: Fault }  // Frames count from 0.

// Some frames of a match, beginning with frame number `first`.
pub data Batch { screen: Screen, first: Int, frames: read Frames }

// Each read is small enough that its pixels are still in the cache when they're measured.
const read_bytes = 1 << 17
const page_bytes = 4096

// A core takes as many frames at a time as are within both limits, or else just one.
const span_bytes = 1 << 22
const span_frames = 64

// Whatever is done with a match's frames.
pub trait Viewer: Owned {
  type Terms

  spec terms(self) -> Self.Terms  // what it was made with
  spec seen(self) -> [Picture]

  add(edit self, batch: Batch) fails io.Error
    proved require batch.first == @seen().size, batch.frames.pictures.size > 0
    proved require every picture in @seen() + batch.frames.pictures {
      picture.screen == batch.screen
    }
    claim @seen()
      == if succeeds { (old self).seen() + batch.frames.pictures } else { (old self).seen() }
    claim identical(@terms(), (old self).terms())
}

type Progress<V: Viewer> {
  viewer: V,
  screen: Screen? = none,
  frame_count: Int = 0,
  offset: Int = 0,
}
  claim @frame_count == @viewer.seen().size, @offset == bytes_of(@viewer.seen()).size
  claim every picture in @viewer.seen() { @screen == picture.screen }

spec fn Progress.bytes<V: Viewer>(self) -> [u8] { bytes_of(@viewer.seen()) }

// Every read so far, of whichever file or stream, agreed with these bytes.
pub spec fn reads_gave(contents: [u8]) -> Bool {
  every name: Text { io.holds(name, contents) }
}

// Shows the viewer every frame, in order. Reads standard input if there's no path.
pub fn fold<V: Viewer>(path: Path?, take viewer: V) -> V {
  proved require viewer.seen().is_empty()
  claim if succeeds {
    identical(result.terms(), viewer.terms()) and result.seen().size > 0
  }

  // If the input doesn't change meanwhile, the pictures that were seen are just its bytes, however
  // it was cut into pieces and spans.
  claim never uses files except [files.read]
  claim before io.open(named) { path == named }
  claim if path is not none { io.open_stdin never called and io.stdin never called }
  claim every contents: List<u8> {
    if succeeds and reads_gave(contents) { bytes_of(result.seen()) == contents }
  }

  opened: io.File? = if path is some(named) { io.open(named) } else { io.open_stdin() }
  start = Progress { viewer }
  spec var name: Text = if opened is some(file) { file.name } else { "" }
  done = match opened {
    none => {
      reader = io.stdin()
      spec name = reader.name
      fold_stream(reader, start)
    }
    some(file) if file.stat().kind is :file and file.size() > 0 => fold_file(file, start)
    some(file) => fold_stream(file.reader(), start)
  }

  // Each way of reading took in the whole of its input.
  prove every contents: List<u8> {
    if io.holds(name, contents) { done.bytes() == contents }
  }

  prove every contents: List<u8> {
    if reads_gave(contents) { io.holds(name, contents) }
  }

  if done.frame_count == 0 { fail Damaged { frame: 0, fault: :missing } }
  done.viewer
}

// Whether this is a file that begins as frames do. A pipe or a terminal is left unread. A file that
// may not be read can't be this run's frames, so that's no failure here, unlike in `season.is_in`.
pub fn are_in(path: Path) -> Bool {
  if io.stat(path)?.kind != :file { return false }
  file = io.open(path) catch io.Error { reason: :denied, .. } { return false }
  file.read_exact(0, 2) == "P5".bytes
}

// What a decoder made of the input from `start` to `end`. A fault comes after all of the frames.
type Decoded { start: Int, end: Int, screen: Screen?, frames: Frames, fault: Fault? }
  claim @end - @start == bytes_of(@frames.pictures).size
  claim every picture in @frames.pictures { @screen == picture.screen }

// Returns the frames, for their memory.
fn Progress.add<V: Viewer>(edit self, take decoded: Decoded) -> ignorable Frames {
  proved require decoded.start == @offset
  claim if succeeds {
    decoded.fault is none and @bytes() == (old self).bytes() + bytes_of(decoded.frames.pictures)
  }

  claim identical(@viewer.terms(), (old @viewer).terms())

  count = decoded.frames.count()
  if count > 0 {
    screen = decoded.screen else panic("a frame has a size")
    if @screen is some(first) and screen != first { panic("every decoder is told the first size") }
    @viewer.add(Batch { screen, first: @frame_count, frames: decoded.frames })
    (@screen, @frame_count, @offset) = (screen, @frame_count + count, decoded.end)
  }

  if decoded.fault is some(fault) { fail Damaged { frame: @frame_count, fault } }
  take decoded.frames
}

fn decode(edit decoder: Decoder, piece: [u8], from: Size = 0) -> Fault? {
  proved require decoder.is_ready()

  decoder.add(piece, from) catch fault { return fault }
  none
}

// Measuring takes far less time than a pipe does, so one core is enough.
fn fold_stream<V: Viewer>(take reader: io.Reader, take progress: Progress<V>) -> Progress<V> {
  proved require progress.viewer.seen().is_empty()
  claim if succeeds { identical(result.viewer.terms(), progress.viewer.terms()) }

  // The frames are all of the input, from where the reader was.
  claim every contents: List<u8> {
    if succeeds and reader.end == system.no_limit and io.holds(reader.name, contents) {
      result.bytes() == contents[min(reader.position(), contents.size)..]
    }
  }

  spec (name, start, end, terms) =
    (reader.name, reader.position(), reader.end, progress.viewer.terms())
  var decoder = Decoder.new(none)
  while reader.fill(1) > 0 {
    invariant decoder.is_ready(),
      decoder.measured.pictures.is_empty(),
      decoder.whole_bytes == progress.offset
    invariant reader.name == name, reader.end == end, identical(progress.viewer.terms(), terms)
    invariant start <= reader.position()
    invariant every contents: List<u8> {
      if end == system.no_limit and io.holds(name, contents) and start < reader.position() {
        reader.position() <= contents.size
          and progress.bytes() + decoder.pending() == contents[start..reader.position()]
      }
    }

    invariant start < reader.position() or (progress.bytes() + decoder.pending()).is_empty()

    fault = decode(edit decoder, reader.buffered())
    reader.skip(reader.buffered().size)
    frames = decoder.take_frames()
    progress.add(Decoded {
      start: progress.offset,
      end: decoder.whole_bytes,
      screen: decoder.screen,
      frames,
      fault,
    })
  }

  if decoder.is_inside_frame() {
    fail Damaged { frame: progress.frame_count, fault: :cut_short }
  }

  progress
}

// A part of a file, from what may be the start of one frame to the start of another.
data Span { start: Size, end: Size }

// Copying the pixels in takes most of the time, so all cores read spans of the file. Headers are
// nearly always of one length, and then the first frame says where all the others start. If that
// guess turns out to be wrong, the rest of the frames are found by hopping from header to header.
fn fold_file<V: Viewer>(file: io.File, take progress: Progress<V>) -> Progress<V> {
  proved require progress.viewer.seen().is_empty()
  claim if succeeds { identical(result.viewer.terms(), progress.viewer.terms()) }
  claim every contents: List<u8> {
    if succeeds and io.holds(file.name, contents) { result.bytes() == contents }
  }

  size = file.size()
  (screen, first_end) = locate(file, 0, size) else return fold_stream(file.reader(), progress)
  frames_each = (span_bytes / screen.pixels()).clamp(1, span_frames)
  step = first_end * frames_each
  guessed = List.filled_by(size.ceil_div(step), at => {
    Span { start: at * step, end: min((at + 1) * step, size) }
  })

  progress = fold_spans(file, size, screen, guessed, progress)
  if progress.offset < size {
    found = locate_spans(file, progress.offset, size, frames_each)
    progress = fold_spans(file, size, screen, found, progress)
  }

  if progress.offset < size { fail file.error(:busy) }  // It changed while it was being read.
  progress
}

// Lists that one core fills and another frees take megabytes to come back into use, so they're
// passed around instead.
locked type SpareFrames { kept: List<Frames> = [] }

port Spares {
  get() -> Frames
  put(take frames: Frames)
}

SpareFrames is Spares {
  fn get(edit self) -> Frames { @kept.pop() else Frames.new() }
  fn put(edit self, take frames: Frames) { @kept.push(frames) }
}

// A span only counts if it starts just where the last whole frame ended.
fn fold_spans<V: Viewer>(
  file: io.File,
  size: Int,
  screen: Screen,
  spans: [Span],
  take progress: Progress<V>,
) -> Progress<V> {
  claim if succeeds { identical(result.viewer.terms(), progress.viewer.terms()) }
  claim every contents: List<u8> {
    if succeeds and io.holds(file.name, contents) and progress.bytes().is_prefix_of(contents) {
      result.bytes().is_prefix_of(contents)
    }
  }

  with Spares = SpareFrames {} {
    cores.fold(
      spans,
      :in_order,
      progress,
      span => decode_span(file, size, screen, span),
      (edit so_far, take decoded) => {
        if decoded.start == so_far.offset { Spares.put(so_far.add(decoded)) }
      },
    )
  }
}

// The result ends with the span's last whole frame.
fn decode_span(file: io.File, size: Int, screen: Screen, span: Span) -> Decoded {
  claim every contents: List<u8> {
    if succeeds
        and io.holds(file.name, contents)
        and result.fault is none
        and result.start < result.end {
      appears_at(contents, bytes_of(result.frames.pictures), result.start)
    }
  }

  var decoder = Decoder.new(screen, Spares.get()), fault: Fault? = none

  // The system copies faster from the start of a page.
  var at = span.start - span.start % page_bytes
  var buffer = List.filled(min(read_bytes, span.end - at), u8(0))
  while at < span.end and fault is none {
    invariant decoder.taken_bytes() == 0, decoder.screen == screen
    invariant fault is not none
      or (decoder.is_ready() and decoder.held().size == max(at - span.start, 0))
    invariant every contents: List<u8> {
      if io.holds(file.name, contents) and fault is none and at > span.start {
        at <= contents.size and decoder.held() == contents[span.start..at]
      }
    }

    count = min(buffer.size, span.end - at)
    if file.read_at(at, edit buffer[..count]) < count { fail file.error(:busy) }
    fault = decode(edit decoder, buffer[..count], max(span.start - at, 0))
    at += count
  }

  if fault is none and span.end == size and decoder.is_inside_frame() { fault = :cut_short }
  end = span.start + decoder.whole_bytes
  Decoded { start: span.start, end, screen, frames: decoder.take_frames(), fault }
}

// If a frame is damaged, the last span runs on from there, and decoding it finds the fault.
fn locate_spans(file: io.File, from: Int, size: Int, frames_each: Int) -> List<Span> {
  var spans = List<Span>(), end = from
  while end < size {
    start = end
    for _ in 0..frames_each { end = locate(file, end, size)?.1 else size }
    spans.push(Span { start, end })
  }

  spans
}

// Returns the size of the frame that starts here, and where it ends, or none if it's damaged.
fn locate(file: io.File, start: Int, size: Int) -> (Screen, Int)? {
  var parser = HeaderParser.new(), buffer = [u8(0); 256], at = start
  while at < size {
    count = file.read_at(at, edit buffer)
    if count == 0 { return none }
    for byte in buffer[..count] {
      at += 1
      header = (parser.add(byte) catch _ { return none }) else continue
      end = at + header.screen.pixels()
      return if end <= size { (header.screen, end) } else { none }
    }
  }

  none
}
