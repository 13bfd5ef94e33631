// Parses binary PGM pictures, one after another, and measures them as their bytes arrive.
import ./shapes { Meter, Screen, Shape, Side }

pub table Fault  | message: LogLine {
  missing        | "there are no frames"
  not_pgm        | "it isn't a binary PGM picture, which begins with P5"
  bad_header     | "its header should have a width, a height and a largest label"
  bad_size       | "its width and height must be from 1 to 65535"
  bad_max_label  | "its largest label must be from 1 to 255"
  label_too_high | "it has a label above the largest that its header allows"
  resized        | "its size isn't the first frame's"
  cut_short      | "it's cut short"
}

pub data Header { screen: Screen, max_label: Int }

// The part of a header that comes next.
type Part = letter_p | digit_5 | space | width | height(Side) | max_label(Screen)

pub type HeaderParser { part: Part = :letter_p, number: Int? = none, is_in_comment: Bool = false }

pub fn HeaderParser.new() -> HeaderParser { HeaderParser {} }

// Takes a header's next byte, and returns the header if that was its last. Just one space follows
// the last number, since the first pixel may look like another.
pub fn HeaderParser.add(edit self, byte: u8) -> Header? {
  if @part is :letter_p | :digit_5 {
    if byte != (if @part is :letter_p { 'P' } else { '5' }) { fail Fault.not_pgm }
    @part = if @part is :letter_p { :digit_5 } else { :space }
    return none
  }

  // A comment runs from # to the end of its line, and counts as that line ending.
  @is_in_comment = if @is_in_comment { byte is not '\n' | '\r' } else { byte == '#' }
  if @is_in_comment { return none }

  if @part is :space {
    if not byte.is_space() { fail Fault.not_pgm }
    @part = :width
    return none
  }

  if not byte.is_space() {
    digit = byte.to_digit(10) else fail Fault.bad_header
    @number = (@number else 0).checked_mul(10)?.checked_add(digit) else fail Fault.bad_header
    return none
  }

  @end_number(try @number.take())
}

fn HeaderParser.end_number(edit self, number: Int) -> Header? {
  if @part is :max_label(screen) {
    if not (1 <= number <= 255) { fail Fault.bad_max_label }
    header = Header { screen, max_label: number }
    @part = :letter_p
    return header
  }

  side = Side.of(number) else fail Fault.bad_size
  @part = if @part is :height(width) {
    :max_label(Screen { width, height: side })
  } else {
    :height(side)
  }

  none
}

// Some frames in a row. Their shapes share one list, and `ends` says where each frame's stop.
pub type Frames { shapes: List<Shape> = [], ends: List<Size> = [] }

pub fn Frames.new() -> Frames { Frames {} }

pub fn Frames.count(self) -> Size { @ends.size }

// The boards in one frame, in order of their numbers.
pub fn Frames.shapes_in(self, frame: Size) -> [Shape] {
  @shapes[(if frame == 0 { 0 } else { @ends[frame - 1] })..@ends[frame]]
}

pub type Decoder {
  pub readonly screen: Screen?,
  pub readonly whole_bytes: Int = 0,  // in the frames that have been measured
  partial_bytes: Int = 0,             // in the frame after those
  parser: HeaderParser = HeaderParser {},
  max_label: Int = 0,
  pixels_left: Int = 0,
  meter: Meter = Meter.new(1),
  measured: Frames = Frames {},
}

// `screen` is the size of the earlier frames, if there were any. Only the memory of `spare` is
// used.
pub fn Decoder.new(screen: Screen?, take spare: Frames = Frames {}) -> Decoder {
  spare.shapes.clear()
  spare.ends.clear()
  Decoder { screen, measured: spare }
}

// Takes the next bytes, which are `piece[from..]` and may be cut anywhere. The frames before a
// fault are kept.
pub fn Decoder.add(edit self, piece: [u8], from: Size = 0) {
  var at = from
  while at < piece.size {
    if @pixels_left == 0 {
      if @parser.add(piece[at]) is some(header) { @begin_frame(header) }
      @partial_bytes += 1
      at += 1
      continue
    }

    size = min(@pixels_left, piece.size - at)
    @meter.add(piece[at..at + size], at)
    @pixels_left -= size
    @partial_bytes += size
    at += size
    if @pixels_left == 0 { @end_frame() }
  }
}

fn Decoder.begin_frame(edit self, header: Header) {
  if @screen is some(first) and header.screen != first { fail Fault.resized }
  @meter.set_width(header.screen.width)
  @screen = header.screen
  @max_label = header.max_label
  @pixels_left = header.screen.pixels()
}

fn Decoder.end_frame(edit self) {
  start = @measured.shapes.size
  @meter.end_frame(edit @measured.shapes)
  if @measured.shapes[start..].last() is some(highest) and highest.board > @max_label {
    fail Fault.label_too_high
  }

  @measured.ends.push(@measured.shapes.size)
  @whole_bytes += replace(edit @partial_bytes, 0)
}

pub fn Decoder.is_inside_frame(self) -> Bool { @partial_bytes > 0 }

// Returns the frames that have been measured since the last call.
pub fn Decoder.take_frames(edit self) -> Frames { replace(edit @measured, Frames {}) }
