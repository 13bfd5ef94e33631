// Parses binary PGM pictures, one after another, and measures them as their bytes arrive.
part proofs/pgm

import ./counting { are_shapes_of, counted }
import ./shapes { Meter, Screen, Shape, Side }

pub table Fault  | message: LogLine {
  missing        | "there are no frames"
  not_pgm        | "it isn't a binary PGM picture, which begins with P5"
  bad_header     | "its header should have a width, a height and a largest label"
  bad_size       | "its width and height must be from 1 to 65535"
  bad_max_label  | "its largest label must be from 1 to 255"
  label_too_high | "it has a label above the largest that its header allows"
  resized        | "its size isn't the first frame's"
  cut_short      | "it's cut short"
}

pub data Header { screen: Screen, max_label: Int }

// The part of a header that comes next.
type Part = letter_p | digit_5 | space | width | height(Side) | max_label(Screen)

pub type HeaderParser { part: Part = :letter_p, number: Int? = none, is_in_comment: Bool = false }

pub fn HeaderParser.new() -> HeaderParser { HeaderParser {} }

// Takes a header's next byte, and returns the header if that was its last. Just one space follows
// the last number, since the first pixel may look like another.
pub fn HeaderParser.add(edit self, byte: u8) -> Header? {
  if @part is :letter_p | :digit_5 {
    if byte != (if @part is :letter_p { 'P' } else { '5' }) { fail Fault.not_pgm }
    @part = if @part is :letter_p { :digit_5 } else { :space }
    return none
  }

  // A comment runs from # to the end of its line, and counts as that line ending.
  @is_in_comment = if @is_in_comment { byte is not '\n' | '\r' } else { byte == '#' }
  if @is_in_comment { return none }

  if @part is :space {
    if not byte.is_space() { fail Fault.not_pgm }
    @part = :width
    return none
  }

  if not byte.is_space() {
    digit = byte.to_digit(10) else fail Fault.bad_header
    @number = (@number else 0).checked_mul(10)?.checked_add(digit) else fail Fault.bad_header
    return none
  }

  @end_number(try @number.take())
}

fn HeaderParser.end_number(edit self, number: Int) -> Header? {
  if @part is :max_label(screen) {
    if not (1 <= number <= 255) { fail Fault.bad_max_label }
    header = Header { screen, max_label: number }
    @part = :letter_p
    return header
  }

  side = Side.of(number) else fail Fault.bad_size
  @part = if @part is :height(width) {
    :max_label(Screen { width, height: side })
  } else {
    :height(side)
  }

  none
}

// What the start of a header has said. `number` is the one whose digits haven't ended yet.
spec data Fields {
  numbers: List<Int> = [],
  number: Int? = none,
  has_space: Bool = false,
  is_in_comment: Bool = false,
}

// It's none unless the bytes are the start of a header, or just a whole one.
spec fn fields_of(bytes: [u8]) -> Fields? {
  if bytes.size <= 2 {
    return if bytes.is_prefix_of("P5") { Fields {} } else { none }
  }

  (before, byte) = (try fields_of(bytes[..bytes.size - 1]), bytes[bytes.size - 1])
  if before.numbers.size == 3 { return none }
  if byte == '#' or (before.is_in_comment and byte is not '\n' | '\r') {
    Fields { ..before, is_in_comment: true }
  } else if byte.is_space() {
    Fields {
      numbers: before.numbers + if before.number is some(last) { [last] } else { [] },
      has_space: true,
    }
  } else if before.has_space and byte is '0'..='9' {
    Fields { ..before, number: 10 * (before.number else 0) + byte - '0' }
  } else {
    none
  }
}

spec fn numbers_in(header: [u8]) -> [Int] {
  if fields_of(header) is some(fields) { fields.numbers } else { [] }
}

// A frame as the input has it.
pub spec data Picture { screen: Screen, header: List<u8>, pixels: List<u8> }

pub spec fn Picture.is_valid(self) -> Bool {
  numbers_in(@header) is [width, height, max_label]
    and width == @screen.width
    and height == @screen.height
    and 1 <= max_label <= 255
    and @pixels.size == @screen.width * @screen.height
    and every label in @pixels { label <= max_label }
}

pub spec fn Picture.pixels_of(self, board: Int) -> Int { @pixels.count(label => label == board) }

pub spec fn Picture.has_shapes(self, found: [Shape]) -> Bool {
  opaque

  @is_valid() and are_shapes_of(found, @pixels, @screen.width)
}

pub spec fn bytes_of(pictures: [Picture]) -> [u8] {
  pictures.flat_map(picture => picture.header + picture.pixels)
}

// Some frames in a row. Their shapes share one list, and `ends` says where each frame's stop.
pub type Frames {
  shapes: List<Shape> = [],
  ends: List<Size> = [],
  pub readonly pictures: ProofOnly<List<Picture>> = proof_only([]),
}
  claim @pictures.size == @ends.size, @shapes.size == start_of(@ends, @ends.size)
  claim every frame, end in @ends {
    start_of(@ends, frame) <= end <= @shapes.size
      and @pictures[frame].has_shapes(@shapes[start_of(@ends, frame)..end])
  }

spec fn start_of(ends: [Size], frame: Int) -> Int { ends.get(frame - 1) else 0 }

pub fn Frames.new() -> Frames { Frames {} }

pub fn Frames.count(self) -> Size {
  claim result == @pictures.size

  @ends.size
}

// The boards in one frame, in order of their numbers.
pub fn Frames.shapes_in(self, frame: Size) -> [Shape] {
  require frame < @count()
  claim @pictures[frame].has_shapes(result)

  @shapes[(if frame == 0 { 0 } else { @ends[frame - 1] })..@ends[frame]]
}

// Adds the frame that the meter has just been through.
fn Frames.add(edit self, edit meter: Meter, max_label: Int, picture: ProofOnly<Picture>) {
  proved require picture.pixels == meter.pixels, picture.screen.width == meter.width()
  proved require picture.pixels.size == picture.screen.width * picture.screen.height
  proved require 1 <= max_label <= 255,
    numbers_in(picture.header) == [picture.screen.width, picture.screen.height, max_label]
  claim @pictures == if succeeds { old @pictures + [picture] } else { old @pictures }
  claim meter.pixels.is_empty()

  start = @shapes.size
  meter.end_frame(edit @shapes)
  proof last_shape_is_highest(@shapes[start..], picture.pixels, picture.screen.width)
  if @shapes[start..].last() is some(highest) and highest.board > max_label {
    @shapes.truncate(start)
    fail Fault.label_too_high
  }

  @ends.push(@shapes.size)
  @pictures = proof_only(@pictures + [picture])
}

pub type Decoder {
  pub readonly screen: Screen?,
  pub readonly whole_bytes: Int = 0,  // in the frames that have been measured
  partial_bytes: Int = 0,             // in the frame after those
  parser: HeaderParser = HeaderParser {},
  header: ProofOnly<List<u8>> = proof_only([]),  // of that frame, so far
  max_label: u8 = 0,
  pixels_left: Int = 0,
  meter: Meter = Meter.new(1),
  pub readonly measured: Frames = Frames {},
}
  // All the frames are of one size.
  claim every picture in @measured.pictures { @screen == picture.screen }
  claim every method { old @screen is none or @screen == old @screen }

// `screen` is the size of the earlier frames, if there were any. Only the memory of `spare` is
// used.
pub fn Decoder.new(screen: Screen?, take spare: Frames = Frames {}) -> Decoder {
  claim result.is_ready(), result.pending().is_empty(), result.measured.pictures.is_empty()
  claim result.screen == screen, result.whole_bytes == 0

  spare.shapes.clear()
  spare.ends.clear()
  spare.pictures = proof_only([])
  Decoder { screen, measured: spare }
}

// All the bytes that have been added, apart from the frames that were taken.
pub spec fn Decoder.held(self) -> [u8] { bytes_of(@measured.pictures) + @pending() }

pub spec fn Decoder.taken_bytes(self) -> Int { @whole_bytes - bytes_of(@measured.pictures).size }

// Takes the next bytes, which are `piece[from..]` and may be cut anywhere. The frames before a
// fault are kept.
pub fn Decoder.add(edit self, piece: [u8], from: Size = 0) {
  require from <= piece.size
  proved require @is_ready()

  // No byte is lost, repeated or moved.
  claim if succeeds { @is_ready() and @held() == (old self).held() + piece[from..] }
  claim @taken_bytes() == (old self).taken_bytes()

  var at = from
  while at < piece.size {
    invariant from <= at <= piece.size, @is_ready(), @held() == (old self).held() + piece[from..at]
    invariant @taken_bytes() == (old self).taken_bytes(),
      old @screen is none or @screen == old @screen

    if @pixels_left == 0 {
      @add_to_header(piece[at])
      at += 1
    } else {
      size = min(@pixels_left, piece.size - at)
      @add_pixels(piece[at..at + size], at)
      at += size
    }
  }
}

inline fn Decoder.add_to_header(edit self, byte: u8) {
  proved require @is_ready(), @pixels_left == 0
  claim if succeeds { @is_ready() and @held() == (old self).held() + [byte] }

  if @parser.add(byte) is some(header) {
    if @screen is some(first) and header.screen != first { fail Fault.resized }
    @meter.set_width(header.screen.width)
    @screen = header.screen
    @max_label = u8(header.max_label)
    @pixels_left = header.screen.pixels()
  }

  @partial_bytes += 1
  @header = proof_only(@header + [byte])
}

inline fn Decoder.add_pixels(edit self, pixels: [u8], offset: Size) {
  proved require @is_ready(), 0 < pixels.size <= @pixels_left
  claim if succeeds { @is_ready() and @held() == (old self).held() + pixels }
  claim @taken_bytes() == (old self).taken_bytes()

  @meter.add(pixels, offset)
  @pixels_left -= pixels.size
  @partial_bytes += pixels.size
  if @pixels_left > 0 { return }

  spec picture = Picture { screen: @screen else never, header: @header, pixels: @meter.pixels }
  @measured.add(edit @meter, @max_label, proof_only(picture))
  @whole_bytes += replace(edit @partial_bytes, 0)
  @header = proof_only([])
}

pub fn Decoder.is_inside_frame(self) -> Bool {
  claim if @is_ready() { result == not @pending().is_empty() }

  @partial_bytes > 0
}

// Returns the frames that have been measured since the last call.
pub fn Decoder.take_frames(edit self) -> Frames {
  claim result.pictures == old @measured.pictures, @measured.pictures.is_empty()
  claim @pending() == (old self).pending(), @is_ready() == (old self).is_ready()

  replace(edit @measured, Frames {})
}
