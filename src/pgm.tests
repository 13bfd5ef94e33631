import sim

// The plain version has all of the input, and reads a header from front to back.
type Plain { bytes: [u8], at: Size = 0 }

fn Plain.byte(edit self) -> u8 {
  byte = @bytes.get(@at) else fail Fault.cut_short
  @at += 1
  byte
}

fn Plain.header_byte(edit self) -> u8 {
  var byte = @byte()
  if byte == '#' {
    while byte is not '\n' | '\r' { byte = @byte() }
  }

  byte
}

fn Plain.number(edit self) -> Int {
  var byte = @header_byte(), number = 0
  while byte.is_space() { byte = @header_byte() }
  while not byte.is_space() {
    digit = byte.to_digit(10) else fail Fault.bad_header
    number = number.checked_mul(10)?.checked_add(digit) else fail Fault.bad_header
    byte = @header_byte()
  }

  number
}

fn Plain.frame(edit self, edit screen: Screen?) -> List<Shape> {
  if @byte() != 'P' or @byte() != '5' or not @header_byte().is_space() { fail Fault.not_pgm }
  width = Side.of(@number()) else fail Fault.bad_size
  height = Side.of(@number()) else fail Fault.bad_size
  max_label = @number()
  if not (1 <= max_label <= 255) { fail Fault.bad_max_label }
  if screen is some(first) and first != Screen { width, height } { fail Fault.resized }
  screen = Screen { width, height }

  pixels = @bytes.slice(@at, @at + width * height) else fail Fault.cut_short
  if pixels.any(label => label > max_label) { fail Fault.label_too_high }
  var meter = Meter.new(width), found = List<Shape>()
  meter.add(pixels)
  meter.end_frame(edit found)
  @at += pixels.size
  found
}

data Outcome { frames: List<List<Shape>> = [], whole_bytes: Int = 0, fault: Fault? = none }

fn plain_decode(bytes: [u8]) -> Outcome {
  var reader = Plain { bytes }, screen: Screen? = none, outcome = Outcome {}
  while reader.at < bytes.size {
    found = reader.frame(edit screen) catch fault { return Outcome { ..outcome, fault } }
    outcome.frames.push(found)
    outcome.whole_bytes = reader.at
  }

  outcome
}

fn fast_decode(bytes: [u8], piece_size: Int) -> Outcome {
  var decoder = Decoder.new(none), outcome = Outcome {}
  for piece in bytes.chunks(piece_size) {
    decoder.add(piece) catch fault { outcome.fault = fault }
    frames = decoder.take_frames()
    for frame in 0..frames.count() { outcome.frames.push(frames.shapes_in(frame)) }
    outcome.whole_bytes = decoder.whole_bytes
    if outcome.fault is not none { return outcome }
  }

  if decoder.is_inside_frame() { outcome.fault = :cut_short }
  outcome
}

fn any_gap() -> Text {
  sim.one_of<Text>([" ", "\n", "\t \r", "#\n", "# 1 #\r", " #x\n\n"])
}

fn any_frame() -> List<u8> {
  width = sim.one_of<Text>(["3", "3", "3", "003", "3", "3", "2"])
  max_label = sim.one_of([35, 80, 255])
  last = sim.one_of<Text>([" ", "\n", "#\r"])
  pixels = List.filled_by(6, _ => sim.one_of<u8>([0, 0, 1, 1, '\n', ' ', '#', '#', 'P']))
  concat(["P5{any_gap()}{width}{any_gap()}2{any_gap()}{max_label}{last}", pixels])
}

test "frames are decoded as the plain version does, however they're cut or damaged" (size: u8) {
  var bytes = List<u8>()
  for _ in 0..=Sim.below(4) { bytes.append(any_frame()) }
  if Sim.below(3) == 0 {
    bytes[Sim.below(bytes.size)] = sim.one_of<u8>("P50 9#\n-".bytes)
  }

  if Sim.below(4) == 0 { bytes.truncate(Sim.below(bytes.size)) }
  expect fast_decode(bytes, 1 + Int(size)) == plain_decode(bytes)
}
