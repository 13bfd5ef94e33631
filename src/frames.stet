// Reads a match's frames, which are binary PGM pictures, one after another.
import cores
import io
import ./shapes { Meter, Screen, Shape, Side }

pub table Fault  | message: LogLine {
  missing        | "there are no frames"
  not_pgm        | "it isn't a binary PGM picture, which begins with P5"
  bad_header     | "its header should have a width, a height and a largest label"
  bad_size       | "its width and height must be from 1 to 65535"
  bad_max_label  | "its largest label must be from 1 to 255"
  label_too_high | "it has a label above the largest that its header allows"
  resized        | "its size isn't the first frame's"
  cut_short      | "it's cut short"
}

pub data Damaged { frame: Int, fault: Fault }  // Frames count from 0.

data Header { screen: Screen, max_label: Int }

// A band is small enough to stay in the cache, and holds at least one of the widest rows.
const band_bytes = 1 << 16

const frames_per_batch = 256

// Passes each frame's boards to `visit`, in order. Reads standard input if there's no path.
pub fn each_frame<E>(path: Path?, visit: fn(Screen, [Shape]) fails E) {
  var frame = 0
  each_measured(path, (screen, found) => {
    visit(screen, found)
    frame += 1
  }) catch Fault(fault) {
    fail Damaged { frame, fault }
  }

  if frame == 0 { fail Damaged { frame, fault: :missing } }
}

fn each_measured<E>(path: Path?, visit: fn(Screen, [Shape]) fails E) {
  named = path else return each_in_stream(io.stdin(), visit)
  file = io.open(named)
  if file.stat().kind is :file {
    each_in_file(file, visit)
  } else {
    each_in_stream(file.reader(), visit)
  }
}

fn each_in_stream<E>(take reader: io.Reader, visit: fn(Screen, [Shape]) fails E) {
  var screen: Screen? = none
  while reader.fill(1) > 0 {
    header = read_header(edit reader, screen)
    screen = header.screen
    visit(header.screen, measure_next(edit reader, header))
  }
}

// A frame whose pixels haven't been read yet.
data Located { header: Header, offset: Size }

type Measured = sound(List<Shape>) | damaged(Fault)

// Copying the pixels in takes longer than measuring them, so one core hops from header to header,
// and then all cores read the frames between. A fault waits for the frames before it to be visited.
fn each_in_file<E>(file: io.File, visit: fn(Screen, [Shape]) fails E) {
  var reader = file.reader(), screen: Screen? = none
  while reader.fill(1) > 0 {
    var batch = List<Located>(), last_fault: Fault? = none
    while batch.size < frames_per_batch and reader.fill(1) > 0 {
      header = read_header(edit reader, screen) catch Fault(fault) {
        last_fault = fault
        break
      }

      screen = header.screen
      offset = reader.position()
      if not reader.seek(offset + header.screen.pixels()) {
        last_fault = :cut_short
        break
      }

      batch.push(Located { header, offset })
    }

    for at, measured in cores.map(batch, located => measure_at(file, located)) {
      match measured {
        :sound(found) => visit(batch[at].header.screen, found)
        :damaged(fault) => fail fault
      }
    }

    if last_fault is some(fault) { fail fault }
  }
}

fn measure_at(file: io.File, located: Located) -> Measured {
  var reader = file.reader(located.offset, located.header.screen.pixels())
  found = measure_next(edit reader, located.header) catch Fault(fault) { return :damaged(fault) }
  :sound(found)
}

fn measure_next(edit reader: io.Reader, header: Header) -> List<Shape> {
  Screen { width, height } = header.screen
  var meter = Meter.new(width)
  var bytes_left = width * height
  while bytes_left > 0 {
    size = min(bytes_left, band_bytes / width * width)
    if reader.fill(size) < size { fail Fault.cut_short }
    meter.add_rows(reader.buffered()[..size])
    reader.skip(size)
    bytes_left -= size
  }

  found = meter.shapes()
  if found.any(shape => shape.board > header.max_label) { fail Fault.label_too_high }
  found
}

// Leaves the reader at the frame's first pixel.
fn read_header(edit reader: io.Reader, expected: Screen?) -> Header {
  if read_byte(edit reader) != 'P' or read_byte(edit reader) != '5' { fail Fault.not_pgm }
  if not read_header_byte(edit reader).is_space() { fail Fault.not_pgm }

  width = Side.of(read_number(edit reader)) else fail Fault.bad_size
  height = Side.of(read_number(edit reader)) else fail Fault.bad_size
  max_label = read_number(edit reader)
  if not (1 <= max_label <= 255) { fail Fault.bad_max_label }

  screen = Screen { width, height }
  if expected is some(first) and screen != first { fail Fault.resized }
  Header { screen, max_label }
}

// Reads a number and just one space after it, since the first pixel may look like another.
fn read_number(edit reader: io.Reader) -> Int {
  var byte = read_header_byte(edit reader), number = 0
  while byte.is_space() { byte = read_header_byte(edit reader) }
  while not byte.is_space() {
    digit = byte.to_digit(10) else fail Fault.bad_header
    number = number.checked_mul(10)?.checked_add(digit) else fail Fault.bad_header
    byte = read_header_byte(edit reader)
  }

  number
}

// A comment runs from # to the end of its line, and counts as that line ending.
fn read_header_byte(edit reader: io.Reader) -> u8 {
  var byte = read_byte(edit reader)
  if byte == '#' {
    while byte is not '\n' | '\r' { byte = read_byte(edit reader) }
  }

  byte
}

fn read_byte(edit reader: io.Reader) -> u8 {
  if reader.fill(1) < 1 { fail Fault.cut_short }
  byte = reader.buffered()[0]
  reader.skip(1)
  byte
}
