// Reading frames, as `measure` shows it.
import server/scenarios { CommandResult, run_command, write_file }
import ../helpers { UpToThree }
import ../main { with_tool }
import ./support { frames_of, refusal }

const columns = "frame,board,pixels,left,top,right,bottom,sum_x,sum_y\n"

// The second frame's pixels look like spaces and a comment.
const two_frames = "P5\n3 2\n255\n\0\u{1}\u{1}\0\0\u{2}P5 # by hand\n3\t2 35\n\n#\0\n\0\0"

// Measures the bytes both from a file and from standard input, which have to agree.
fn measure_bytes(bytes: [u8]) -> CommandResult {
  write_file("match.pgm", bytes)
  from_file = run_command("measure match.pgm")
  expect run_command("measure -", input: bytes) == from_file
  from_file
}

test "measure lists each frame's boards" with scenarios {
  rows = "0,1,2,1,0,2,0,3,0\n0,2,1,2,1,2,1,2,1\n1,10,2,0,0,0,1,0,1\n1,35,1,1,0,1,0,1,0\n"
  with_tool(() => {
    expect measure_bytes(two_frames) == CommandResult { stdout: columns + rows }
  })
}

test "a frame with no boards has no rows, but still counts" with scenarios {
  commented = concat(["P5\n# camera 2\n4 3\n9\n", List.filled(11, u8(0)), [u8(9)]])
  rows = "0,1,2,0,0,2,0,2,0\n0,2,3,0,1,2,2,3,4\n2,9,1,3,2,3,2,3,2\n"
  with_tool(() => {
    expect measure_bytes(frames_of("1010/2200/0020 0000/0000/0000") + commented)
      == CommandResult { stdout: columns + rows }
  })
}

test "a frame that takes several reads" with scenarios {
  frame = concat(["P5 300 500 255\n", List.filled(150_000, u8(9))])
  row = "9,150000,0,0,299,499,22425000,37425000\n"
  with_tool(() => {
    expect measure_bytes(frame + frame) == CommandResult { stdout: "{columns}0,{row}1,{row}" }
  })
}

test "frames stay in order across batches, up to the first fault" with scenarios {
  count = each(255, 256, 257, 600)
  var input = List<u8>(), stdout = copy columns
  for frame in 0..count {
    board = 1 + frame % 255
    input.extend(concat(["P5 1 1 255\n", [u8(board)]]))
    stdout.add("{frame},{board},1,0,0,0,0,0,0\n")
  }

  message = "frame {count}: it has a label above the largest that its header allows"
  with_tool(() => {
    expect measure_bytes(input) == CommandResult { stdout }
    expect measure_bytes(concat([input, "P5 1 1 1\n\u{2}junk"]))
      == CommandResult { ..refusal(message), stdout }
  })
}

// Each frame's pixels spell a whole frame, so a wrong guess at where one starts can look right.
test "headers may differ in length" with scenarios {
  (first_padded, padding) = (each(0, 1, 63, 64, 130), each(1, 12, 24, 300))
  is_alone = each(true, false)
  decoy = "P5 24 1 255\n".repeat(2)
  var input = List<u8>(), plain_input = List<u8>()
  for frame in 0..200 {
    is_padded = if is_alone { frame == first_padded } else { frame >= first_padded }
    input.extend("P5 {" ".repeat(if is_padded { padding } else { 0 })}24 1 255\n{decoy}")
    plain_input.extend("P5 24 1 255\n{decoy}")
  }

  with_tool(() => {
    stdout = measure_bytes(plain_input).stdout
    expect stdout.lines().last() == "199,80,2,0,0,12,0,12,0"
    expect measure_bytes(input) == CommandResult { stdout }
    expect measure_bytes(input + "P5 24 1 255\n1".bytes)
      == CommandResult { ..refusal("frame 200: it's cut short"), stdout }
  })
}

// The proofs say that input which is accepted was counted rightly, but not that any is accepted.
test "any headers are accepted, in whatever order the cores finish" (
  paddings: [(u8, u8); 3],
  width: UpToThree,
) with scenarios {
  var input = List<u8>(), stdout = copy columns
  for frame in 0..260 {
    padding = paddings.filter(((from, _)) => frame >= from).sum(((_, size)) => Int(size) % 40)
    input.extend("P5 {" ".repeat(padding)}{width + 1} 1 255\n")
    input.grow_by(width, 0)
    input.push(u8(1 + frame % 255))
    stdout.add("{frame},{1 + frame % 255},1,{width},0,{width},0,{width},0\n")
  }

  with_tool(() => {
    write_file("match.pgm", input)
    simulate(only: [], () => {
      expect run_command("measure match.pgm") == CommandResult { stdout }
    })
  })
}

test "damaged frames are refused, by number" with scenarios {
  (input, message) = each(
    ("", "frame 0: there are no frames"),
    ("P2 1 1 255\n0", "frame 0: it isn't a binary PGM picture, which begins with P5"),
    ("P5 1 1 255\n\0\0\0", "frame 1: it isn't a binary PGM picture, which begins with P5"),
    ("P5 1 -1 255\n", "frame 0: its header should have a width, a height and a largest label"),
    (
      "P5 99999999999999999999 1 255\n",
      "frame 0: its header should have a width, a height and a largest label",
    ),
    ("P5 0 1 255\n", "frame 0: its width and height must be from 1 to 65535"),
    ("P5 1 65536 255\n", "frame 0: its width and height must be from 1 to 65535"),
    ("P5 1 1 256\n\0\0", "frame 0: its largest label must be from 1 to 255"),
    ("P5 1 1 1\n\u{2}", "frame 0: it has a label above the largest that its header allows"),
    ("P5 1 2 255\n\0\0P5 2 1 255\n\0\0", "frame 1: its size isn't the first frame's"),
    ("P5 65535 65535 255\n\0", "frame 0: it's cut short"),
    ("P5 # no end", "frame 0: it's cut short"),
  )

  with_tool(() => {
    stdout = if message.starts_with("frame 0") { "" } else { columns }
    expect measure_bytes(input) == CommandResult { ..refusal(message), stdout }
  })
}

test "the rows before a frame of another size are printed" with scenarios {
  stdout = columns + "0,1,2,1,0,2,0,3,0\n"
  with_tool(() => {
    expect measure_bytes(frames_of("0110 01/10"))
      == CommandResult { ..refusal("frame 1: its size isn't the first frame's"), stdout }
  })
}

test "input that ends inside a frame is refused" with scenarios {
  size = each(1..two_frames.size)
  first_frame_size = 17
  with_tool(() => {
    expect measure_bytes(two_frames[..size]).exit_code
      == if size == first_frame_size { 0 } else { 1 }
  })
}

test "a changed byte is measured or refused" (position: u8, byte: u8) with scenarios {
  var input = copy two_frames.bytes
  input[Int(position) % input.size] = byte
  with_tool(() => {
    outcome = measure_bytes(input)
    expect outcome.exit_code == if outcome.stderr.is_empty() { 0 } else { 1 }
  })
}
