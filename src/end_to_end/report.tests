// A report on one match, and the inputs that get none.
import server/scenarios { CommandResult, read_file, run_command, write_file }
import ./support {
  Inputs, output_of, refusal, report_command, rotation_header, short_match, with_inputs,
}

const exposure_report = """
  8 frames of 10x1 at 1 fps: 8 seconds

  Boards
  Board  Frames  Pixels  Widest  Tallest    Area  Closeness
  1           6      21       4        1  35.00%       0.62
  2           5      10       2        1  20.00%       0.36

  Qualifying appearances
  Sponsor  Appearances  Frames  Pixels    Area  Closeness
  Café               1       3      18  60.00%       0.34
  Banco              1       2       8  40.00%       1.00
  Unused             0       0       0       -          -

  Screen time, in seconds
  Sponsor  Promised  Earned  Shortfall  Too small  Too short
  Café        2.000   3.000      0.000      0.000      0.000
  Banco       3.000   2.000      1.000      1.000      1.000
  Unused      0.000   0.000      0.000      0.000      0.000

  """

// Slots of 4 seconds cut off board 1's fifth frame, so it's expected to earn in 4 of the 8 frames.
// Board 2 earns in 3.
const next_match = """

  Next match, in seconds
  Sponsor   Owed  Slots  Forecast  Uncovered
  Café     2.000      2     3.000      0.000
  Banco    4.000      2     4.000      0.000
  Unused   0.000      0     0.000      0.000

  """

const proposed_rotation = """
  board,from_seconds,to_seconds,sponsor
  1,0,4,Banco
  1,4,8,Banco
  2,0,4,Café
  2,4,8,Café

  """

test "a report, worked out by hand" with scenarios {
  with_inputs(short_match, () => {
    stdout = "{exposure_report}{next_match}\nProposed rotation\n{proposed_rotation}"
    expect run_command(report_command("--slot 4")) == CommandResult { stdout }
  })
}

test "a saved proposal can be the next report's rotation" with scenarios {
  with_inputs(short_match, () => {
    expect run_command(report_command("--slot 4 --out next.csv"))
      == CommandResult { stdout: exposure_report + next_match }
    expect read_file("next.csv") == proposed_rotation
    replay = output_of(report_command(rotation: "next.csv"))
    expect replay.contains("Banco       3.000   5.000      0.000")
  })
}

test "the report says if the frames end before the rotation does" with scenarios {
  with_inputs(Inputs { ..short_match, rotation: short_match.rotation + "\n2,8,9,Banco" }, () => {
    expect output_of(report_command()).lines()[1]
      == "Note: the rotation runs past the last frame, to 9 seconds."
  })
}

test "a match that's too long for a rotation's times is refused" with scenarios {
  with_inputs(Inputs { ..short_match, footage: "0 ".repeat(1001) }, () => {
    expect run_command(report_command(fps: "0.001"))
      == refusal("the frames last over 1000000 seconds, so check --fps")
  })
}

test "a bad file gives no report" with scenarios {
  double_booked = "{rotation_header}{short_match.rotation}\n1,2,4,Banco"
  (name, contents, message) = each(
    ("contracts.csv", "sponsor", "contracts.csv: it has no column named promised_seconds"),
    ("rotation.csv", double_booked, "rotation.csv: board 1 is booked twice at 2 seconds"),
    ("match.pgm", "P5 1 1 255\n\0P5 1 1 255\n", "frame 1: it's cut short"),
  )

  with_inputs(short_match, () => {
    write_file(name, contents)
    expect run_command(report_command()) == refusal(message)
  })
}

test "a frame rate has to be above 0" with scenarios {
  with_inputs(short_match, () => { expect run_command(report_command(fps: "0")).exit_code == 2 })
}
