// A report on one match, and the inputs that get none.
import server/scenarios { CommandResult, read_file, run_command, write_file }
import ../main { with_tool }
import ./support {
  Inputs, frames_of, output_of, refusal, report_command, rotation_header, shared_board, short_match,
  with_inputs,
}

const exposure_report = """
  8 frames of 10x1 at 1 fps: 8 seconds

  Boards
  Board  Frames  Pixels  Widest  Tallest    Area  Closeness
  1           6      21       4        1  35.00%       0.62
  2           5      10       2        1  20.00%       0.36

  Qualifying appearances
  Sponsor  Appearances  Frames  Pixels    Area  Closeness
  Café               1       3      18  60.00%       0.34
  Banco              1       2       8  40.00%       1.00
  Unused             0       0       0       -          -

  Screen time, in seconds
  Sponsor  Promised  Earned  Shortfall  Too small  Too short
  Café        2.000   3.000      0.000      0.000      0.000
  Banco       3.000   2.000      1.000      1.000      1.000
  Unused      0.000   0.000      0.000      0.000      0.000

  """

// Slots of 4 seconds cut off board 1's fifth frame, so it's expected to earn in 4 of the 8 frames.
// Board 2 earns in 3.
const next_match = """

  Next match, in seconds
  Sponsor   Owed  Slots  Forecast  Uncovered
  Café     2.000      2     3.000      0.000
  Banco    4.000      2     4.000      0.000
  Unused   0.000      0     0.000      0.000

  """

const proposed_rotation = """
  board,from_seconds,to_seconds,sponsor
  1,0,4,Banco
  1,4,8,Banco
  2,0,4,Café
  2,4,8,Café

  """

test "a report, worked out by hand" with scenarios {
  with_inputs(short_match, () => {
    stdout = "{exposure_report}{next_match}\nProposed rotation\n{proposed_rotation}"
    expect run_command(report_command("--slot 4")) == CommandResult { stdout }
  })
}

test "a saved proposal can be the next report's rotation" with scenarios {
  with_inputs(short_match, () => {
    expect run_command(report_command("--slot 4 --out next.csv"))
      == CommandResult { stdout: exposure_report + next_match }
    expect read_file("next.csv") == proposed_rotation
    replay = output_of(report_command(rotation: "next.csv"))
    expect replay.contains("Banco       3.000   5.000      0.000")
  })
}

test "sheets may come from a spreadsheet with semicolons" with scenarios {
  stdout = """
    8 frames of 4x1 at 2 fps: 4 seconds

    Boards
    Board  Frames  Pixels  Widest  Tallest    Area  Closeness
    1           4       8       2        1  50.00%       0.51
    2           5       9       2        1  45.00%       0.49

    Qualifying appearances
    Sponsor    Appearances  Frames  Pixels    Area  Closeness
    Café, Sul            1       5      14  70.00%       0.51

    Screen time, in seconds
    Sponsor    Promised  Earned  Shortfall  Too small  Too short
    Café, Sul     2.750   2.500      0.250      0.500      0.000

    Next match, in seconds
    Sponsor     Owed  Slots  Forecast  Uncovered
    Café, Sul  3.000      2     2.500      0.500
    Note: this rotation isn't expected to cover all that's owed.

    Proposed rotation
    board,from_seconds,to_seconds,sponsor
    1,0,4,"Café, Sul"
    2,0,4,"Café, Sul"

    """
  with_tool(() => {
    write_file("match.pgm", frames_of("1100 1122 1122 0022 0022 0002 0000 1100"))
    write_file(
      "contracts.csv",
      "\u{feff}min_seconds;sponsor;promised_seconds;min_area_percent;contato\r\n"
        + "1,5;Café, Sul;2,75;37,5;vendas\r\n",
    )
    write_file(
      "rotation.csv",
      "board;from_seconds;to_seconds;sponsor\r\n1;0;3,5;CAFÉ, SUL\r\n2;0;4;café, sul\r\n",
    )
    expect run_command(report_command(fps: "2")) == CommandResult { stdout }
  })
}

test "a report with every note" with scenarios {
  stdout = """
    6 frames of 4x1 at 1 fps: 6 seconds
    Note: the rotation runs past the last frame, to 9 seconds.

    Boards
    Board  Frames  Pixels  Widest  Tallest     Area  Closeness
    1           6      24       4        1  100.00%       1.00

    Qualifying appearances
    Sponsor  Appearances  Frames  Pixels     Area  Closeness
    Tucano             1       2       8  100.00%       1.00
    Sabiá              1       4      16  100.00%       1.00

    Screen time, in seconds
    Sponsor  Promised  Earned  Shortfall  Too small  Too short
    Tucano      2.000   2.000      0.000      0.000      0.000
    Sabiá       4.000   4.000      0.000      0.000      0.000

    Next match, in seconds
    Sponsor   Owed  Slots  Forecast  Uncovered
    Tucano   2.000      2     6.000      0.000
    Sabiá    4.000      0     0.000      4.000
    Note: this rotation isn't expected to cover all that's owed.
    Note: a contract's min_seconds is longer than a slot, so it got none. Raise --slot.

    Proposed rotation
    board,from_seconds,to_seconds,sponsor
    1,0,3,Tucano
    1,3,6,Tucano

    """
  with_inputs(shared_board, () => {
    expect run_command(report_command("--slot 3")) == CommandResult { stdout }
  })
}

test "the report says if the frames end before the rotation does" with scenarios {
  with_inputs(Inputs { ..short_match, rotation: short_match.rotation + "\n2,8,9,Banco" }, () => {
    expect output_of(report_command()).lines()[1]
      == "Note: the rotation runs past the last frame, to 9 seconds."
  })
}

test "a match that's too long for a rotation's times is refused" with scenarios {
  with_inputs(Inputs { ..short_match, footage: "0 ".repeat(1001) }, () => {
    expect run_command(report_command(fps: "0.001"))
      == refusal("the frames last over 1000000 seconds, so check --fps")
  })
}

test "a bad file gives no report" with scenarios {
  double_booked = "{rotation_header}{short_match.rotation}\n1,2,4,Banco"
  (name, contents, message) = each(
    ("contracts.csv", "sponsor", "contracts.csv: it has no column named promised_seconds"),
    ("rotation.csv", double_booked, "rotation.csv: board 1 is booked twice at 2 seconds"),
    ("match.pgm", "P5 1 1 255\n\0P5 1 1 255\n", "frame 1: it's cut short"),
  )

  with_inputs(short_match, () => {
    write_file(name, contents)
    expect run_command(report_command()) == refusal(message)
  })
}

test "bookings may not overlap by even a millisecond" with scenarios {
  with_inputs(Inputs { ..shared_board, rotation: "1,0,2.001,Tucano\n1,2,6,Sabiá\n" }, () => {
    expect run_command(report_command())
      == refusal("rotation.csv: board 1 is booked twice at 2 seconds")
  })
}

test "a sheet with semicolons may not have a thousands mark" with scenarios {
  sheet = "sponsor;promised_seconds;min_area_percent;min_seconds\nTucano;1.500;50;1\nSabiá;4;50;4\n"
  with_inputs(shared_board, () => {
    write_file("contracts.csv", sheet)
    outcome = run_command(report_command())
    expect (outcome.exit_code, outcome.stdout) == (1, "")
      and outcome.stderr.contains("promised_seconds")
  })
}

test "a frame rate has to be above 0" with scenarios {
  with_inputs(short_match, () => { expect run_command(report_command(fps: "0")).exit_code == 2 })
}
