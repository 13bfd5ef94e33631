// Carrying an appearance over lost frames, with --bridge.
import server/scenarios { CommandResult, run_command, write_file }
import ./support {
  Inputs, drop_warning, output_of, recording, report_command, season_header, statement_header,
  table_of, uncovered_note, with_inputs,
}

// There's a gap of one frame, and then one of two.
const lost_frames = Inputs {
  footage: "1110 1110 0000 1110 1110 0000 0000 1110 1110 0000",
  contracts: "Tucano,6,50,4",
  rotation: "1,0,10,Tucano",
}

test "a bridge of 1 carries an appearance over only the shorter gap" with scenarios {
  stdout = """
    10 frames of 4x1 at 1 fps: 10 seconds

    Boards
    Board  Frames  Pixels  Widest  Tallest    Area  Closeness
    1           6      18       3        1  75.00%       0.76

    Qualifying appearances
    Sponsor  Appearances  Frames  Pixels    Area  Closeness  Bridged
    Tucano             1       5      12  75.00%       0.76        1

    Screen time, in seconds
    Sponsor  Promised  Earned  Shortfall  Too small  Too short
    Tucano      6.000   5.000      1.000      0.000      2.000

    Next match, in seconds
    Sponsor   Owed  Slots  Forecast  Uncovered
    Tucano   7.000      1     5.000      2.000
    Note: this rotation isn't expected to cover all that's owed.

    Proposed rotation
    board,from_seconds,to_seconds,sponsor
    1,0,10,Tucano

    """
  with_inputs(lost_frames, () => {
    expect run_command(report_command("--bridge 1")) == CommandResult { stdout }
  })
}

test "a bridge of 2 carries an appearance over both gaps" with scenarios {
  stdout = """
    10 frames of 4x1 at 1 fps: 10 seconds

    Boards
    Board  Frames  Pixels  Widest  Tallest    Area  Closeness
    1           6      18       3        1  75.00%       0.76

    Qualifying appearances
    Sponsor  Appearances  Frames  Pixels    Area  Closeness  Bridged
    Tucano             1       9      18  75.00%       0.76        3

    Screen time, in seconds
    Sponsor  Promised  Earned  Shortfall  Too small  Too short
    Tucano      6.000   9.000      0.000      0.000      0.000

    Next match, in seconds
    Sponsor   Owed  Slots  Forecast  Uncovered
    Tucano   6.000      1     9.000      0.000

    Proposed rotation
    board,from_seconds,to_seconds,sponsor
    1,0,10,Tucano

    """
  with_inputs(lost_frames, () => {
    expect run_command(report_command("--bridge 2")) == CommandResult { stdout }
  })
}

test "a bridge of 0 is the same as none" with scenarios {
  stdout = """
    10 frames of 4x1 at 1 fps: 10 seconds

    Boards
    Board  Frames  Pixels  Widest  Tallest    Area  Closeness
    1           6      18       3        1  75.00%       0.76

    Qualifying appearances
    Sponsor  Appearances  Frames  Pixels  Area  Closeness
    Tucano             0       0       0     -          -

    Screen time, in seconds
    Sponsor  Promised  Earned  Shortfall  Too small  Too short
    Tucano      6.000   0.000      6.000      0.000      6.000

    Next match, in seconds
    Sponsor    Owed  Slots  Forecast  Uncovered
    Tucano   12.000      0     0.000     12.000
    Note: this rotation isn't expected to cover all that's owed.

    Proposed rotation
    board,from_seconds,to_seconds,sponsor

    """
  with_inputs(lost_frames, () => {
    expect run_command(report_command("--bridge 0")) == CommandResult { stdout }
    expect run_command(report_command()) == CommandResult { stdout }
  })
}

test "a bridge is a whole number from 0 to 100" with scenarios {
  value = each("101", "-1", "1.5", "x", "99999999999999999999", "")
  with_inputs(lost_frames, () => {
    outcome = run_command(report_command("--bridge {value}"))
    expect (outcome.exit_code, outcome.stdout) == (2, "") and outcome.stderr.contains("--bridge")
  })
}

test "a sponsor may come back on another board, but not in the forecast" with scenarios {
  stdout = """
    12 frames of 4x1 at 1 fps: 12 seconds

    Boards
    Board  Frames  Pixels  Widest  Tallest    Area  Closeness
    1           4      12       3        1  75.00%       0.76
    2           2       4       2        1  50.00%       0.51
    3          11      11       1        1  25.00%       0.27

    Qualifying appearances
    Sponsor  Appearances  Frames  Pixels    Area  Closeness  Bridged
    Tucano             1       5      10  62.50%       0.66        1
    Sabiá              1      12      11  25.00%       0.27        1

    Screen time, in seconds
    Sponsor  Promised  Earned  Shortfall  Too small  Too short
    Tucano      5.000   5.000      0.000      0.000      2.000
    Sabiá       6.000  12.000      0.000      0.000      0.000

    Next match, in seconds
    Sponsor   Owed  Slots  Forecast  Uncovered
    Tucano   5.000      0     0.000      5.000
    Sabiá    6.000      1    12.000      0.000
    Note: this rotation isn't expected to cover all that's owed.

    Proposed rotation
    board,from_seconds,to_seconds,sponsor
    3,0,12,Sabiá

    """
  footage = "0003 1113 1113 0003 2203 2203 0000 0003 1113 0003 1113 0003"
  inputs = Inputs {
    footage,
    contracts: "Tucano,5,50,4\nSabiá,6,25,8",
    rotation: "1,0,12,Tucano\n2,0,12,Tucano\n3,0,12,Sabiá",
  }

  with_inputs(inputs, () => {
    expect run_command(report_command("--bridge 1")) == CommandResult { stdout }
  })
}

test "a gap at the end of a slot earns, but not in the forecast" with scenarios {
  stdout = """
    12 frames of 4x1 at 2 fps: 6 seconds

    Boards
    Board  Frames  Pixels  Widest  Tallest    Area  Closeness
    1           8      24       3        1  75.00%       0.76

    Qualifying appearances
    Sponsor  Appearances  Frames  Pixels    Area  Closeness  Bridged
    Tucano             1      10      24  75.00%       0.76        2

    Screen time, in seconds
    Sponsor  Promised  Earned  Shortfall  Too small  Too short
    Tucano      4.000   5.000      0.000      0.000      0.000

    Next match, in seconds
    Sponsor   Owed  Slots  Forecast  Uncovered
    Tucano   4.000      2     4.500      0.000

    Proposed rotation
    board,from_seconds,to_seconds,sponsor
    1,0,3,Tucano
    1,3,6,Tucano

    """
  footage = "1110 1110 0000 1110 1110 0000 1110 1110 1110 1110 0000 0000"
  inputs = Inputs { footage, contracts: "Tucano,4,50,2", rotation: "1,0,6,Tucano" }
  with_inputs(inputs, () => {
    expect run_command(report_command("--slot 3 --bridge 1", fps: "2")) == CommandResult { stdout }
  })
}

test "the season records bridged time as earned" with scenarios {
  stdout = """
    10 frames of 4x1 at 1 fps: 10 seconds

    Boards
    Board  Frames  Pixels  Widest  Tallest    Area  Closeness
    1           6      18       3        1  75.00%       0.76

    Qualifying appearances
    Sponsor  Appearances  Frames  Pixels    Area  Closeness  Bridged
    Tucano             1       9      18  75.00%       0.76        3

    Screen time, in seconds
    Sponsor  Promised  Earned  Shortfall  Too small  Too short
    Tucano      6.000   9.000      0.000      0.000      0.000

    Season, in seconds
    Sponsor  Matches  Promised  Earned  Shortfall  Made up  Arrears
    Tucano         2    12.000  11.000      4.000    3.000    1.000

    Next match, in seconds
    Sponsor   Owed  Slots  Forecast  Uncovered
    Tucano   7.000      1     9.000      0.000

    Proposed rotation
    board,from_seconds,to_seconds,sponsor
    1,0,10,Tucano

    """
  stderr = drop_warning("Loja Azul", 2, "7.000", "1.500")
  statement = "1,Tucano,6.000,2.000,0.000,4.000\n2,Tucano,6.000,9.000,3.000,1.000\n"
  with_inputs(lost_frames, () => {
    write_file("season.csv", season_header + "1,Tucano,6,2\n2,TUCANO,6,0\n2,Loja Azul,7,1.5\n")
    expect run_command(recording(2, options: "--bridge 100")) == CommandResult { stdout, stderr }
    expect run_command("season season.csv")
      == CommandResult { stdout: statement_header + statement }
  })
}

test "no bridge lets a board that's too small earn" with scenarios {
  inputs = Inputs {
    footage: "1110 1110 1000 1110 1110",
    contracts: "Tucano,5,50,4",
    rotation: "1,0,5,Tucano",
  }

  with_inputs(inputs, () => {
    stdout = output_of(report_command("--bridge 100"))
    expect table_of(stdout, "Qualifying appearances") == ["Tucano 0 0 0 - - 0"]
    expect table_of(stdout, "Screen time") == ["Tucano 5.000 0.000 5.000 1.000 4.000"]
    expect table_of(stdout, "Next match") == ["Tucano 10.000 0 0.000 10.000", uncovered_note]
  })
}

test "one board doesn't pay two sponsors at once" with scenarios {
  rotation = "1,0,2,Tucano\n1,2,4,Sabiá\n1,4,6,Tucano\n{each("", "2,0,6,Tucano")}"
  inputs = Inputs { footage: "1111 ".repeat(6), contracts: "Tucano,6,50,2\nSabiá,0,50,2", rotation }
  with_inputs(inputs, () => {
    stdout = output_of(report_command("--bridge 2"))
    expect table_of(stdout, "Qualifying appearances")
      == ["Tucano 2 4 16 100.00% 1.00 0", "Sabiá 1 2 8 100.00% 1.00 0"]
    expect table_of(stdout, "Screen time")
      == ["Tucano 6.000 4.000 2.000 0.000 0.000", "Sabiá 0.000 2.000 0.000 0.000 0.000"]
    expect table_of(stdout, "Next match")
      == ["Tucano 8.000 1 6.000 2.000", "Sabiá 0.000 0 0.000 0.000", uncovered_note]
  })
}

test "a sponsor may change boards during a gap" with scenarios {
  inputs = Inputs {
    footage: "1111 1111 0000 0000 2222 2222",
    contracts: "Tucano,4,50,2",
    rotation: "1,0,3,Tucano\n2,3,6,Tucano",
  }

  with_inputs(inputs, () => {
    stdout = output_of(report_command("--bridge 2"))
    expect table_of(stdout, "Qualifying appearances") == ["Tucano 1 6 16 100.00% 1.00 2"]
    expect table_of(stdout, "Screen time") == ["Tucano 4.000 6.000 0.000 0.000 0.000"]
    expect table_of(stdout, "Next match") == ["Tucano 4.000 2 4.000 0.000"]
  })
}

test "a second board that's too small doesn't keep the first from being bridged" with scenarios {
  footage = "1112 1112 0002 1112 1112 1002 1112 1112 0002 0002 1112"
  inputs = Inputs { footage, contracts: "Tucano,5,50,4", rotation: "1,0,11,Tucano\n2,0,11,Tucano" }
  with_inputs(inputs, () => {
    stdout = output_of(report_command("--bridge 1"))
    expect table_of(stdout, "Qualifying appearances") == ["Tucano 1 5 12 75.00% 0.76 1"]
    expect table_of(stdout, "Screen time") == ["Tucano 5.000 5.000 0.000 3.000 3.000"]
    expect table_of(stdout, "Next match") == ["Tucano 5.000 1 5.000 0.000"]
  })
}

test "two boards' gaps may overlap" with scenarios {
  stdout = """
    6 frames of 4x1 at 1 fps: 6 seconds

    Boards
    Board  Frames  Pixels  Widest  Tallest    Area  Closeness
    1           3       5       2        1  41.67%       0.47
    2           3       5       2        1  41.67%       0.47

    Qualifying appearances
    Sponsor  Appearances  Frames  Pixels    Area  Closeness  Bridged
    Tucano             1       6       8  50.00%       0.51        2

    Screen time, in seconds
    Sponsor  Promised  Earned  Shortfall  Too small  Too short
    Tucano      5.000   6.000      0.000      0.000      0.000

    Next match, in seconds
    Sponsor   Owed  Slots  Forecast  Uncovered
    Tucano   5.000      2     6.000      0.000

    Proposed rotation
    board,from_seconds,to_seconds,sponsor
    1,0,6,Tucano
    2,0,6,Tucano

    """
  inputs = Inputs {
    footage: "1100 0002 0022 1100 1000 0022",
    contracts: "Tucano,5,50,4",
    rotation: "1,0,6,Tucano\n2,0,6,Tucano",
  }

  with_inputs(inputs, () => {
    expect run_command(report_command("--bridge 2")) == CommandResult { stdout }
  })
}

test "a board that's lost in every 50th frame earns as much beside a small one" with scenarios {
  rotation = "1,0,300,A\n{each("", "2,0,300,A")}"
  inputs = Inputs {
    footage: "{"1112 ".repeat(49)}0002 ".repeat(150),
    contracts: "A,300,50,3",
    rotation,
  }

  with_inputs(inputs, () => {
    stdout = output_of(report_command("--bridge 2", fps: "25"))
    expect table_of(stdout, "Screen time")[0].starts_with("A 300.000 299.960 ")
  })
}
