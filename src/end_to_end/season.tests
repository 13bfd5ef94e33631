// Recording matches in a season, and what the report and the statement then say.
import server/scenarios { CommandResult, read_file, run_command, write_file }
import ../main { with_tool }
import ./support {
  Inputs, drop_warning, first_rows, frames_of, output_of, recording, refusal, rotation_header,
  season_header, statement_header, still, table_of, third_match, third_rows, uncovered_note,
  with_inputs, with_season,
}

test "the statement changes nothing" with scenarios {
  sheet = season_header + "3,Tucano,5,6\n1,Tucano,5,2\n"
  stdout = statement_header + "1,Tucano,5.000,2.000,0.000,3.000\n3,Tucano,5.000,6.000,1.000,2.000\n"
  with_tool(() => {
    write_file("season.csv", sheet)
    expect run_command("season season.csv") == CommandResult { stdout }
    expect read_file("season.csv") == sheet
  })
}

test "a missing or bad season gives no statement" with scenarios {
  with_tool(() => {
    expect run_command("season season.csv").exit_code == 2
    write_file("season.csv", season_header + "1,Tucano,5,3\n2,Tucano,5,5\n1,TUCANO,5,4\n")
    expect run_command("season season.csv") == refusal("season.csv: TUCANO is in match 1 twice")
  })
}

test "late and corrected footage can be run at any time" with scenarios {
  runs = each(
    [("match.pgm", 1), ("third.pgm", 3), ("corrected.pgm", 1)],
    [("third.pgm", 3), ("corrected.pgm", 1), ("third.pgm", 3)],
  )

  statement = """
    1,Tucano,5.000,2.000,0.000,3.000
    1,Sabiá,6.000,7.000,0.000,0.000
    3,Tucano,5.000,6.000,1.000,2.000
    3,Sabiá,6.000,10.000,0.000,0.000

    """
  with_season("", () => {
    for (footage, number) in runs {
      expect run_command(recording(number, footage)).exit_code == 0
    }

    expect run_command(recording(3, "cut.pgm")) == refusal("frame 9: it's cut short")
    expect run_command("season season.csv")
      == CommandResult { stdout: statement_header + statement }
    expect read_file("season.csv") == "{season_header}1,Tucano,5,2\n1,Sabiá,6,7\n{third_rows}"
  })
}

test "running a match again names each row that it drops, on a line of its own" with scenarios {
  other_match = "2,Rádio Sul,2,2\n"
  with_season("1,Loja Azul,7,1.5\n1,SABIÁ,6,0\n1,\"Bar\nSol\",0,0\n" + other_match, () => {
    outcome = run_command(recording(1))
    expect read_file("season.csv") == season_header + first_rows + other_match
    expect outcome.exit_code == 0
    expect outcome.stderr
      == drop_warning("Loja Azul", 1, "7.000", "1.500")
        + drop_warning(`Bar\x0aSol`, 1, "0.000", "0.000")
    expect run_command(recording(1)) == CommandResult { stdout: outcome.stdout }
  })
}

test "the season's totals take in later matches, and count a corrected one once" with scenarios {
  with_season("", () => {
    expect table_of(output_of(recording(1)), "Season")
      == ["Tucano 1 5.000 3.000 2.000 0.000 2.000", "Sabiá 1 6.000 5.000 1.000 0.000 1.000"]
    expect table_of(output_of(recording(3, "third.pgm")), "Season")
      == ["Tucano 2 10.000 9.000 2.000 1.000 1.000", "Sabiá 2 12.000 15.000 1.000 1.000 0.000"]
    expect table_of(output_of(recording(1, "corrected.pgm")), "Season")
      == ["Tucano 2 10.000 8.000 3.000 1.000 2.000", "Sabiá 2 12.000 17.000 0.000 0.000 0.000"]
  })
}

const edited_season = """
  match;sponsor;promised_seconds;earned_seconds
  10;TUCANO;5;4,25
  10;loja azul;3;3,5
  9;Engano;7;0
  9;tucano;5;0
  2;Tucano;8;20
  2;Rádio Sul;2;2
  2;Loja Azul;3;1
  2;SABIÁ;6;1,5
  """

test "former sponsors follow the others, as the statement first has them" with scenarios {
  tables = """
    Screen time, in seconds
    Sponsor  Promised  Earned  Shortfall  Too small  Too short
    Tucano      5.000   6.000      0.000      0.000      0.000
    Sabiá       6.000  10.000      0.000      0.000      0.000

    Season, in seconds
    Sponsor    Matches  Promised  Earned  Shortfall  Made up  Arrears
    Tucano           3    18.000  30.250      0.750    0.000    0.750
    Sabiá            2    12.000  11.500      4.500    4.000    0.500
    Rádio Sul        1     2.000   2.000      0.000    0.000    0.000
    Loja Azul        2     6.000   4.500      2.000    0.500    1.500

    Next match, in seconds
    Sponsor     Owed  Slots  Forecast  Uncovered
    Tucano     5.750      1     6.000      0.000
    Sabiá      6.500      1    10.000      0.000
    Loja Azul  1.500      0     0.000      1.500
    Note: this rotation isn't expected to cover all that's owed.

    Proposed rotation
    board,from_seconds,to_seconds,sponsor
    1,0,10,Tucano
    2,0,10,Sabiá

    """
  with_season("", () => {
    write_file("season.csv", edited_season)
    expect run_command(recording(9, "-"), input: frames_of(third_match)).stdout.ends_with(tables)
  })
}

test "the next match owes the arrears that are left after every match" with scenarios {
  with_season("", () => {
    expect table_of(output_of(recording(1)), "Next match")
      == ["Tucano 7.000 1 3.000 4.000", "Sabiá 7.000 1 5.000 2.000", uncovered_note]
    expect table_of(output_of(recording(3, "third.pgm")), "Next match")
      == ["Tucano 6.000 1 6.000 0.000", "Sabiá 6.000 1 10.000 0.000"]
    expect table_of(output_of(recording(1, "corrected.pgm")), "Next match")
      == ["Tucano 7.000 1 2.000 5.000", "Sabiá 6.000 1 7.000 0.000", uncovered_note]
  })
}

test "the plan aims at the arrears, but not at the cost of a promise" with scenarios {
  (rows, outlook) = each(
    ("1,Tucano,2,0\n2,Tucano,4,0\n", "Tucano 8.000 8 8.000 0.000"),
    ("1,Tucano,1000000,0\n", "Tucano 1000002.000 8 8.000 999994.000"),
  )

  inputs = Inputs {
    footage: still(10),
    contracts: "Tucano,2,0,0\nSabiá,2,0,0",
    rotation: "1,0,2,Tucano\n1,2,10,Sabiá",
  }

  with_inputs(inputs, () => {
    write_file("season.csv", season_header + rows)
    stdout = output_of(recording(3, options: "--slot 1"))
    expect table_of(stdout, "Next match")[..2] == [outlook, "Sabiá 2.000 2 2.000 0.000"]
  })
}

test "a bad season is refused before the frames, even in the match that's run" with scenarios {
  with_season("1,Loja,1,1\n1,LOJA,1,1\n", () => {
    expect run_command(recording(1, "cut.pgm")) == refusal("season.csv: LOJA is in match 1 twice")
  })
}

test "a match that takes arrears past the limit gives no report or proposal" with scenarios {
  rows = "2,Tucano,999998.001,0\n"
  with_season(rows, () => {
    expect run_command(recording(1, options: "--out next.csv"))
      == refusal("season.csv: Tucano's arrears pass 1000000 seconds in match 2")
    expect read_file("season.csv") == season_header + rows and read_file("next.csv") is none
  })
}

test "a match that's too long isn't recorded" with scenarios {
  with_season("", () => {
    write_file("long.pgm", frames_of(still(1001)))
    write_file("rotation.csv", rotation_header + "1,0,1000000,Tucano\n")
    expect run_command(recording(1, "long.pgm", fps: "0.001"))
      == refusal("the frames last over 1000000 seconds, so check --fps")
    expect read_file("season.csv") == season_header
  })
}
