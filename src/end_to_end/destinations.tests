// What --out and --season may name.
import file_details
import sim
import server/scenarios {
  CommandResult, read_file, read_file_bytes, run_command, start_command, write_file,
}
import ../helpers { UpToThree }
import ./support {
  first_match, frames_of, recording, report_command, rotation_header, season_header, shared_board,
  short_match, statement_header, third_rows, with_inputs, with_season,
}

test "the proposal never replaces an input" with scenarios {
  name = each("match.pgm", "contracts.csv", "./rotation.csv")
  with_inputs(short_match, () => {
    before = read_file(name.trim_prefix("./"))
    outcome = run_command(report_command("--out {name}"))
    expect outcome.exit_code == 2 and outcome.stderr.contains("--out is one of the inputs")
    expect read_file(name.trim_prefix("./")) == before
  })
}

test "the proposal doesn't replace the frames that are piped in" with scenarios {
  frames = frames_of(shared_board.footage)
  stderr = "sponsor-board: --out is a file of frames (see --help)\n"
  with_inputs(shared_board, () => {
    expect run_command(report_command("--out match.pgm", "-"), input: frames)
      == CommandResult { exit_code: 2, stderr }
    expect read_file_bytes("match.pgm") == frames
  })
}

// Whichever file the frames came from, and however they got here, it may be the only copy.
test "the proposal replaces any file but one of frames" (width: UpToThree, label: u8)
    with scenarios {
  source = each("match.pgm", "-")
  gap = each(" ", "\n", "# camera 2\n")
  footage = concat(["P5{gap}{width + 1} 1 255\n", List.filled(width + 1, label)])
  with_inputs(short_match, () => {
    write_file("match.pgm", footage)
    write_file("last_match.pgm", footage)
    for name in ["match.pgm", "last_match.pgm"] {
      outcome = run_command(report_command("--out {name}", source), input: footage)
      expect (outcome.exit_code, outcome.stdout) == (2, "")
      expect read_file_bytes(name) == footage
    }

    expect run_command(report_command("--out new.csv", source), input: footage).exit_code == 0
    for stale in ["", "P", rotation_header + short_match.rotation] {
      write_file("next.csv", stale)
      expect run_command(report_command("--out next.csv", source), input: footage).exit_code == 0
      expect read_file("next.csv") == read_file("new.csv")
    }
  })
}

test "a wrong option for the season exits with 2, and changes nothing" with scenarios {
  (options, message) = each(
    ("--season season.csv", "--season and --match go together"),
    ("--match 1", "--season and --match go together"),
    ("--season season.csv --match 0", "--match"),
    ("--season season.csv --match 10000", "--match"),
    ("--season season.csv --match 1.5", "--match"),
    ("--season typo.csv --match 1", "no such file"),
    ("--season typo.csv --match 1 --out typo.csv", "no such file"),
    ("--season season.csv --match 1 --out ./season.csv", "--out is one of the inputs"),
    ("--season ./contracts.csv --match 1", "--season is one of the inputs"),
    ("--season rotation.csv --match 1", "--season is one of the inputs"),
    ("--season match.pgm --match 1", "--season is one of the inputs"),
    ("--season third.pgm --match 1", "--season is a file of frames"),
  )

  with_season(third_rows, () => {
    outcome = run_command(report_command(options))
    expect (outcome.exit_code, outcome.stdout) == (2, "") and outcome.stderr.contains(message)
    expect read_file("season.csv") == season_header + third_rows and read_file("typo.csv") is none
  })
}

const season_at_out = CommandResult {
  exit_code: 2,
  stderr: "sponsor-board: --out is a season file (see --help)\n",
}

test "--out doesn't replace the season in a run without --season" with scenarios {
  sheet = "sponsor;match;promised_seconds;earned_seconds\nTucano;1;6;2,5\n"
  with_inputs(short_match, () => {
    write_file("season.csv", sheet)
    expect run_command(report_command("--out season.csv")) == season_at_out
    expect run_command("season season.csv")
      == CommandResult { stdout: statement_header + "1,Tucano,6.000,2.500,0.000,3.500\n" }
  })
}

// A season's header in any layout, or one that's nearly so.
fn any_header() -> Text {
  var names: List<Text> = ["match", "sponsor", "promised_seconds", "earned_seconds"]
  for at in 1..4 { names.swap(at, Sim.below(at + 1)) }
  if Sim.below(6) == 1 { names[0] = sim.one_of(["board", "MATCH", "sponsor"]) }
  if Sim.below(6) == 1 { names.push(sim.one_of(["", "arrears_seconds"])) }

  quote = sim.one_of(["", "\""])
  padding = sim.one_of([" ", " ", "\t", "\n"]).repeat(sim.one_of([0, 0, 1, 5000]))
  cells = names.map(name => "{quote}{name}{padding}{quote}")
  "{sim.one_of(["", "\u{feff}", "\r\n\n"])}{cells.join(sim.one_of([",", ";", "\t", "|", ":"]))}"
}

// The `season` command judges the header, with no rows below it.
test "a proposal replaces a file just when its header isn't a season's" (rows: List<u8>)
    with scenarios {
  header = any_header()
  sheet = concat([header, if rows.is_empty() { "" } else { sim.one_of(["\n", "\r\n"]) }, rows])
  command = each(recording(1, options: "--out other.csv"), report_command("--out other.csv"))
  with_season("", () => {
    write_file("other.csv", header)
    is_season = run_command("season other.csv").exit_code == 0
    write_file("other.csv", sheet)
    outcome = run_command(command)
    if is_season {
      expect read_file_bytes("other.csv") == sheet and read_file("season.csv") == season_header
      expect outcome == season_at_out
    } else {
      expect outcome.exit_code == 0 and read_file("other.csv")?.starts_with("board,from") == true
    }
  })
}

fn chmod(path: Path, mode: Int) {
  scenarios.main_host().run_function(() => file_details.chmod(path, mode))
}

// The run may write the file, so only the refusal keeps it.
test "a file that can't be read isn't replaced, since it may be a season" with scenarios {
  option = each("--out", "--match 1 --season")
  stderr = "sponsor-board: \"season.csv\": access is denied\n"
  with_season(third_rows, () => {
    chmod("season.csv", 0o200)

    // These frames would be refused, so the file is checked before they're read.
    expect run_command(report_command("{option} season.csv", "cut.pgm"))
      == CommandResult { exit_code: 2, stderr }
    chmod("season.csv", 0o600)
    expect read_file("season.csv") == season_header + third_rows
  })
}

test "a season that's started while a run waits for frames isn't replaced" with scenarios {
  with_season("", () => {
    slow = start_command(recording(1, "-", options: "--out new.csv"))
    slow.type_bytes(frames_of(first_match))
    expect slow.wait_for_exit(1s) is none
    write_file("new.csv", season_header + third_rows)
    slow.close_input()
    expect slow.wait_for_exit(1s) == 2
    expect read_file("new.csv") == season_header + third_rows
    expect read_file("season.csv") == season_header
  })
}
