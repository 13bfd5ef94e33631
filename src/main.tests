// Runs the real main on a simulated machine. The tests of each subject are in end_to_end/.
import sim
import server/scenarios {
  CommandResult, check_all_or_nothing, check_concurrent, read_file, read_file_bytes, run_command,
  start_command, write_file,
}
import ./end_to_end/support {
  drop_warning, first_rows, season_header, statement_header, third_rows,
}

pub fn with_tool(scene: fn()) { scenarios.run(main, autostart: false, scene) }

test "a missing file or command exits with 2" with scenarios {
  with_tool(() => {
    expect run_command("measure x")
      == CommandResult { exit_code: 2, stderr: "sponsor-board: \"x\": no such file or folder\n" }
    expect run_command("").exit_code == 2
  })
}

// Eight seconds, at one frame a second, on a screen of ten pixels.
const short_match = [
  "1111000022",
  "1111000022",
  "1111000022",
  "0001111000",
  "0001111000",
  "1000000022",
  "0000000000",
  "0000220000",
]

const signed = """
  sponsor,promised_seconds,min_area_percent,min_seconds
  Café,2,20,2
  Banco,3,20,2
  Unused,0,0,0
  """

const shown = """
  board,from_seconds,to_seconds,sponsor
  1,0,3,Café
  2,0,3,Café
  1,3,8,Banco
  2,6,8,Banco
  """

fn with_match(scene: fn()) {
  with_tool(() => {
    write_file("match.pgm", short_match.flat_map(row => {
      concat(["P5 10 1 255\n", row.bytes.map(digit => digit - '0')])
    }))

    write_file("contracts.csv", signed)
    write_file("rotation.csv", shown)
    scene()
  })
}

const report_command = "report match.pgm --contracts contracts.csv --rotation rotation.csv --fps 1"

test "whatever fails, the saved proposal is the old one or the new one" with scenarios {
  with_match(() => {
    write_file("next.csv", shown)
    check_all_or_nothing("{report_command} --out next.csv")
  })
}

// Ten seconds on a screen of four pixels. Each text has a mark for each frame that shows its board.
fn two_boards(first: Str, second: Str) -> Text {
  List
    .filled_by(10, frame => {
      large = if first[frame] == 'x' { "\u{1}" } else { "\0" }
      "P5 4 1 255\n{large.repeat(3)}{if second[frame] == 'x' { "\u{2}" } else { "\0" }}"
    })
    .join("")
}

const first_match = two_boards("xxx.......", "xxxxx.....")
const third_match = two_boards("xxx.xxx...", "xxxxxxxxxx")

fn with_season(rows: Str, scene: fn()) {
  with_tool(() => {
    write_file("contracts.csv", "{signed.lines()[0]}\nTucano,5,50,1\nSabiá,6,25,4\n")
    write_file("rotation.csv", "{shown.lines()[0]}\n1,0,10,Tucano\n2,0,10,Sabiá\n")
    write_file("season.csv", season_header + rows)
    write_file("first.pgm", first_match)
    write_file("third.pgm", third_match)
    write_file("corrected.pgm", two_boards("xx........", "xxxxxxx..."))
    write_file("cut.pgm", first_match[..first_match.size - 2])
    scene()
  })
}

fn recording(footage: Str, number: Int) -> Text {
  "{report_command.replace("match.pgm", footage)} --season season.csv --match {number}"
}

test "a run whose disk fails warns of a row just when it has dropped it" with scenarios {
  (good_syncs, is_dropped) = each((0, false), (1, true))
  row = "1,Loja Azul,7,1.5\n"
  with_season(row, () => {
    scenarios.set_disk_fault(:error_after(good_syncs))
    outcome = run_command(recording("first.pgm", 1))
    scenarios.set_disk_fault(:ok)
    expect outcome.exit_code == 2
    expect read_file("season.csv") == season_header + if is_dropped { first_rows } else { row }
    expect outcome.stderr.contains(drop_warning("Loja Azul", 1, "7.000", "1.500")) == is_dropped
  })
}

test "a proposal that can't be saved leaves the season as it was" with scenarios {
  with_season(third_rows, () => {
    expect run_command("{recording("first.pgm", 1)} --out nowhere/next.csv").exit_code == 2
    expect read_file("season.csv") == season_header + third_rows
  })
}

test "whatever fails, the season is the old one or the new one" with scenarios {
  with_season(third_rows, () => check_all_or_nothing(recording("first.pgm", 1)))
}

test "two runs at once do what one after the other would" with scenarios {
  number = each(1, 3)
  with_season("", () => {
    check_concurrent(
      "{recording("first.pgm", 1)} --out next.csv",
      "{recording("third.pgm", number)} --out next.csv",
    )
  })
}

test "a run that's waiting for frames holds up no other, and loses nothing" with scenarios {
  with_season("", () => {
    slow = start_command(recording("-", 1))
    slow.type_text(first_match[..20])
    expect slow.wait_for_exit(1s) is none
    expect run_command(recording("third.pgm", 3)).exit_code == 0
    slow.type_text(first_match[20..])
    slow.close_input()
    expect slow.wait_for_exit(1s) == 0
    expect read_file("season.csv") == season_header + first_rows + third_rows
  })
}

test "several runs at once all record their matches" with scenarios {
  with_season("", () => {
    simulate(only: [], () => {
      sim.set_max_delay(1s)
      for run in [1, 2, 3].map(number => start_command(recording("first.pgm", number))) {
        expect run.wait_for_exit(10m) == 0
      }
    })

    expect read_file("season.csv")
      == season_header + [1, 2, 3].map(number => first_rows.replace("1,", "{number},")).join("")
  })
}

test "a disk that fails leaves the season as it was, unless the new one is already in place"
    with scenarios {
  // A save syncs the new file, renames it, and then syncs its folder.
  (good_syncs, rows) = each((0, third_rows), (1, first_rows + third_rows))
  with_season(third_rows, () => {
    scenarios.set_disk_fault(:error_after(good_syncs))
    outcome = run_command(recording("first.pgm", 1))
    scenarios.set_disk_fault(:ok)
    expect outcome.exit_code == 2 and read_file("season.csv") == season_header + rows
    expect outcome.stderr.contains("the season has this match") == (good_syncs == 1)
  })
}
