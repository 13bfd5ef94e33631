// Runs the real main on a simulated machine. The tests of each subject are in end_to_end/.
import sim
import server/scenarios {
  CommandResult, check_all_or_nothing, check_concurrent, read_file, read_file_bytes, run_command,
  start_command, write_file,
}
import ./end_to_end/support {
  drop_warning, refusal, season_header, statement_header, table_of, uncovered_note,
}
import ./helpers { UpToThree }

pub fn with_tool(scene: fn()) { scenarios.run(main, autostart: false, scene) }

test "a missing file or command exits with 2" with scenarios {
  with_tool(() => {
    expect run_command("measure x")
      == CommandResult { exit_code: 2, stderr: "sponsor-board: \"x\": no such file or folder\n" }
    expect run_command("").exit_code == 2
  })
}

// Eight seconds, at one frame a second, on a screen of ten pixels.
const short_match = [
  "1111000022",
  "1111000022",
  "1111000022",
  "0001111000",
  "0001111000",
  "1000000022",
  "0000000000",
  "0000220000",
]

const signed = """
  sponsor,promised_seconds,min_area_percent,min_seconds
  Café,2,20,2
  Banco,3,20,2
  Unused,0,0,0
  """

const shown = """
  board,from_seconds,to_seconds,sponsor
  1,0,3,Café
  2,0,3,Café
  1,3,8,Banco
  2,6,8,Banco
  """

fn with_match(scene: fn()) {
  with_tool(() => {
    write_file("match.pgm", short_match.flat_map(row => {
      concat(["P5 10 1 255\n", row.bytes.map(digit => digit - '0')])
    }))

    write_file("contracts.csv", signed)
    write_file("rotation.csv", shown)
    scene()
  })
}

const report_command = "report match.pgm --contracts contracts.csv --rotation rotation.csv --fps 1"

test "whatever fails, the saved proposal is the old one or the new one" with scenarios {
  with_match(() => {
    write_file("next.csv", shown)
    check_all_or_nothing("{report_command} --out next.csv")
  })
}

test "the proposal never replaces an input" with scenarios {
  name = each("match.pgm", "contracts.csv", "./rotation.csv")
  with_match(() => {
    before = read_file(name.trim_prefix("./"))
    outcome = run_command("{report_command} --out {name}")
    expect outcome.exit_code == 2 and outcome.stderr.contains("--out is one of the inputs")
    expect read_file(name.trim_prefix("./")) == before
  })
}

// Whichever file the frames came from, and however they got here, it may be the only copy.
test "the proposal replaces any file but one of frames" (width: UpToThree, label: u8)
    with scenarios {
  source = each("match.pgm", "-")
  gap = each(" ", "\n", "# camera 2\n")
  footage = concat(["P5{gap}{width + 1} 1 255\n", List.filled(width + 1, label)])
  command = "{report_command.replace("match.pgm", source)} --out"
  with_match(() => {
    write_file("match.pgm", footage)
    write_file("last_match.pgm", footage)
    for name in ["match.pgm", "last_match.pgm"] {
      outcome = run_command("{command} {name}", input: footage)
      expect (outcome.exit_code, outcome.stdout) == (2, "")
      expect read_file_bytes(name) == footage
    }

    expect run_command("{command} new.csv", input: footage).exit_code == 0
    for stale in ["", "P", shown] {
      write_file("next.csv", stale)
      expect run_command("{command} next.csv", input: footage).exit_code == 0
      expect read_file("next.csv") == read_file("new.csv")
    }
  })
}

// Board 1 fills the screen in every frame.
fn report_on_still(
  frame_count: Int,
  contract_rows: Str,
  rotation_rows: Str,
  options: Str,
  warnings: Str = "",
) -> Text {
  write_file("match.pgm", "P5 1 1 255\n\u{1}".repeat(frame_count))
  write_file("contracts.csv", "{signed.lines()[0]}\n{contract_rows}")
  write_file("rotation.csv", "{shown.lines()[0]}\n{rotation_rows}")
  outcome = run_command(report_command.replace("--fps 1", options))
  expect outcome.exit_code == 0 and outcome.stderr == warnings
  outcome.stdout
}

test "the statement changes nothing" with scenarios {
  sheet = season_header + "3,Tucano,5,6\n1,Tucano,5,2\n"
  stdout = statement_header + "1,Tucano,5.000,2.000,0.000,3.000\n3,Tucano,5.000,6.000,1.000,2.000\n"
  with_tool(() => {
    write_file("season.csv", sheet)
    expect run_command("season season.csv") == CommandResult { stdout }
    expect read_file("season.csv") == sheet
  })
}

test "a missing or bad season gives no statement" with scenarios {
  with_tool(() => {
    expect run_command("season season.csv").exit_code == 2
    write_file("season.csv", season_header + "1,Tucano,5,3\n2,Tucano,5,5\n1,TUCANO,5,4\n")
    expect run_command("season season.csv") == refusal("season.csv: TUCANO is in match 1 twice")
  })
}

// Ten seconds on a screen of four pixels. Each text has a mark for each frame that shows its board.
fn two_boards(first: Str, second: Str) -> Text {
  List
    .filled_by(10, frame => {
      large = if first[frame] == 'x' { "\u{1}" } else { "\0" }
      "P5 4 1 255\n{large.repeat(3)}{if second[frame] == 'x' { "\u{2}" } else { "\0" }}"
    })
    .join("")
}

const first_match = two_boards("xxx.......", "xxxxx.....")
const third_match = two_boards("xxx.xxx...", "xxxxxxxxxx")

fn with_season(rows: Str, scene: fn()) {
  with_tool(() => {
    write_file("contracts.csv", "{signed.lines()[0]}\nTucano,5,50,1\nSabiá,6,25,4\n")
    write_file("rotation.csv", "{shown.lines()[0]}\n1,0,10,Tucano\n2,0,10,Sabiá\n")
    write_file("season.csv", season_header + rows)
    write_file("first.pgm", first_match)
    write_file("third.pgm", third_match)
    write_file("corrected.pgm", two_boards("xx........", "xxxxxxx..."))
    write_file("cut.pgm", first_match[..first_match.size - 2])
    scene()
  })
}

fn recording(footage: Str, number: Int) -> Text {
  "{report_command.replace("match.pgm", footage)} --season season.csv --match {number}"
}

const first_rows = "1,Tucano,5,3\n1,Sabiá,6,5\n"
const third_rows = "3,Tucano,5,6\n3,Sabiá,6,10\n"

test "late and corrected footage can be run at any time" with scenarios {
  runs = each(
    [("first.pgm", 1), ("third.pgm", 3), ("corrected.pgm", 1)],
    [("third.pgm", 3), ("corrected.pgm", 1), ("third.pgm", 3)],
  )

  statement = """
    1,Tucano,5.000,2.000,0.000,3.000
    1,Sabiá,6.000,7.000,0.000,0.000
    3,Tucano,5.000,6.000,1.000,2.000
    3,Sabiá,6.000,10.000,0.000,0.000

    """
  with_season("", () => {
    for (footage, number) in runs {
      expect run_command(recording(footage, number)).exit_code == 0
    }

    expect run_command(recording("cut.pgm", 3)) == refusal("frame 9: it's cut short")
    expect run_command("season season.csv")
      == CommandResult { stdout: statement_header + statement }
    expect read_file("season.csv") == "{season_header}1,Tucano,5,2\n1,Sabiá,6,7\n{third_rows}"
  })
}

test "running a match again names each row that it drops, on a line of its own" with scenarios {
  other_match = "2,Rádio Sul,2,2\n"
  with_season("1,Loja Azul,7,1.5\n1,SABIÁ,6,0\n1,\"Bar\nSol\",0,0\n" + other_match, () => {
    outcome = run_command(recording("first.pgm", 1))
    expect read_file("season.csv") == season_header + first_rows + other_match
    expect outcome.exit_code == 0
    expect outcome.stderr
      == drop_warning("Loja Azul", 1, "7.000", "1.500")
        + drop_warning(`Bar\x0aSol`, 1, "0.000", "0.000")
    expect run_command(recording("first.pgm", 1)) == CommandResult { stdout: outcome.stdout }
  })
}

test "a run whose disk fails warns of a row just when it has dropped it" with scenarios {
  (good_syncs, is_dropped) = each((0, false), (1, true))
  row = "1,Loja Azul,7,1.5\n"
  with_season(row, () => {
    scenarios.set_disk_fault(:error_after(good_syncs))
    outcome = run_command(recording("first.pgm", 1))
    scenarios.set_disk_fault(:ok)
    expect outcome.exit_code == 2
    expect read_file("season.csv") == season_header + if is_dropped { first_rows } else { row }
    expect outcome.stderr.contains(drop_warning("Loja Azul", 1, "7.000", "1.500")) == is_dropped
  })
}

test "a wrong option for the season exits with 2, and changes nothing" with scenarios {
  (options, message) = each(
    ("--season season.csv", "--season and --match go together"),
    ("--match 1", "--season and --match go together"),
    ("--season season.csv --match 0", "--match"),
    ("--season season.csv --match 10000", "--match"),
    ("--season season.csv --match 1.5", "--match"),
    ("--season typo.csv --match 1", "no such file"),
    ("--season typo.csv --match 1 --out typo.csv", "no such file"),
    ("--season season.csv --match 1 --out ./season.csv", "--out is one of the inputs"),
    ("--season ./contracts.csv --match 1", "--season is one of the inputs"),
    ("--season rotation.csv --match 1", "--season is one of the inputs"),
    ("--season first.pgm --match 1", "--season is one of the inputs"),
    ("--season third.pgm --match 1", "--season is a file of frames"),
  )

  with_season(third_rows, () => {
    outcome = run_command("{report_command.replace("match.pgm", "first.pgm")} {options}")
    expect (outcome.exit_code, outcome.stdout) == (2, "") and outcome.stderr.contains(message)
    expect read_file("season.csv") == season_header + third_rows and read_file("typo.csv") is none
  })
}

const season_at_out = CommandResult {
  exit_code: 2,
  stderr: "sponsor-board: --out is a season file (see --help)\n",
}

test "--out doesn't replace the season in a run without --season" with scenarios {
  sheet = "sponsor;match;promised_seconds;earned_seconds\nTucano;1;6;2,5\n"
  with_match(() => {
    write_file("season.csv", sheet)
    expect run_command("{report_command} --out season.csv") == season_at_out
    expect run_command("season season.csv")
      == CommandResult { stdout: statement_header + "1,Tucano,6.000,2.500,0.000,3.500\n" }
  })
}

// A season's header in any layout, or one that's nearly so.
fn any_header() -> Text {
  var names: List<Text> = ["match", "sponsor", "promised_seconds", "earned_seconds"]
  for at in 1..4 { names.swap(at, Sim.below(at + 1)) }
  if Sim.below(6) == 1 { names[0] = sim.one_of(["board", "MATCH", "sponsor"]) }
  if Sim.below(6) == 1 { names.push(sim.one_of(["", "arrears_seconds"])) }

  quote = sim.one_of(["", "\""])
  padding = sim.one_of([" ", " ", "\t", "\n"]).repeat(sim.one_of([0, 0, 1, 5000]))
  cells = names.map(name => "{quote}{name}{padding}{quote}")
  "{sim.one_of(["", "\u{feff}", "\r\n\n"])}{cells.join(sim.one_of([",", ";", "\t", "|", ":"]))}"
}

// The `season` command judges the header, with no rows below it.
test "a proposal replaces a file just when its header isn't a season's" (rows: List<u8>)
    with scenarios {
  header = any_header()
  sheet = concat([header, if rows.is_empty() { "" } else { sim.one_of(["\n", "\r\n"]) }, rows])
  command = each(recording("first.pgm", 1), report_command.replace("match.pgm", "first.pgm"))
  with_season("", () => {
    write_file("other.csv", header)
    is_season = run_command("season other.csv").exit_code == 0
    write_file("other.csv", sheet)
    outcome = run_command("{command} --out other.csv")
    if is_season {
      expect read_file_bytes("other.csv") == sheet and read_file("season.csv") == season_header
      expect outcome == season_at_out
    } else {
      expect outcome.exit_code == 0 and read_file("other.csv")?.starts_with("board,from") == true
    }
  })
}

test "a season that's started while a run waits for frames isn't replaced" with scenarios {
  with_season("", () => {
    slow = start_command("{recording("-", 1)} --out new.csv")
    slow.type_text(first_match)
    expect slow.wait_for_exit(1s) is none
    write_file("new.csv", season_header + third_rows)
    slow.close_input()
    expect slow.wait_for_exit(1s) == 2
    expect read_file("new.csv") == season_header + third_rows
    expect read_file("season.csv") == season_header
  })
}

test "a bad season is refused before the frames, even in the match that's run" with scenarios {
  with_season("1,Loja,1,1\n1,LOJA,1,1\n", () => {
    expect run_command(recording("cut.pgm", 1)) == refusal("season.csv: LOJA is in match 1 twice")
  })
}

test "a match that takes arrears past the limit gives no report or proposal" with scenarios {
  rows = "2,Tucano,999998.001,0\n"
  with_season(rows, () => {
    expect run_command("{recording("first.pgm", 1)} --out next.csv")
      == refusal("season.csv: Tucano's arrears pass 1000000 seconds in match 2")
    expect read_file("season.csv") == season_header + rows and read_file("next.csv") is none
  })
}

test "a match that's too long isn't recorded" with scenarios {
  with_season("", () => {
    write_file("long.pgm", "P5 1 1 255\n\u{1}".repeat(1001))
    write_file("rotation.csv", "{shown.lines()[0]}\n1,0,1000000,Tucano\n")
    expect run_command(recording("long.pgm", 1).replace("--fps 1", "--fps 0.001"))
      == refusal("the frames last over 1000000 seconds, so check --fps")
    expect read_file("season.csv") == season_header
  })
}

test "a proposal that can't be saved leaves the season as it was" with scenarios {
  with_season(third_rows, () => {
    expect run_command("{recording("first.pgm", 1)} --out nowhere/next.csv").exit_code == 2
    expect read_file("season.csv") == season_header + third_rows
  })
}

test "whatever fails, the season is the old one or the new one" with scenarios {
  with_season(third_rows, () => check_all_or_nothing(recording("first.pgm", 1)))
}

test "two runs at once do what one after the other would" with scenarios {
  number = each(1, 3)
  with_season("", () => {
    check_concurrent(
      "{recording("first.pgm", 1)} --out next.csv",
      "{recording("third.pgm", number)} --out next.csv",
    )
  })
}

test "a run that's waiting for frames holds up no other, and loses nothing" with scenarios {
  with_season("", () => {
    slow = start_command(recording("-", 1))
    slow.type_text(first_match[..20])
    expect slow.wait_for_exit(1s) is none
    expect run_command(recording("third.pgm", 3)).exit_code == 0
    slow.type_text(first_match[20..])
    slow.close_input()
    expect slow.wait_for_exit(1s) == 0
    expect read_file("season.csv") == season_header + first_rows + third_rows
  })
}

test "several runs at once all record their matches" with scenarios {
  with_season("", () => {
    simulate(only: [], () => {
      sim.set_max_delay(1s)
      for run in [1, 2, 3].map(number => start_command(recording("first.pgm", number))) {
        expect run.wait_for_exit(10m) == 0
      }
    })

    expect read_file("season.csv")
      == season_header + [1, 2, 3].map(number => first_rows.replace("1,", "{number},")).join("")
  })
}

test "the season's totals take in later matches, and count a corrected one once" with scenarios {
  with_season("", () => {
    expect table_of(run_command(recording("first.pgm", 1)).stdout, "Season")
      == ["Tucano 1 5.000 3.000 2.000 0.000 2.000", "Sabiá 1 6.000 5.000 1.000 0.000 1.000"]
    expect table_of(run_command(recording("third.pgm", 3)).stdout, "Season")
      == ["Tucano 2 10.000 9.000 2.000 1.000 1.000", "Sabiá 2 12.000 15.000 1.000 1.000 0.000"]
    expect table_of(run_command(recording("corrected.pgm", 1)).stdout, "Season")
      == ["Tucano 2 10.000 8.000 3.000 1.000 2.000", "Sabiá 2 12.000 17.000 0.000 0.000 0.000"]
  })
}

const edited_season = """
  match;sponsor;promised_seconds;earned_seconds
  10;TUCANO;5;4,25
  10;loja azul;3;3,5
  9;Engano;7;0
  9;tucano;5;0
  2;Tucano;8;20
  2;Rádio Sul;2;2
  2;Loja Azul;3;1
  2;SABIÁ;6;1,5
  """

test "former sponsors follow the others, as the statement first has them" with scenarios {
  tables = """
    Screen time, in seconds
    Sponsor  Promised  Earned  Shortfall  Too small  Too short
    Tucano      5.000   6.000      0.000      0.000      0.000
    Sabiá       6.000  10.000      0.000      0.000      0.000

    Season, in seconds
    Sponsor    Matches  Promised  Earned  Shortfall  Made up  Arrears
    Tucano           3    18.000  30.250      0.750    0.000    0.750
    Sabiá            2    12.000  11.500      4.500    4.000    0.500
    Rádio Sul        1     2.000   2.000      0.000    0.000    0.000
    Loja Azul        2     6.000   4.500      2.000    0.500    1.500

    Next match, in seconds
    Sponsor     Owed  Slots  Forecast  Uncovered
    Tucano     5.750      1     6.000      0.000
    Sabiá      6.500      1    10.000      0.000
    Loja Azul  1.500      0     0.000      1.500
    Note: this rotation isn't expected to cover all that's owed.

    Proposed rotation
    board,from_seconds,to_seconds,sponsor
    1,0,10,Tucano
    2,0,10,Sabiá

    """
  with_season("", () => {
    write_file("season.csv", edited_season)
    expect run_command(recording("-", 9), input: third_match).stdout.ends_with(tables)
  })
}

test "the next match owes the arrears that are left after every match" with scenarios {
  with_season("", () => {
    expect table_of(run_command(recording("first.pgm", 1)).stdout, "Next match")
      == ["Tucano 7.000 1 3.000 4.000", "Sabiá 7.000 1 5.000 2.000", uncovered_note]
    expect table_of(run_command(recording("third.pgm", 3)).stdout, "Next match")
      == ["Tucano 6.000 1 6.000 0.000", "Sabiá 6.000 1 10.000 0.000"]
    expect table_of(run_command(recording("corrected.pgm", 1)).stdout, "Next match")
      == ["Tucano 7.000 1 2.000 5.000", "Sabiá 6.000 1 7.000 0.000", uncovered_note]
  })
}

test "the plan aims at the arrears, but not at the cost of a promise" with scenarios {
  (rows, outlook) = each(
    ("1,Tucano,2,0\n2,Tucano,4,0\n", "Tucano 8.000 8 8.000 0.000"),
    ("1,Tucano,1000000,0\n", "Tucano 1000002.000 8 8.000 999994.000"),
  )

  options = "--fps 1 --slot 1 --season season.csv --match 3"
  with_season(rows, () => {
    stdout = report_on_still(10, "Tucano,2,0,0\nSabiá,2,0,0", "1,0,2,Tucano\n1,2,10,Sabiá", options)
    expect table_of(stdout, "Next match")[..2] == [outlook, "Sabiá 2.000 2 2.000 0.000"]
  })
}

// A match in which each of three sponsors may have a contract, with its promise and what it earns.
data Fixture { number: UpToThree, deals: [(UpToThree, UpToThree)?; 3] }

// This shares no code with the program. Arrears are the most that's missing from any run of matches
// that ends with the last, which is another way to say that no surplus is banked.
test "a season's figures follow from the last run of each match" (fixtures: [Fixture; 5])
    with scenarios {
  with_season("", () => {
    var latest: [[(UpToThree, UpToThree)?; 3]; 4] = [[none; 3]; 4]
    for fixture in fixtures {
      var warnings = ""
      for sponsor, deal in latest[fixture.number] {
        if deal is some((promised, earned)) and fixture.deals[sponsor] is none {
          warnings.add(
            drop_warning("S{sponsor}", 9 + fixture.number, "{promised}.000", "{earned}.000")
          )
        }
      }

      latest[fixture.number] = fixture.deals
      var contract_rows = "", rotation_rows = ""
      for sponsor, deal in fixture.deals {
        (promised, earned) = deal else continue
        contract_rows.add("S{sponsor},{promised},0,0\n")
        if earned > 0 {
          rotation_rows.add("1,{3 * sponsor},{3 * sponsor + earned},S{sponsor}\n")
        }
      }

      options = "--fps 1 --season season.csv --match {9 + fixture.number}"
      stdout = report_on_still(9, contract_rows, rotation_rows, options, warnings)
      var totals = List<Text>(), owed = List<Text>()
      for sponsor in 0..3 {
        played = latest.filter_map(deals => deals[sponsor])
        missing = played.map(deal => deal.0 - deal.1)
        arrears = List.filled_by(played.size + 1, from => missing[from..].sum()).max() else 0
        shortfall = missing.sum(time => max(time, 0))
        times = [
          played.sum(deal => deal.0),
          played.sum(deal => deal.1),
          shortfall,
          shortfall - arrears,
          arrears,
        ]
        if not played.is_empty() {
          totals.push("S{sponsor} {played.size} {times.map(time => "{time}.000").join(" ")}")
        }

        if fixture.deals[sponsor] is some(deal) {
          owed.push("S{sponsor} {deal.0 + arrears}.000")
        } else if arrears > 0 {
          owed.push("S{sponsor} {arrears}.000")
        }
      }

      expect table_of(stdout, "Season").sorted() == totals
      outlooks = table_of(stdout, "Next match").filter(row => row != uncovered_note)
      expect outlooks.map(row => row.words().list()[..2].join(" ")).sorted() == owed
      expect stdout.contains(uncovered_note) == outlooks.any(row => not row.ends_with(" 0.000"))
    }
  })
}

test "a disk that fails leaves the season as it was, unless the new one is already in place"
    with scenarios {
  // A save syncs the new file, renames it, and then syncs its folder.
  (good_syncs, rows) = each((0, third_rows), (1, first_rows + third_rows))
  with_season(third_rows, () => {
    scenarios.set_disk_fault(:error_after(good_syncs))
    outcome = run_command(recording("first.pgm", 1))
    scenarios.set_disk_fault(:ok)
    expect outcome.exit_code == 2 and read_file("season.csv") == season_header + rows
    expect outcome.stderr.contains("the season has this match") == (good_syncs == 1)
  })
}
