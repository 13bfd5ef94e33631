// What the end-to-end tests share: a match's files, the commands, and reading a report.
import server/scenarios { CommandResult, run_command, write_file }
import ../main { with_tool }

pub const contracts_header = "sponsor,promised_seconds,min_area_percent,min_seconds\n"
pub const rotation_header = "board,from_seconds,to_seconds,sponsor\n"
pub const season_header = "match,sponsor,promised_seconds,earned_seconds\n"

pub const statement_header =
  "match,sponsor,promised_seconds,earned_seconds,made_up_seconds,arrears_seconds\n"

pub const uncovered_note = "Note: this rotation isn't expected to cover all that's owed."

// Each word is a frame, each digit is a pixel's label, and a slash starts a new row of pixels.
pub fn frames_of(footage: Str) -> List<u8> {
  footage.words().list().flat_map(frame => {
    rows = frame.split('/').list()
    pixels = rows.join("").bytes.map(digit => digit - '0')
    concat(["P5 {rows[0].size} {rows.size} 255\n", pixels])
  })
}

// The footage is as `frames_of` takes it, and the sheets have no headers.
pub data Inputs { footage: Text, contracts: Text, rotation: Text }

pub fn Inputs.write(self) {
  write_file("match.pgm", frames_of(@footage))
  write_file("contracts.csv", contracts_header + @contracts)
  write_file("rotation.csv", rotation_header + @rotation)
}

pub fn with_inputs(inputs: Inputs, scene: fn()) {
  with_tool(() => {
    inputs.write()
    scene()
  })
}

// Eight seconds, at one frame a second, on a screen of ten pixels.
pub const short_match = Inputs {
  footage: """
    1111000022
    1111000022
    1111000022
    0001111000
    0001111000
    1000000022
    0000000000
    0000220000
    """,
  contracts: "Café,2,20,2\nBanco,3,20,2\nUnused,0,0,0",
  rotation: "1,0,3,Café\n2,0,3,Café\n1,3,8,Banco\n2,6,8,Banco",
}

// Two sponsors take turns on one board, and the second's booking runs past the last frame.
pub const shared_board = Inputs {
  footage: "1111 1111 1111 1111 1111 1111",
  contracts: "Tucano,2,50,1\nSabiá,4,50,4\n",
  rotation: "1,0,2,Tucano\n1,2,9,Sabiá\n",
}

// Footage in which board 1 fills the screen in every frame.
pub fn still(frame_count: Int) -> Text { "1 ".repeat(frame_count) }

// Two matches of ten seconds, and the rows that they add to a season as matches 1 and 3.
pub const first_match = "1112 1112 1112 0002 0002 0000 0000 0000 0000 0000"
pub const first_rows = "1,Tucano,5,3\n1,Sabiá,6,5\n"
pub const third_match = "1112 1112 1112 0002 1112 1112 1112 0002 0002 0002"
pub const third_rows = "3,Tucano,5,6\n3,Sabiá,6,10\n"

// The first match is in match.pgm, and corrected.pgm and cut.pgm are other takes of it.
pub fn with_season(rows: Str, scene: fn()) {
  inputs = Inputs {
    footage: first_match,
    contracts: "Tucano,5,50,1\nSabiá,6,25,4\n",
    rotation: "1,0,10,Tucano\n2,0,10,Sabiá\n",
  }

  with_inputs(inputs, () => {
    whole = frames_of(first_match)
    write_file("cut.pgm", whole[..whole.size - 2])
    write_file("corrected.pgm", frames_of("1112 1112 0002 0002 0002 0002 0002 0000 0000 0000"))
    write_file("third.pgm", frames_of(third_match))
    write_file("season.csv", season_header + rows)
    scene()
  })
}

pub fn report_command(
  options: Str = "",
  frames: Str = "match.pgm",
  fps: Str = "1",
  rotation: Str = "rotation.csv",
) -> Text {
  "report {frames} --contracts contracts.csv --rotation {rotation} --fps {fps} {options}"
}

// A report that records its match in season.csv.
pub fn recording(
  number: Int,
  frames: Str = "match.pgm",
  options: Str = "",
  fps: Str = "1",
) -> Text {
  report_command("--season season.csv --match {number} {options}", frames, fps)
}

// What the command prints. It has to succeed, with just these warnings.
pub fn output_of(command: Str, warnings: Str = "") -> Text {
  outcome = run_command(command)
  expect outcome.exit_code == 0 and outcome.stderr == warnings
  outcome.stdout
}

pub fn refusal(message: Str) -> CommandResult {
  CommandResult { exit_code: 1, stderr: "sponsor-board: {message}\n" }
}

pub fn drop_warning(sponsor: Str, number: Int, promised: Str, earned: Str) -> Text {
  "sponsor-board: warning: {sponsor} has no contract, so its row for match {number} was dropped: "
    + "{promised} seconds promised, {earned} earned\n"
}

// The rows of a report's table and any notes below them, each with single spaces.
pub fn table_of(report: Str, title: Str) -> List<Text> {
  (_, some(section)) = report.cut_text("\n{title}") else panic("the report has no {title}")
  section.cut_text("\n\n").0.lines()[2..].map(line => line.words().list().join(" "))
}

// As a report prints them, with three places.
pub fn seconds(milliseconds: Int) -> Text {
  "{milliseconds / 1000}.{(milliseconds % 1000).zero_pad(3)}"
}
