const header = "board,from_seconds,to_seconds,sponsor\n"

const signed: List<Contract> = [
  Contract { sponsor: "Café", promised_seconds: 1, min_area_percent: 0, min_seconds: 0 },
  Contract { sponsor: "Banco", promised_seconds: 1, min_area_percent: 0, min_seconds: 0 },
]

fn refusal(rows: Str) -> Text {
  _ = parse(header + rows, signed) catch e { return e.message }
  "accepted"
}

test "rows may be in any order, and may touch" {
  expect parse(header + "2,0,9,banco\n1,1.5,3,Banco\n1,0,1.5,CAFÉ\n", signed).bookings == [
    Booking { board: 1, from: 0, to: 1500, sponsor: 0 },
    Booking { board: 1, from: 1500, to: 3000, sponsor: 1 },
    Booking { board: 2, from: 0, to: 9000, sponsor: 1 },
  ]
  expect parse(header, signed).bookings.is_empty()
}

test "a mistake is refused" {
  expect refusal("1,0,10,Café\n2,0,10,Café\n1,9.999,20,Banco\n")
    == "board 1 is booked twice at 9.999 seconds"
  expect refusal("1,0,10,Café\n1,0,10,Café\n") == "board 1 is booked twice at 0 seconds"
  expect refusal("1,0,10,Cafe\n") == "\"Cafe\" has no contract, on line 2"
  expect refusal("1,5,5,Café\n") == "to_seconds must be after from_seconds, on line 2"
  expect refusal("{each(0, 256)},0,5,Café\n") == "board: must be 1 to 255, on line 2"
}

type OneToFour = Int where 1 <= it <= 4

test "bookings are refused exactly when two share a moment" (
  rows: List<(OneToFour, OneToFour, OneToFour)>,
) {
  bookings = rows.first_items(5).map(((board, from, length)) => {
    Booking { board, from: 2 * from, to: 2 * from + length, sponsor: 0 }
  })

  moments =
    bookings.flat_map(one => List.filled_by(one.to - one.from, t => (one.board, one.from + t)))
  if Set.of(moments).size == moments.size {
    expect Set.of(Rotation.of(bookings).bookings) == Set.of(bookings)
  } else {
    expect Rotation.of(bookings) fails DoubleBooking { .. }
  }
}

test "lineups become a row for each slot that has a sponsor" {
  var lineups = List<Lineup>.filled(2, Lineup.filled(256, none))
  lineups[0][255] = 0
  lineups[0][1] = 1
  lineups[1][1] = 0
  rotation = Rotation.of_lineups(Periods { match_length: 45_500, length: 30_000 }, lineups)
  expect rotation.csv_text(signed) == header + "1,0,30,Banco\n1,30,45.5,Café\n255,0,30,Café\n"
}

test "a written rotation reads back, whatever the sponsor's name" {
  named = [Contract { ..signed[0], sponsor: each("=Soma()", "A, \"B\"; C", "'tis", "+55", "007") }]
  rotation = Rotation.of([Booking { board: 3, from: 1, to: 1_500_000, sponsor: 0 }])
  expect parse(rotation.csv_text(named), named) == rotation
}

test "semicolons in a name aren't taken for the separator" {
  named = [Contract { ..signed[0], sponsor: "'" }, Contract { ..signed[0], sponsor: ";\n;7" }]
  rotation = Rotation.of([1, 2].map(board => Booking { board, from: 0, to: 1, sponsor: 1 }))
  expect parse(rotation.csv_text(named), named) == rotation
}

// Names are made of what CSV and spreadsheets treat specially.
table Mark   | text: Str {
  letter     | "a"
  accent     | "é"
  digit      | "7"
  space      | " "
  hard_space | "\u{a0}"
  tab        | "\t"
  newline    | "\n"
  return_key | "\r"
  comma      | ","
  semicolon  | ";"
  quote      | "\""
  apostrophe | "'"
  equals     | "="
  minus      | "-"
}

type Marks = List<Mark> where it.size <= 5

// A forecast is proved of a Rotation, so the text has to mean the same one.
test "any rotation reads back, for any contracts that can be read" (
  names: (Marks, Marks),
  slots: [(Board, u8, Bool); 6],
  length: Milliseconds,
) {
  var sheet = "sponsor,promised_seconds,min_area_percent,min_seconds\n"
  for marks in [names.0, names.1] {
    sheet.add("\"{marks.map(mark => mark.text).join("").replace("\"", "\"\"")}\",1,0,0\n")
  }

  named = contracts.parse(sheet) catch _ { return }
  periods = Periods { match_length: max(length, 1), length: 1 + length / 3 }
  var lineups = List<Lineup>.filled(periods.count(), Lineup.filled(256, none))
  for (board, period, is_second) in slots {
    lineups[Int(period) % lineups.size][board] = Int(is_second)
  }

  rotation = Rotation.of_lineups(periods, lineups)
  expect parse(rotation.csv_text(named), named) == rotation
}
