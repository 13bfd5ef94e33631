import ./contracts { Contract }
import ./helpers { contract, ledger_of, measure }
import ./rotation { Rotation }

const header = "match,sponsor,promised_seconds,earned_seconds\n"

fn statement_rows(sheet: Str) -> List<Text> {
  parse(sheet).statement().lines()[1..].map(line => copy line)
}

fn refusal(sheet: Str) -> Text {
  _ = parse(sheet) catch e { return e.message }
  "accepted"
}

test "a header alone starts a season" {
  expect parse(header).statement()
    == "match,sponsor,promised_seconds,earned_seconds,made_up_seconds,arrears_seconds\n"
}

test "a surplus makes up earlier shortfalls, and isn't banked for later ones" {
  expect statement_rows(header + "1,A,5,9\n2,A,5,2\n3,A,5,6\n4,A,5,20\n5,A,5,4.999") == [
    "1,A,5.000,9.000,0.000,0.000",
    "2,A,5.000,2.000,0.000,3.000",
    "3,A,5.000,6.000,1.000,2.000",
    "4,A,5.000,20.000,2.000,0.000",
    "5,A,5.000,4.999,0.000,0.001",
  ]
}

test "rows go by match and then as in the file, and names match whatever their case" {
  sheet = "\u{feff}sponsor;match;earned_seconds;promised_seconds\r\n"
    + "SABIÁ;10;3,5;2\r\n;;;\r\nSabia;10;3;2\r\n Sabia\u{301} ;9;0;2\r\n=Loja, Sul;9;0;1\r\n"
  expect statement_rows(sheet) == [
    "9,Sabia\u{301},2.000,0.000,0.000,2.000",
    `"9","'=Loja, Sul","1.000","0.000","0.000","1.000"`,
    "10,SABIÁ,2.000,3.500,1.500,0.500",
    "10,Sabia,2.000,3.000,0.000,0.000",
  ]
}

test "a mistake in a season is refused" {
  expect refusal(header + "1,Café,5,3\n2,Café,5,5\n1,CAFÉ,5,4") == "CAFÉ is in match 1 twice"
  expect refusal(header + "{each(0, 10_000)},A,1,1") == "match: must be 1 to 9999, on line 2"
  expect refusal(header + "1,A,1,-1") == "earned_seconds: must be 0 to 1000000, on line 2"
  expect refusal(header + "1, ,1,1") == "sponsor: can't be blank, on line 2"
  expect refusal("") == "it has no column named match"
}

test "any other column is refused, even with no rows" {
  expect refusal(header.replace("\n", each(",notes\n", ",\n", ", match\n")))
    == "it may only have the columns match, sponsor, promised_seconds, earned_seconds"
}

test "arrears may reach a million seconds, but never pass it" {
  full = header + "1,A,1000000,0\n1,B,1000000,0\n"
  expect refusal(full + "2,A,0,1\n3,A,1,0") == "accepted"
  expect refusal(full + "3,A,0,1000000\n2,A,0.001,0")
    == "A's arrears pass 1000000 seconds in match 2"
}

// Staff may type any name, and a spreadsheet has to be kept from running some.
test "a saved season reads back the same" (pieces: List<u8>, promised: Seconds, earned: Seconds) {
  awkward = ["A", "é", " ", "\t", "\n", "\r", "'", "\"", ",", ";", "|", "=", "-", "+", "@", "7"]
  name = pieces.map(piece => awkward[Int(piece) % awkward.size]).join("")
  sheet = "{header}9999,\"{name.replace("\"", "\"\"")}\",{promised},{earned}"
  if csv.unescape_formula(name.trim_chars(ascii_set(" \t"))).is_blank() {
    expect refusal(sheet) == "sponsor: can't be blank, on line 2"
    return
  }

  read = parse(sheet)
  expect parse(read.csv_text()).entries == read.entries
}

test "a space behind an apostrophe is trimmed like any other" {
  expect statement_rows(header + "1,' 7,0,0") == ["1,7,0.000,0.000,0.000,0.000"]
}

test "a match's rows are replaced by one for each contract, and the others are kept" {
  signed = [contract(2.5, 0, 0), Contract { ..contract(1, 0, 0), sponsor: "Banco" }]
  played = ledger_of(measure([""]), 1, Rotation.of([]), signed)
  before = parse(header + "3,café,9,0.25\n2,Banco,7,7\n2,Engano,7,0\n1,Loja,1.125,0")
  expect before.with_match(2, played).csv_text()
    == header + "1,Loja,1.125,0\n2,Café,2.5,0\n2,Banco,1,0\n3,café,9,0.25\n"
}
