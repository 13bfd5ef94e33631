const header = "sponsor,promised_seconds,min_area_percent,min_seconds\n"

const guarana = Contract {
  sponsor: "Guaraná",
  promised_seconds: 600,
  min_area_percent: 0.5,
  min_seconds: 1.5,
}

fn refusal(bytes: [u8]) -> Text {
  _ = parse(bytes) catch e { return e.message }
  "accepted"
}

test "plain CSV and a Brazilian spreadsheet's read the same" {
  expect parse(header + "Guaraná, 600, 0.5, 1.5\n") == [guarana]
  expect parse("\u{feff}{header.replace(",", ";")}Guaraná;600;0,5;1,5\r\n;;;\r\n") == [guarana]
}

test "the header says what the separator is" {
  separator = each(",", ";", "\t", "|")
  sheet = "{header}\"A;\n;7\",1,0,0\n".replace(",", separator)
  expect parse(sheet).map(contract => contract.sponsor) == ["A;\n;7"]
  expect refusal("sponsor{separator}promised_seconds\n")
    == "it has no column named min_area_percent"
}

test "a thousands mark isn't taken for a decimal point" {
  expect refusal(header.replace(",", ";") + "A;1.500;1;1\n")
    == "promised_seconds: has a point, but its decimal mark should be a comma, on line 2"
}

test "a mistake is refused, with its line" {
  expect refusal(header + "Café,1,1,1\nCAFÉ,2,2,2\n") == "CAFÉ already has a contract, on line 3"
  expect refusal(header + "A,-1,1,1\n") == "promised_seconds: must be 0 to 1000000, on line 2"
  expect refusal(header + "A,1,101,1\n") == "min_area_percent: must be 0 to 100, on line 2"
  expect refusal(header + "A,1,1,0.0001\n")
    == "min_seconds: must be a number with at most 3 decimal places, on line 2"
  expect refusal(header + " ,1,1,1\n") == "sponsor: can't be blank, on line 2"
  expect refusal(header + "A,1,1\n")
    == "a row has a different number of cells than the header, on line 2"
  expect refusal("") == "it has no column named sponsor"
  expect refusal([0xe9]) == "it isn't UTF-8, so save it as CSV UTF-8"
}

test "the size minimum rounds up to a whole pixel" {
  expect guarana.min_pixels(Screen { width: 1920, height: 1080 }) == 10_368
  expect guarana.min_pixels(Screen { width: 201, height: 1 }) == 2
  expect Contract { ..guarana, min_area_percent: 0 }.min_pixels(Screen { width: 9, height: 9 }) == 1
}

expect guarana.shortfall(599_999) == 1
expect guarana.shortfall(600_001) == 0
