// The plan for the next match, and its forecast.
import server/scenarios { read_file, write_file }
import ../helpers { UpToThree }
import ./support {
  Inputs, output_of, report_command, rotation_header, seconds, short_match, still, table_of,
  uncovered_note, with_inputs,
}

const short_slot_note =
  "Note: a contract's min_seconds is longer than a slot, so it got none. Raise --slot.\n"

test "the report says what a plan can't cover" with scenarios {
  with_inputs(short_match, () => {
    stdout = output_of(report_command("--slot 1"))
    expect stdout.contains("Banco    4.000      0     0.000      4.000")
    expect stdout.contains(uncovered_note)
    expect stdout.contains(short_slot_note)
  })
}

test "two boards that are mostly seen together go to two sponsors" with scenarios {
  inputs = Inputs {
    footage: "1100 1122 1122 1122 1122 0022 ".repeat(4),
    contracts: "Tucano,16,1,1\nSabiá,16,1,1",
    rotation: "2,0,24,Sabiá",
  }

  with_inputs(inputs, () => {
    write_file("next.csv", rotation_header + "1,0,6,Tucano\n")
    expect table_of(output_of(report_command("--slot 6 --out next.csv")), "Next match")
      == ["Tucano 32.000 4 20.000 12.000", "Sabiá 16.000 4 20.000 0.000", uncovered_note]
    expect read_file("next.csv")?.count("\n") == 9
  })
}

test "a last slot that's shorter than a sponsor's minimum covers nothing" with scenarios {
  inputs = Inputs {
    footage: still(40),
    contracts: "A,20,0,1\nB,4,0,15",
    rotation: "1,0,20,A\n1,20,40,B",
  }

  with_inputs(inputs, () => {
    stdout = output_of(report_command())
    expect table_of(stdout, "Next match")[1] == "B 4.000 0 0.000 4.000"
    expect stdout.ends_with("\n1,0,30,A\n1,30,40,A\n")
  })
}

// The two slots have two frames and one, and each frame lasts two seconds.
test "a slot covers no more time than its frames last" with scenarios {
  inputs = Inputs { footage: still(3), contracts: "A,3,0,0\nB,1.5,0,0", rotation: "1,0,6,A" }
  with_inputs(inputs, () => {
    expect table_of(output_of(report_command("--slot 3", fps: "0.5")), "Next match")[..2]
      == ["A 3.000 1 4.000 0.000", "B 3.000 1 2.000 1.000"]
  })
}

test "slots that are too short don't lower what the others are worth" with scenarios {
  with_inputs(Inputs { footage: still(100), contracts: "A,85,1,20", rotation: "1,0,100,A" }, () => {
    stdout = output_of(report_command())
    expect table_of(stdout, "Next match") == ["A 85.000 3 90.000 0.000"]
    expect stdout.ends_with("\n1,0,30,A\n1,30,60,A\n1,60,90,A\n")
  })
}

// The slots have 3, 2, 3 and 2 frames, and the board fills one of the two that are long enough.
test "a board's share of the camera is its share of the slots that are long enough" with scenarios {
  footage = "1111 1111 1111 1111 1111 0000 0000 0000 1111 1111"
  with_inputs(Inputs { footage, contracts: "Tucano,1,50,1", rotation: "1,0,4,Tucano" }, () => {
    stdout = output_of(report_command("--slot 1", fps: "2.5"))
    expect table_of(stdout, "Next match") == ["Tucano 1.000 2 1.200 0.000"]
    expect stdout.ends_with("\n1,0,1,Tucano\n1,2,3,Tucano\n")
  })
}

// The first slot has two frames, which last four seconds.
test "a sponsor that got a slot isn't said to have none" with scenarios {
  with_inputs(Inputs { footage: still(3), contracts: "A,1,0,3.5", rotation: "" }, () => {
    stdout = output_of(report_command("--slot 3", fps: "0.5"))
    expect stdout.ends_with("\n1,0,3,A\n") and not stdout.contains(short_slot_note)
  })
}

// With the one board to itself for several slots, nothing else could leave the sponsor without any.
test "the note on short slots appears just when a sponsor gets none" (slot: UpToThree, tenths: u8)
    with scenarios {
  fps = each("0.25", "0.5", "1", "2.997")
  contracts = "A,1,0,{seconds(100 * (Int(tenths) % 60))}"
  with_inputs(Inputs { footage: still(30), contracts, rotation: "" }, () => {
    stdout = output_of(report_command("--slot {slot + 1}", fps: fps))
    slots = table_of(stdout, "Next match")[0].words().list()[2]
    expect stdout.contains(short_slot_note) == (slots == "0")
  })
}
