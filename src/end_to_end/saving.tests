// Saving the proposal and the season, when something fails or other runs save too.
import sim
import server/scenarios {
  check_all_or_nothing, check_concurrent, read_file, run_command, start_command, write_file,
}
import ./support {
  drop_warning, first_match, first_rows, frames_of, recording, report_command, rotation_header,
  season_header, short_match, third_rows, with_inputs, with_season,
}

test "whatever fails, the saved proposal is the old one or the new one" with scenarios {
  with_inputs(short_match, () => {
    write_file("next.csv", rotation_header + short_match.rotation)
    check_all_or_nothing(report_command("--out next.csv"))
  })
}

test "a proposal that can't be saved leaves the season as it was" with scenarios {
  with_season(third_rows, () => {
    expect run_command(recording(1, options: "--out nowhere/next.csv")).exit_code == 2
    expect read_file("season.csv") == season_header + third_rows
  })
}

test "whatever fails, the season is the old one or the new one" with scenarios {
  with_season(third_rows, () => check_all_or_nothing(recording(1)))
}

// A save syncs the new file, renames it, and then syncs its folder.
test "a disk that fails leaves the season as it was, or else the run says what it has changed"
    with scenarios {
  (good_syncs, is_in_place) = each((0, false), (1, true))
  (stale_row, other_rows) = each(("", third_rows), ("1,Loja Azul,7,1.5\n", ""))
  with_season(stale_row + other_rows, () => {
    scenarios.set_disk_fault(:error_after(good_syncs))
    outcome = run_command(recording(1))
    scenarios.set_disk_fault(:ok)

    own_rows = if is_in_place { first_rows } else { stale_row }
    expect outcome.exit_code == 2
      and read_file("season.csv") == season_header + own_rows + other_rows
    expect outcome.stderr.contains("the season has this match") == is_in_place
    expect outcome.stderr.contains(drop_warning("Loja Azul", 1, "7.000", "1.500"))
      == (is_in_place and not stale_row.is_empty())
  })
}

test "two runs at once do what one after the other would" with scenarios {
  number = each(1, 3)
  with_season("", () => {
    check_concurrent(
      recording(1, options: "--out next.csv"),
      recording(number, "third.pgm", options: "--out next.csv"),
    )
  })
}

test "a run that's waiting for frames holds up no other, and loses nothing" with scenarios {
  with_season("", () => {
    frames = frames_of(first_match)
    slow = start_command(recording(1, "-"))
    slow.type_bytes(frames[..20])
    expect slow.wait_for_exit(1s) is none
    expect run_command(recording(3, "third.pgm")).exit_code == 0
    slow.type_bytes(frames[20..])
    slow.close_input()
    expect slow.wait_for_exit(1s) == 0
    expect read_file("season.csv") == season_header + first_rows + third_rows
  })
}

test "several runs at once all record their matches" with scenarios {
  with_season("", () => {
    simulate(only: [], () => {
      sim.set_max_delay(1s)
      for run in [1, 2, 3].map(number => start_command(recording(number))) {
        expect run.wait_for_exit(10m) == 0
      }
    })

    expect read_file("season.csv")
      == season_header + [1, 2, 3].map(number => first_rows.replace("1,", "{number},")).join("")
  })
}
