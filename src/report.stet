// Lays out the report for people to read.
import unicode
import ./areas { Area }
import ./contracts { Contract }
import ./ledger { Ledger }
import ./proposal { Outlook, Proposal, owed_time }
import ./season { Account, Season }
import ./shapes { Screen }
import ./timing { Thousandths, duration, frames_before, seconds_text }

// The whole report, apart from the proposed rotation itself.
pub fn text(played: Ledger, recorded: Season?, proposed: Proposal) -> Text {
  proved require proposed.follows(played, recorded)

  // It has each of the parts that the claims below are about.
  claim result.contains(boards(played).text()), result.contains(appearances(played).text())
  claim result.contains(screen_time(played).text())
  claim if recorded is some(kept) { result.contains(season_totals(kept, played.signed).text()) }
  claim result.contains(next_match(played, recorded, proposed).text())
  claim result.contains(uncovered_note(played, recorded, proposed))

  tables = overview(played)
    + boards(played).text()
    + appearances(played).text()
    + screen_time(played).text()
    + (recorded.map(kept => season_totals(kept, played.signed).text()) else "")
    + next_match(played, recorded, proposed).text()
  whole = tables + uncovered_note(played, recorded, proposed) + short_slot_note(played, proposed)
  prove appears_at(whole, uncovered_note(played, recorded, proposed), tables.size)
  whole
}

type Table { title: Text, headings: List<Text>, rows: List<List<Text>> }

// This row has this text under this heading.
spec fn Table.has(self, row: Int, heading: [u8], cell: [u8]) -> Bool {
  0 <= row < @rows.size
    and @rows[row].size == @headings.size
    and @headings.find_where(each => each.bytes == heading) is some(column)
    and @rows[row][column].bytes == cell
}

spec fn Table.has_seconds(self, row: Int, heading: [u8], milliseconds: Int) -> Bool {
  @has(row, heading, fixed_point_text(milliseconds, 3))
}

fn Table.text(self) -> Text {
  alignments: List<unicode.Align> =
    List.filled_by(@headings.size, column => if column == 0 { :left } else { :right })
  "\n{@title}\n{unicode.format_table([@headings].list() + @rows, alignments)}"
}

fn overview(played: Ledger) -> Text {
  (screen, frame_count) = (played.screen, played.frame_count)
  length = seconds_text(duration(frame_count, played.rate))
  rate = played.rate.text().without_trailing_zeros()
  var lines = "{frame_count.with_noun("frame", "frames")} of {screen.width}x{screen.height}"
  lines.add(" at {rate} fps: {length} seconds\n")

  // Frames that stop early, as when the program that feeds them dies, look like a shortfall.
  booked_until = played.rotation.bookings.map(booking => booking.to).max() else return lines
  if frames_before(booked_until, played.rate) > frame_count {
    lines.add(
      "Note: the rotation runs past the last frame, to {seconds_text(booked_until)} seconds.\n"
    )
  }

  lines
}

fn boards(played: Ledger) -> Table {
  spec shown = range_list(1, 256).filter(board => played.boards[board].frames > 0)
  claim result.rows.size == shown.size
  claim every row, board in shown {
    result.has(row, "Board", signed_decimal(board))
      and result.has(row, "Frames", signed_decimal(played.boards[board].frames))
      and result.has(row, "Pixels", signed_decimal(played.boards[board].area.pixels))
  }

  seen = List.filled_by(255, at => at + 1).filter(board => played.boards[board].frames > 0)
  prove seen == shown
  Table {
    title: "Boards",
    headings: ["Board", "Frames", "Pixels", "Widest", "Tallest", "Area", "Closeness"],
    rows: seen.map(board => {
      total = played.boards[board]
      [
        "{board}",
        "{total.frames}",
        "{total.area.pixels}",
        "{total.widest}",
        "{total.tallest}",
        mean_area(total.area, total.frames, played.screen),
        mean_closeness(total.area),
      ]
    }),
  }
}

fn appearances(played: Ledger) -> Table {
  claim every sponsor, contract in played.signed {
    result.has(sponsor, "Sponsor", contract.sponsor)
      and result.has(sponsor, "Frames", signed_decimal(played.earned_frames(sponsor)))
      and (played.bridge == 0
        or result.has(sponsor, "Bridged", signed_decimal(played.bridged_frames(sponsor))))
  }

  claim result.headings.has("Bridged") == (played.bridge > 0)

  var headings: List<Text> = ["Sponsor", "Appearances", "Frames", "Pixels", "Area", "Closeness"]
  if played.bridge > 0 { headings.push("Bridged") }
  Table {
    title: "Qualifying appearances",
    headings,
    rows: List.filled_by(played.signed.size, sponsor => {
      total = played.total(sponsor)
      var row: List<Text> = [
        played.signed[sponsor].sponsor,
        "{total.appearances}",
        "{total.earned_frames}",
        "{total.area.pixels}",
        mean_area(total.area, total.seen_frames(), played.screen),
        mean_closeness(total.area),
      ]
      if played.bridge > 0 { row.push("{total.bridged_frames}") }
      row
    }),
  }
}

fn screen_time(played: Ledger) -> Table {
  claim every sponsor, contract in played.signed {
    result.has(sponsor, "Sponsor", contract.sponsor)
      and result.has_seconds(sponsor, "Promised", contract.promised_seconds.units)
      and result.has_seconds(sponsor, "Earned", played.earned_time(sponsor))
      and result.has_seconds(sponsor, "Shortfall", played.missing_time(sponsor))
  }

  Table {
    title: "Screen time, in seconds",
    headings: ["Sponsor", "Promised", "Earned", "Shortfall", "Too small", "Too short"],
    rows: List.filled_by(played.signed.size, sponsor => {
      (contract, total) = (played.signed[sponsor], played.total(sponsor))
      [
        contract.sponsor,
        seconds(contract.promised_seconds.units),
        seconds(played.earned(sponsor)),
        seconds(played.shortfall(sponsor)),
        seconds(duration(total.too_small_frames, played.rate)),
        seconds(duration(total.too_short_frames, played.rate)),
      ]
    }),
  }
}

fn season_totals(recorded: Season, signed: [Contract]) -> Table {
  claim result.rows.size == signed.size + recorded.former(signed).size
  claim every row, contract in signed {
    result.has_totals(row, contract.sponsor, recorded.account(contract.sponsor))
  }

  claim every at, account in recorded.former(signed) {
    result.has_totals(signed.size + at, account.sponsor, account)
  }

  Table {
    title: "Season, in seconds",
    headings: ["Sponsor", "Matches", "Promised", "Earned", "Shortfall", "Made up", "Arrears"],
    rows: signed.map(contract => totals_row(contract.sponsor, recorded.account(contract.sponsor)))
      + recorded.former(signed).map(account => totals_row(account.sponsor, account)),
  }
}

spec fn Table.has_totals(self, row: Int, sponsor: [u8], account: Account) -> Bool {
  @has(row, "Sponsor", sponsor)
    and @has(row, "Matches", signed_decimal(account.matches))
    and @has_seconds(row, "Promised", account.promised)
    and @has_seconds(row, "Earned", account.earned)
    and @has_seconds(row, "Shortfall", account.shortfall)
    and @has_seconds(row, "Made up", account.made_up)
    and @has_seconds(row, "Arrears", account.arrears)
}

fn totals_row(sponsor: Str, account: Account) -> List<Text> {
  [
    sponsor,
    "{account.matches}",
    seconds(account.promised),
    seconds(account.earned),
    seconds(account.shortfall),
    seconds(account.made_up),
    seconds(account.arrears),
  ]
}

fn next_match(played: Ledger, recorded: Season?, proposed: Proposal) -> Table {
  proved require proposed.follows(played, recorded)
  claim every sponsor, contract in played.signed {
    owed = owed_time(played, recorded, sponsor)
    expected = proposed.outlooks[sponsor].expected
    result.has(sponsor, "Sponsor", contract.sponsor)
      and result.has_seconds(sponsor, "Owed", owed)
      and result.has_seconds(sponsor, "Forecast", expected)
      and result.has_seconds(sponsor, "Uncovered", max(owed - expected, 0))
  }

  claim every at, account in former_in_arrears(played, recorded) {
    row = played.signed.size + at
    result.has(row, "Sponsor", account.sponsor)
      and result.has_seconds(row, "Owed", account.arrears)
      and result.has_seconds(row, "Forecast", 0)
      and result.has_seconds(row, "Uncovered", account.arrears)
  }

  signed_rows = List.filled_by(played.signed.size, sponsor => {
    slots = proposed.rotation.bookings.count(booking => booking.sponsor == sponsor)
    outlook_row(played.signed[sponsor].sponsor, slots, proposed.outlooks[sponsor])
  })

  former_rows = former_in_arrears(played, recorded).map(account => {
    outlook_row(account.sponsor, 0, Outlook { owed: account.arrears, expected: 0 })
  })

  Table {
    title: "Next match, in seconds",
    headings: ["Sponsor", "Owed", "Slots", "Forecast", "Uncovered"],
    rows: signed_rows + former_rows,
  }
}

fn outlook_row(sponsor: Str, slots: Int, outlook: Outlook) -> List<Text> {
  [
    sponsor,
    seconds(outlook.owed),
    "{slots}",
    seconds(outlook.expected),
    seconds(outlook.uncovered()),
  ]
}

// These sponsors have no terms to plan by, so nothing covers what they're owed.
fn former_in_arrears(played: Ledger, recorded: Season?) -> List<Account> {
  claim every account in result { account.arrears > 0 }
  claim if recorded is some(known) {
    every account in known.former(played.signed) { account.arrears == 0 or result.has(account) }
  }

  kept = recorded else return []
  kept.former(played.signed).filter(account => account.arrears > 0)
}

fn uncovered_note(played: Ledger, recorded: Season?, proposed: Proposal) -> Text {
  claim result.is_empty()
    == (former_in_arrears(played, recorded).is_empty()
      and every outlook in proposed.outlooks { outlook.expected >= outlook.owed })

  is_covered = proposed.outlooks.all(outlook => outlook.uncovered() == 0)
  if is_covered and former_in_arrears(played, recorded).is_empty() { return "" }
  "Note: this rotation isn't expected to cover all that's owed.\n"
}

fn short_slot_note(played: Ledger, proposed: Proposal) -> Text {
  most_frames = frames_before(proposed.periods.length, played.rate)  // in any slot
  if played.signed.all(
    contract => frames_before(contract.min_seconds.units, played.rate) <= most_frames
  ) {
    return ""
  }

  "Note: a contract's min_seconds is longer than a slot, so it got none. Raise --slot.\n"
}

fn seconds(milliseconds: Int) -> Text { Thousandths.units(milliseconds).text() }

fn mean_area(area: Area, frames: Int, screen: Screen) -> Text {
  if frames == 0 { return "-" }
  "{(100.0 * F64(area.pixels) / F64(frames * screen.pixels())).to_fixed(2)}%"
}

fn mean_closeness(area: Area) -> Text { area.closeness()?.to_fixed(2) else "-" }
