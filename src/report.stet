// Lays out the report for people to read.
import unicode
import ./areas { Area }
import ./contracts { Contract }
import ./ledger { Ledger }
import ./proposal { Proposal }
import ./shapes { Screen }
import ./timing { Thousandths, duration, frames_before, seconds_text }

pub fn overview(played: Ledger) -> Text {
  (screen, frame_count) = (played.screen, played.frame_count)
  length = seconds_text(duration(frame_count, played.rate))
  rate = played.rate.text().without_trailing_zeros()
  var text = "{frame_count.with_noun("frame", "frames")} of {screen.width}x{screen.height}"
  text.add(" at {rate} fps: {length} seconds\n")

  // Frames that stop early, as when the program that feeds them dies, look like a shortfall.
  booked_until = played.rotation.bookings.map(booking => booking.to).max() else return text
  if frames_before(booked_until, played.rate) > frame_count {
    text.add(
      "Note: the rotation runs past the last frame, to {seconds_text(booked_until)} seconds.\n"
    )
  }

  text
}

pub fn boards(played: Ledger) -> Text {
  var rows: List<List<Text>> = [
    ["Board", "Frames", "Pixels", "Widest", "Tallest", "Area", "Closeness"],
  ]
  for board, total in played.boards {
    if total.frames == 0 { continue }
    rows.push([
      "{board}",
      "{total.frames}",
      "{total.area.pixels}",
      "{total.widest}",
      "{total.tallest}",
      mean_area(total.area, total.frames, played.screen),
      mean_closeness(total.area),
    ])
  }

  section("Boards", rows)
}

pub fn sponsors(played: Ledger) -> Text {
  var earnings: List<List<Text>> = [
    ["Sponsor", "Promised", "Earned", "Shortfall", "Too small", "Too short"],
  ]
  var sizes: List<List<Text>> = [
    ["Sponsor", "Appearances", "Frames", "Pixels", "Area", "Closeness"],
  ]
  for sponsor, contract in played.signed {
    total = played.total(sponsor)
    earned = duration(total.earned_frames, played.rate)
    earnings.push([
      contract.sponsor,
      seconds(contract.promised_seconds.units),
      seconds(earned),
      seconds(contract.shortfall(earned)),
      seconds(duration(total.too_small_frames, played.rate)),
      seconds(duration(total.too_short_frames, played.rate)),
    ])
    sizes.push([
      contract.sponsor,
      "{total.appearances}",
      "{total.earned_frames}",
      "{total.area.pixels}",
      mean_area(total.area, total.earned_frames, played.screen),
      mean_closeness(total.area),
    ])
  }

  section("Qualifying appearances", sizes) + section("Screen time, in seconds", earnings)
}

pub fn next_match(signed: [Contract], proposed: Proposal) -> Text {
  var rows: List<List<Text>> = [["Sponsor", "Owed", "Slots", "Forecast", "Uncovered"]]
  var notes = ""
  for sponsor, contract in signed {
    outlook = proposed.outlooks[sponsor]
    rows.push([
      contract.sponsor,
      seconds(outlook.owed),
      "{proposed.rotation.bookings.count(booking => booking.sponsor == sponsor)}",
      seconds(outlook.expected),
      seconds(outlook.uncovered()),
    ])
  }

  if proposed.outlooks.any(outlook => outlook.uncovered() > 0) {
    notes.add("Note: this rotation isn't expected to cover all that's owed.\n")
  }

  if signed.any(contract => contract.min_seconds.units > proposed.periods.length) {
    notes.add(
      "Note: a contract's min_seconds is longer than a slot, so it got none. Raise --slot.\n"
    )
  }

  section("Next match, in seconds", rows) + notes
}

fn section(title: Str, rows: [List<Text>]) -> Text {
  alignments: List<unicode.Align> =
    List.filled_by(rows[0].size, column => if column == 0 { :left } else { :right })
  "\n{title}\n{unicode.format_table(rows, alignments)}"
}

fn seconds(milliseconds: Int) -> Text { Thousandths.units(milliseconds).text() }

fn mean_area(area: Area, frames: Int, screen: Screen) -> Text {
  if frames == 0 { return "-" }
  "{(100.0 * F64(area.pixels) / F64(frames * screen.pixels())).to_fixed(2)}%"
}

fn mean_closeness(area: Area) -> Text { area.closeness()?.to_fixed(2) else "-" }
