// Records a match in the season's file, taking turns with other runs.
import cli
import file_changes
import io
import system
import ./ledger { Ledger }
import ./proposal
import ./publishing { publish }
import ./season { Entry, MatchNumber, Season }
import ./sheets
import ./survey { Survey }

// The season is read afresh, since other runs may have added to it while the frames were read. It's
// saved last, so that any other failure leaves it as it was.
pub fn record(
  file: cli.File,
  number: MatchNumber,
  played: Ledger,
  take surveyed: Survey,
  out: cli.File?,
) {
  // What's saved is what was reported, and it only replaces the contents that it was made from.
  claim before file_changes.Snapshot.replace_if_unchanged(seen, path, saved, _) {
    path == file.path()
      and (last season.parse(contents) returned kept
        and seen.bytes == contents
        and last Season.with_match(base, recorded_number, recorded_match) returned updated
        and identical(base, kept)
        and recorded_number == number
        and identical(recorded_match, played)
        and last publish(_, reported, _, _) returned _
        and reported is some(shown)
        and identical(shown, updated)
        and saved == updated.csv_text().bytes)
  }

  claim if succeeds { file_changes.Snapshot.replace_if_unchanged returned _ }

  // The warning is of the rows that the replaced season loses.
  claim if succeeds { warn_of_dropped returned _ }
  claim before warn_of_dropped(entries) {
    last season.parse returned kept and entries == kept.dropped(number, played.signed)
  }

  _turn = wait_for_turn(file.path())
  found = file_changes.snapshot(file.path())
  bytes = found.bytes else fail io.error(file.path(), :missing)
  (dropped, recorded) = {
    earlier = season.parse(bytes)
    (earlier.dropped(number, played.signed), earlier.with_match(number, played))
  } catch sheets.Invalid(mistake) {
    fail mistake.in_file(file)
  }

  publish(played, recorded, proposal.make(played, recorded, surveyed), out)
  late_error = replace_file(found, file.path(), recorded.csv_text())
  warn_of_dropped(dropped)

  // Putting the old file back could undo another run's work, and succeeding could lose the match in
  // a power cut.
  if late_error is some(e) {
    io.print_error("sponsor-board: the season has this match, but not safely, so run it again")
    fail e
  }
}

// Fails if the new file isn't in place. If the disk failed just after it was, that error is
// returned.
fn replace_file(found: file_changes.Snapshot, path: Path, sheet: Str) -> io.Error? {
  found.replace_if_unchanged(path, sheet) catch e {
    if io.read(path) == sheet.bytes { return e }
    fail e
  }

  none
}

fn warn_of_dropped(entries: [Entry]) {
  for entry in entries {
    io.print_error(
      "sponsor-board: warning: {system.unquoted_line(entry.sponsor)} has no contract, so its row "
        + "for match {entry.match_number} was dropped: "
        + "{entry.promised_seconds} seconds promised, {entry.earned_seconds} earned"
    )
  }
}

// Keeps other runs waiting until the result is dropped. A save puts a new file at the path, so a
// lock only counts if its file is still the one there.
pub fn wait_for_turn(path: Path) -> io.File {
  loop {
    file = io.open_to_write(path, create: false)
    file.lock()
    if io.stat(path) is some(current) and current.is_same_file(file.stat()) { return file }
  }
}
