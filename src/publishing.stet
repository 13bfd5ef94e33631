// Prints the report, and prints or saves the proposed rotation.
import cli
import io
import ./destinations
import ./ledger { Ledger }
import ./proposal { Proposal }
import ./report
import ./season { Season }

// The rotation that's printed or saved is the very one that the report forecasts.
pub fn publish(played: Ledger, recorded: Season?, proposed: Proposal, out: cli.File?) {
  proved require proposed.follows(played, recorded)
  spec sheet = proposed.rotation.csv_text(played.signed)
  spec summary = report.text(played, recorded, proposed)
  claim before print(text) {
    text == if out is none { summary + "\nProposed rotation\n" + sheet } else { summary }
  }

  claim before save(file, text) {
    out is some(named) and identical(file, named) and text == sheet
  }

  claim before save(file, _) { last season.is_in(file.path()) returned false }
  claim if succeeds { print returned _ and (out is none or save returned _) }

  (text, csv) = (report.text(played, recorded, proposed), proposed.rotation.csv_text(played.signed))
  if out is some(file) {
    destinations.refuse_season(file)
    print(text)
    save(file, csv)
  } else {
    print("{text}\nProposed rotation\n{csv}")
  }
}

pub fn print(text: Str) {
  claim if succeeds { io.printed() == text.bytes }

  io.with_stdout(add => add(text))
}

pub fn save(file: cli.File, text: Str) { io.save_or_print(file.path(), add => add(text)) }
