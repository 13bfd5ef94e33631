// The command line: its options, which modules each command calls, and the exit codes.
import cli
import file_changes
import io
import system
import ./contracts
import ./destinations
import ./frames
import ./measuring
import ./proposal
import ./publishing { print, publish }
import ./recording { record }
import ./rotation
import ./season { MatchNumber, Season }
import ./sheets
import ./timing { Bridge, FrameRate }
import ./watching { Terms }

// Measures how long and how large each sponsor's boards were on screen.
type Command =
  | report(frames: cli.FileOrDash, Options)  // report on a match, and plan the next
  | measure(frames: cli.FileOrDash)  // list the boards in each frame, as CSV
  | season(file: cli.File)  // list a season's matches with each sponsor's arrears, as CSV

data Options {
  contracts: cli.File,         // CSV of sponsor, promised_seconds, min_area_percent, min_seconds
  rotation: cli.File,          // CSV of board, from_seconds, to_seconds, sponsor
  fps: FrameRate,              // frames in a second, such as 25 or 29.97
  bridge: Bridge = 0,          // carry an appearance over this many lost frames in a row
  slot: SlotSeconds = 30,      // seconds in each slot of the proposed rotation
  out: cli.File?,              // save the proposed rotation here, instead of printing it
  season: cli.File?,           // record the match in this CSV, and plan for the season's arrears
  match_number: MatchNumber?,  // the match's place in the season's playing order
} where (season is none) == (match_number is none), "--season and --match go together"

type SlotSeconds = Int where 1 <= it <= 1_000_000

Command is cli.Cli

Options is cli.Cli {
  bridge as "--bridge N", slot as "--slot SECONDS", match_number as "--match N"
}

fn run_report(source: cli.FileOrDash, options: Options) {
  // The report is of the match that was watched, under the terms that were read.
  claim before publish(played, _, proposed, out) {
    last watching.watch(path, terms) returned watched
      and path == source.path()
      and identical(played, watched.played)
      and terms.rate == options.fps
      and terms.bridge == options.bridge
      and terms.slot_length == options.slot * 1000
      and identical(out, options.out)
      and proposed.forecast == watched.surveyed.into_forecast(proposed.periods, terms.signed)
  }

  claim before watching.watch(_, terms) {
    contracts.parse returned terms.signed and rotation.parse returned terms.rotation
  }

  claim if succeeds { publish returned _ }

  // The match is recorded just when that's asked for, in the file and under the number given.
  claim if succeeds and options.season is not none { record returned _ }
  claim before record(file, number, _, _, _) {
    options.season is some(named) and identical(file, named) and options.match_number == number
  }

  // Only the proposal and the season are saved, and nothing can fail once the season has been.
  claim never uses files except [
    files.read,
    publishing.save,
    recording.wait_for_turn,
    file_changes.Snapshot.replace_if_unchanged,
  ]
  claim if fails { file_changes.Snapshot.replace_if_unchanged never returned _ }

  destinations.check(source, options.contracts, options.rotation, options.out, options.season)

  // The small files come first, so that a typo is found before a whole match is read.
  terms = read_terms(options)
  if options.season is some(file) { _ = read_season(file) }

  (played, surveyed) = watching.watch(source.path(), terms).into_parts()
  if options.season is some(file) and options.match_number is some(number) {
    record(file, number, played, surveyed, options.out)
  } else {
    publish(played, none, proposal.make(played, none, surveyed), options.out)
  }
}

fn read_terms(options: Options) -> Terms {
  signed = sheets.read(options.contracts, bytes => contracts.parse(bytes))
  shown = sheets.read(options.rotation, bytes => rotation.parse(bytes, signed))
  Terms {
    rate: options.fps,
    slot_length: options.slot * 1000,
    signed,
    rotation: shown,
    bridge: options.bridge,
  }
}

fn read_season(file: cli.File) -> Season { sheets.read(file, bytes => season.parse(bytes)) }

fn main() -> u8 {
  command = cli.read<Command>("sponsor-board") catch e { return cli.report(e) }
  {
    match command {
      :report(source, options) => run_report(source, options)
      :measure(source) => measuring.print_csv(source.path())
      :season(file) => print(read_season(file).statement())
    }
  } catch failure {
    return match failure {
      sheets.Refused(refused) => report_error(1, refused.message)
      frames.Damaged(damage) => report_error(1, "frame {damage.frame}: {damage.fault.message}")
      timing.TooLong(_) => report_error(1, "the frames last over 1000000 seconds, so check --fps")
      cli.Error(mistake) => cli.report(mistake)
      io.Error(reason) => report_error(2, "{reason}")
    }
  }

  0
}

fn report_error(exit_code: u8, message: Str) -> u8 {
  io.report(exit_code, "sponsor-board: {system.unquoted_line(message)}")
}
