// The command line: reads the files, calls the other modules and prints what they return.
import cli
import io
import system
import ./contracts
import ./exposure { Match }
import ./footage { Footage }
import ./frames
import ./report
import ./rotation
import ./sheets
import ./timing { FrameRate }

// Measures how long and how large each sponsor's boards were on screen.
type Command =
  | report(frames: cli.FileOrDash, Options)  // compare screen time with the contracts
  | measure(frames: cli.FileOrDash)          // list the boards in each frame, as CSV

data Options {
  contracts: cli.File,  // CSV of sponsor, promised_seconds, min_area_percent, min_seconds
  rotation: cli.File,   // CSV of board, from_seconds, to_seconds, sponsor
  fps: FrameRate,       // frames in a second, such as 25 or 29.97
}

Command is cli.Cli
Options is cli.Cli

data Refused { message: Text }

fn print_report(source: cli.FileOrDash, options: Options) {
  // The small files come first, so that a typo is found before a whole match is read.
  signed = read_sheet(options.contracts, bytes => contracts.parse(bytes))
  shown = read_sheet(options.rotation, bytes => rotation.parse(bytes, signed))
  played = Match { footage: read_footage(source), rate: options.fps, rotation: shown }
  totals = List.filled_by(signed.size, sponsor => exposure.total(played, sponsor, signed[sponsor]))

  io.with_stdout(add => {
    add(report.overview(played))
    add(report.boards(played.footage))
    add(report.sponsors(played, signed, totals))
  })
}

fn read_sheet<T: Owned>(file: cli.File, parse: fn([u8]) -> T fails sheets.Invalid) -> T {
  bytes = io.reader(file.path()).read_all()
  parse(bytes) catch e { fail Refused { message: "{file.text()}: {e.message}" } }
}

fn read_footage(source: cli.FileOrDash) -> Footage {
  var filmed: Footage? = none
  frames.each_frame(source.path(), (screen, found) => {
    if filmed is none { filmed = Footage.new(screen) }
    if edit filmed is some(so_far) { so_far.add_frame(found) }
  })

  filmed else panic("input with no frames is refused")
}

fn measure(source: cli.FileOrDash) {
  io.with_stdout(add => {
    var frame = 0
    frames.each_frame(source.path(), (_, found) => {
      if frame == 0 {
        add("frame,board,pixels,left,top,right,bottom,sum_x,sum_y\n")
      }

      for shape in found {
        add("{frame},{shape.board},{shape.pixels},")
        add("{shape.left},{shape.top},{shape.right},{shape.bottom},{shape.sum_x},{shape.sum_y}\n")
      }

      frame += 1
    })
  })
}

fn main() -> u8 {
  command = cli.read<Command>("sponsor-board") catch e { return cli.report(e) }
  {
    match command {
      :report(source, options) => print_report(source, options)
      :measure(source) => measure(source)
    }
  } catch failure {
    return match failure {
      Refused(refused) => report_error(1, refused.message)
      frames.Damaged(damage) => report_error(1, "frame {damage.frame}: {damage.fault.message}")
      io.Error(reason) => report_error(2, "{reason}")
    }
  }

  0
}

fn report_error(exit_code: u8, message: Str) -> u8 {
  io.report(exit_code, "sponsor-board: {system.unquoted_line(message)}")
}
