// The command line: reads the files, calls the other modules and prints what they return.
import cli
import io
import system
import ./frames

// Measures how long and how large each sponsor's boards were on screen.
type Command =
  | measure(frames: cli.FileOrDash)  // list the boards in each frame, as CSV

Command is cli.Cli

fn measure(source: cli.FileOrDash) {
  io.with_stdout(add => {
    var frame = 0
    frames.each_frame(source.path(), (_, found) => {
      if frame == 0 {
        add("frame,board,pixels,left,top,right,bottom,sum_x,sum_y\n")
      }

      for shape in found {
        add("{frame},{shape.board},{shape.pixels},")
        add("{shape.left},{shape.top},{shape.right},{shape.bottom},{shape.sum_x},{shape.sum_y}\n")
      }

      frame += 1
    })
  })
}

fn main() -> u8 {
  command = cli.read<Command>("sponsor-board") catch e { return cli.report(e) }
  {
    match command {
      :measure(source) => measure(source)
    }
  } catch failure {
    return match failure {
      frames.Damaged(damage) => report_error(1, "frame {damage.frame}: {damage.fault.message}")
      io.Error(reason) => report_error(2, "{reason}")
    }
  }

  0
}

fn report_error(exit_code: u8, message: Str) -> u8 {
  io.report(exit_code, "sponsor-board: {system.unquoted_line(message)}")
}
