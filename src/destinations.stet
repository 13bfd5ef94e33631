// What --out and --season may name. A run replaces both files, so neither may be one whose contents
// would be missed.
import cli
import io
import ./frames
import ./season

pub fn check(
  source: cli.FileOrDash,
  contracts: cli.File,
  rotation: cli.File,
  out: cli.File?,
  season_file: cli.File?,
) {
  if out is some(file) {
    refuse_inputs("--out", file, [source.file(), contracts, rotation, season_file])
    refuse_season(file)
  }

  if season_file is some(file) {
    refuse_inputs("--season", file, [source.file(), contracts, rotation])
    if source.file() is none and is_standard_input(file) {
      fail cli.invalid("sponsor-board", "--season is one of the inputs")
    }
  }
}

// A season may be started while the frames are read, so --out is checked for one afterward too.
pub fn refuse_season(out: cli.File) {
  if season.is_in(out.path()) { fail cli.invalid("sponsor-board", "--out is a season file") }
}

fn refuse_inputs(option: Literal, destination: cli.File, inputs: [cli.File?]) {
  for input in inputs {
    if input is some(file) and io.is_same_file(file.path(), destination.path()) {
      fail cli.invalid("sponsor-board", "{option} is one of the inputs")
    }
  }

  // Frames that are piped or redirected have no name to compare.
  if frames.are_in(destination.path()) {
    fail cli.invalid("sponsor-board", "{option} is a file of frames")
  }
}

fn is_standard_input(file: cli.File) -> Bool {
  :ok(input) = Stdin.stat_file() else return false
  io.stat(file.path()) is some(named) and named.is_same_file(input)
}
