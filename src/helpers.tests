// Builds small matches for other modules' tests.
import random
import sim
import ./contracts { Contract, Percent }
import ./forecast { Forecast }
import ./ledger { Ledger }
import ./plain/footage { Footage }
import ./rotation { Rotation }
import ./shapes { Board, Meter, Screen, Shape }
import ./survey { Survey }
import ./timing { Bridge, FrameRate, Periods, Seconds }

// Drawn numbers are kept this small so that they often tie or overlap.
pub type UpToTwo = Int where 0 <= it <= 2
pub type UpToThree = Int where 0 <= it <= 3

pub const screen = Screen { width: 10, height: 1 }

// Each text is a frame of one row and ten pixels, so a pixel is 10% of the screen. A digit is a
// board's number, and the pixels that are left out are 0.
pub fn measure(frames: [Text]) -> List<List<Shape>> {
  frames.map(frame => {
    var meter = Meter.new(10), found = List<Shape>()
    meter.add(frame.pad_end(10, '0').bytes.map(digit => digit - '0'))
    meter.end_frame(edit found)
    found
  })
}

pub fn film(frames: [Text]) -> Footage { footage_of(measure(frames)) }

pub fn footage_of(frames: [List<Shape>]) -> Footage {
  var filmed = Footage.new(screen)
  for found in frames { filmed.add_frame(found) }
  filmed
}

pub fn ledger_of(
  frames: [List<Shape>],
  rate: FrameRate,
  shown: Rotation,
  signed: [Contract],
  bridge: Bridge = 0,
) -> Ledger {
  var ledger = Ledger.new(screen, rate, signed, shown, bridge)
  for found in frames { ledger.add_frame(found) }
  ledger
}

pub fn forecast_from(
  frames: [List<Shape>],
  rate: FrameRate,
  periods: Periods,
  signed: [Contract],
  bridge: Bridge = 0,
) -> Forecast {
  var surveyed = Survey.new(screen, rate, periods.length, signed, bridge)
  for found in frames { surveyed.add_frame(found) }
  surveyed.into_forecast(periods, signed)
}

// Some of these boards come and go, and change their sizes now and then.
pub fn any_frames(boards: [Board], count: Int) -> List<List<Shape>> {
  var rng = random.new(u64(Sim.below(1 << 30))), sizes = boards.map(_ => 0)
  steadiness = sim.one_of([1, 3, 10])
  List.filled_by(count, _ => {
    var found = List<Shape>()
    for at, board in boards {
      if rng.below(steadiness) == 0 { sizes[at] = max(rng.below(7) - 2, 0) }
      if sizes[at] > 0 { found.push(row_of(board, rng.below(7), sizes[at])) }
    }

    found
  })
}

fn row_of(board: Board, left: Int, pixels: Int) -> Shape {
  right = left + pixels - 1
  sum_x = (left + right) * pixels / 2
  Shape {
    board,
    pixels: u32(pixels),
    left: u16(left),
    top: 0,
    right: u16(right),
    bottom: 0,
    sum_x,
    sum_y: 0,
  }
}

pub fn any_bridge() -> Bridge { sim.one_of([1, 2, 5, 100]) }

pub fn any_contracts(count: Int) -> List<Contract> {
  List.filled_by(count, _ => {
    min_seconds = Seconds.units(sim.one_of([0, 0, 400, 1000, 2500]))
    contract(0, Percent.units(Sim.below(5) * 100_000), min_seconds)
  })
}

pub fn contract(
  promised_seconds: Seconds,
  min_area_percent: Percent,
  min_seconds: Seconds,
) -> Contract {
  Contract { sponsor: "Café", promised_seconds, min_area_percent, min_seconds }
}
