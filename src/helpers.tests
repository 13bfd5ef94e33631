// Builds small matches for other modules' tests.
import ./contracts { Contract, Percent }
import ./footage { Footage }
import ./shapes { Meter, Screen, Shape }
import ./timing { Seconds }

// Each text is a frame of one row and ten pixels, so a pixel is 10% of the screen. A digit is a
// board's number, and the pixels that are left out are 0.
pub fn film(frames: [Text]) -> Footage {
  var filmed = Footage.new(Screen { width: 10, height: 1 })
  for frame in frames {
    var meter = Meter.new(10), found = List<Shape>()
    meter.add(frame.pad_end(10, '0').bytes.map(digit => digit - '0'))
    meter.end_frame(edit found)
    filmed.add_frame(found)
  }

  filmed
}

pub fn contract(
  promised_seconds: Seconds,
  min_area_percent: Percent,
  min_seconds: Seconds,
) -> Contract {
  Contract { sponsor: "Café", promised_seconds, min_area_percent, min_seconds }
}
