// How large and how central a board is, in one frame and in total.
import ./shapes { Screen, Shape }

pub data Sighting { pixels: u32, closeness: F32 }

pub fn Sighting.of(shape: Shape, screen: Screen) -> Sighting {
  Sighting { pixels: shape.pixels, closeness: closeness(shape, screen) }
}

// Falls evenly from 1, when the shape's centroid is at the screen's center, to 0 at a corner.
fn closeness(shape: Shape, screen: Screen) -> F32 {
  (half_width, half_height) = (F64(screen.width) / 2.0, F64(screen.height) / 2.0)

  // A pixel's middle is half a pixel past its coordinates.
  x = F64(shape.sum_x) / F64(shape.pixels) + 0.5 - half_width
  y = F64(shape.sum_y) / F64(shape.pixels) + 0.5 - half_height

  // One square root is far quicker than two calls of hypot, and within 1e-15 of them. That's nearly
  // always close enough to say which F32 they would give.
  quick = 1.0 - ((x * x + y * y) / (half_width * half_width + half_height * half_height)).sqrt()
  if F32(quick - 1e-14) == F32(quick + 1e-14) { return F32(quick) }
  F32(1.0 - x.hypot(y) / half_width.hypot(half_height))
}

// The total of some sightings.
pub data Area { pixels: Int = 0, weighted_closeness: F64 = 0.0 }

pub fn Area.add(edit self, sighting: Sighting) {
  @pixels += sighting.pixels
  @weighted_closeness += F64(sighting.pixels) * F64(sighting.closeness)
}

pub fn Area.add_all(edit self, other: Area) {
  @pixels += other.pixels
  @weighted_closeness += other.weighted_closeness
}

// The mean closeness, in which a larger sighting counts for more.
pub fn Area.closeness(self) -> F64? {
  if @pixels == 0 { none } else { @weighted_closeness / F64(@pixels) }
}
