// Converts between times and frames. Frame n is filmed at n / fps seconds.

pub type Thousandths = Decimal(3)

// These limits are far beyond any match, and keep products of times within an Int.
pub type Seconds = Thousandths where 0 <= it <= 1_000_000
pub type FrameRate = Thousandths where 0 < it <= 1000
pub type Milliseconds = Int where 0 <= it <= 1_000_000_000

pub data TooLong {}  // The frames last longer than that.

// The most lost frames in a row that an appearance carries on over.
pub type Bridge = Int where 0 <= it <= 100

// Both a time in milliseconds and a rate's units are a thousand times too large.
const scale = 1_000_000

// Counts the frames that are filmed before this time, which is also the fewest that last as long.
pub fn frames_before(time: Milliseconds, rate: FrameRate) -> Size {
  claim (result - 1) * 1000 * 1000 < time * rate.units <= result * 1000 * 1000

  (time * rate.units).ceil_div(scale)
}

// How many milliseconds the frames last. It rounds down, so that it can't hide a shortfall.
pub fn duration(frames: Size, rate: FrameRate) -> Int {
  claim result * rate.units <= frames * 1000 * 1000 < (result + 1) * rate.units

  frames * scale / rate.units
}

pub fn seconds_text(milliseconds: Int) -> Text {
  Thousandths.units(milliseconds).text().without_trailing_zeros()
}

// A match that's cut into periods of equal length, apart from the last, which may be shorter.
pub data Periods { match_length: Milliseconds, length: Milliseconds } where length > 0

pub fn Periods.count(self) -> Size {
  claim (result - 1) * @length < @match_length <= result * @length

  @match_length.ceil_div(@length)
}

// Where a period starts, which is also where the one before it ends.
pub fn Periods.start(self, period: Size) -> Milliseconds { min(period * @length, @match_length) }

pub spec fn Periods.exact_frames(self, period: Int, rate: FrameRate) -> Int {
  (min((period + 1) * @length, @match_length) * rate.units).ceil_div(1000 * 1000)
    - (min(period * @length, @match_length) * rate.units).ceil_div(1000 * 1000)
}

// Counts the frames that are filmed in a period. Periods of one length may differ by a frame.
pub fn Periods.frames_in(self, period: Size, rate: FrameRate) -> Size {
  claim result == @exact_frames(period, rate)

  frames_before(@start(period + 1), rate) - frames_before(@start(period), rate)
}

// The first frame after this one that's in a later period, if the match goes on that long.
pub fn period_end(frame: Size, length: Milliseconds, rate: FrameRate) -> Int {
  require length > 0

  scaled_length = length * rate.units
  ((frame * scale / scaled_length + 1) * scaled_length).ceil_div(scale)
}

expect frames_before(0, 25) == 0
expect frames_before(40, 25) == 1
expect frames_before(41, 25) == 2
expect frames_before(1000, 29.97) == 30
expect duration(30, 29.97) == 1001
expect duration(2, 3) == 666
expect period_end(each(0, 29), 1000, 29.97) == 30
expect period_end(30, 1000, 29.97) == 60
expect period_end(7, 1000, 0.25) == 8
expect seconds_text(90_000) == "90"
expect seconds_text(1050) == "1.05"

test "the last period may be short" {
  periods = Periods { match_length: 70, length: 30 }
  expect List.filled_by(periods.count() + 1, period => periods.start(period)) == [0, 30, 60, 70]
  expect periods.frames_in(2, 1000) == 10
}
