// How much more time would help a sponsor.
import ./timing { Milliseconds }

// What the next match owes a sponsor: its own promise, and time to make up. That's this match's
// shortfall, or in a season, the arrears.
pub data Debt { promised: Milliseconds, make_up: Size } where promised + make_up <= 2_000_000_000

pub fn Debt.total(self) -> Int { @promised + @make_up }

// The same total, with no part of it more urgent than the rest.
pub fn Debt.unprotected(self) -> Debt { Debt { promised: 0, make_up: @total() } }

// How badly a sponsor needs more time, with the most urgent part first. Each part falls more slowly
// as the sponsor gets more, so slots flow to whoever has the smallest share of what they're owed.
type Need { promise: i128, make_up: i128, margin: i128 }

Need is Ordered

fn Debt.need(self, expected: Int) -> Need {
  owed = @total()
  Need {
    promise: square_over(max(@promised - expected, 0), @promised),
    make_up: square_over(max(owed - expected, 0), owed),
    // A forecast can be wrong, so spare time still helps.
    margin: square_over(owed, owed + expected),
  }
}

// The result has 40 bits of fraction, so that rounding can't outweigh a millisecond of any debt.
fn square_over(amount: Int, whole: Int) -> i128 {
  if amount == 0 { 0 } else { ((i128(amount) * amount) << 40) / whole }
}

fn Need.minus(self, other: Need) -> Need {
  Need {
    promise: @promise - other.promise,
    make_up: @make_up - other.make_up,
    margin: @margin - other.margin,
  }
}

// Exact needs take long divisions, so most comparisons are settled by floats. A float stands for a
// Need as one long number, whose parts are its digits. No part reaches 2^72.
const make_up_weight = F64(1 << 36) * F64(1 << 36)
const promise_weight = make_up_weight * make_up_weight
const fraction_scale = F64(1 << 40)

// This is thousands of times what the floats' rounding can add up to.
const tolerance = 1e-12

// How far a sponsor's need falls if its expected milliseconds go from `before` to `after`. As one
// number, that's from `low` to `high`.
pub type Relief { debt: Debt, before: Int, after: Int, pub readonly low: F64, high: F64 }

pub const no_relief = Relief {
  debt: Debt { promised: 0, make_up: 0 },
  before: 0,
  after: 0,
  low: 0.0,
  high: 0.0,
}

pub fn Debt.relief(self, before: Int, after: Int) -> Relief {
  require 0 <= before <= after

  owed = @total()
  if owed == 0 or after == before { return no_relief }

  var estimate =
    F64(owed) * F64(owed) * F64(after - before) / (F64(owed + before) * F64(owed + after))
  if before < owed { estimate += make_up_weight * fall(owed, before, after) }
  if before < @promised { estimate += promise_weight * fall(@promised, before, after) }
  estimate *= fraction_scale
  error = estimate * tolerance + @rounding(before)
  Relief { debt: self, before, after, low: estimate - error, high: estimate + error }
}

// The difference of two squares, as a product, so that it loses no precision.
fn fall(whole: Int, before: Int, after: Int) -> F64 {
  (missing, left) = (whole - before, max(whole - after, 0))
  F64(missing - left) * F64(missing + left) / F64(whole)
}

// The most that rounding each part down can change a relief by.
fn Debt.rounding(self, before: Int) -> F64 {
  1.0 + make_up_weight * F64(Int(before < @total())) + promise_weight * F64(Int(before < @promised))
}

pub fn Relief.exceeds(self, other: Relief) -> Bool {
  if @high <= other.low { return false }
  @low > other.high or @exact() > other.exact()
}

fn Relief.exact(self) -> Need { @debt.need(@before).minus(@debt.need(@after)) }

// A line that no relief is above, as the time that's added grows.
pub data Ceiling { slope: F64, offset: F64 }

// A need falls most steeply at first. The line allows one millisecond more than is asked about,
// since a fraction of one may be carried over from what was expected before.
pub fn Debt.ceiling(self, before: Int) -> Ceiling {
  owed = @total()
  if owed == 0 { return Ceiling { slope: 0.0, offset: 0.0 } }

  var slope = (F64(owed) / F64(owed + before)).powi(2)
  if before < owed {
    slope += make_up_weight * 2.0 * F64(owed - before) / F64(owed)
  }

  if before < @promised {
    slope += promise_weight * 2.0 * F64(@promised - before) / F64(@promised)
  }

  slope *= fraction_scale * (1.0 + tolerance)
  Ceiling { slope, offset: slope + @rounding(before) }
}

pub fn Ceiling.at(self, milliseconds: F64) -> F64 { @slope * milliseconds + @offset }
