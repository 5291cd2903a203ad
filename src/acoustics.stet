// Turns a path into what a listener hears: when, from where, and how much of it.
part proofs/shares

import ./grid { Absorption }
import ./routes { Offset }

// The limits on these keep a delay's arithmetic exact.
pub type Thousandths = Decimal(3)
pub type Meters = Thousandths where 0.001 <= it <= 100
pub type MetersPerSecond = Thousandths where 1 <= it <= 10_000
pub type SamplesPerSecond = Int where 1 <= it <= 768_000

// What it takes to turn grid steps into audio samples.
pub data Timing { step: Meters, speed: MetersPerSecond, rate: SamplesPerSecond }

// The square root, rounded down, of a number that's too wide for `Int.isqrt`.
fn wide_square_root(square: i128) -> Int {
  require 0 <= square < i128(1 << 62) * (1 << 62)
  claim 0 <= result < 1 << 62 and result * result <= square < (result + 1) * (result + 1)

  var low = 0, high = 1 << 62
  while high - low > 1 {
    // The root is always at least `low`, and below `high`.
    invariant 0 <= low < high <= 1 << 62 and low * low <= square < high * high

    middle = low + (high - low) / 2
    if i128(middle) * middle <= square { low = middle } else { high = middle }
  }

  low
}

// Whether sound needs at least that many half samples to go that far. This is
// `halves / 2 / rate * speed <= sqrt(x² + y²) * step`, squared so that it's exact.
spec fn takes_at_least(timing: Timing, offset: Offset, halves: Int) -> Bool {
  covered = halves * timing.speed.units
  scale = 2 * timing.rate * timing.step.units
  halves <= 0 or covered * covered <= (offset.x * offset.x + offset.y * offset.y) * (scale * scale)
}

// The travel time, to the nearest sample. Half a sample rounds up.
pub fn Timing.delay(self, offset: Offset) -> Int {
  claim takes_at_least(self, offset, 2 * result - 1)
  claim not takes_at_least(self, offset, 2 * result + 1)
  claim never panics
  claim terminates

  scale = i128(2 * @rate * @step.units)
  root = wide_square_root(i128(offset.x * offset.x + offset.y * offset.y) * (scale * scale))
  (root + @speed.units) / (2 * @speed.units)
}

// A delay depends on how far the sound goes, and not on which way.
pub proof fn mirroring_keeps_a_delay(timing: Timing, a: Offset, b: Offset) {
  require a.x.abs() == b.x.abs(), a.y.abs() == b.y.abs()
  claim timing.delay(a) == timing.delay(b)
}

pub type Degrees = Int where 0 <= it < 360

// The way that the listener would turn to face the sound, clockwise from north, to the nearest
// degree. A source at the listener's own point has none.
pub fn direction(offset: Offset) -> Degrees? {
  if offset.x == 0 and offset.y == 0 { return none }
  degrees = F64(offset.x).atan2(F64(offset.y)).to_degrees().round().to_int()
    else panic("an angle is finite")
  degrees.floor_mod(360)
}

// With more bounces, an energy's exact product wouldn't fit in an Int.
pub const highest_bounce_count = 8
pub type BounceCount = Int where 0 <= it <= highest_bounce_count
pub type Energy = Decimal(6)

// The exact share of the energy that's left, as a numerator and a denominator.
spec fn share_after(absorptions: [Absorption]) -> (Int, Int) {
  last = absorptions.last() else return (1, 1)
  (left, whole) = share_after(absorptions[..absorptions.size - 1])
  (left * (100 - last.units), whole * 100)
}

// Whether the energy is that share, rounded up to a millionth.
pub spec fn is_energy_after(energy: Energy, absorptions: [Absorption]) -> Bool {
  opaque
  (left, whole) = share_after(absorptions)
  (energy.units - 1) * whole < left * 1_000_000 <= energy.units * whole
}

// The share of the energy that's left after a bounce at each of these. It's rounded up, so that
// only a wall that absorbs everything leaves 0.
pub fn energy_after(absorptions: [Absorption]) -> Energy {
  require absorptions.size <= highest_bounce_count
  claim is_energy_after(result, absorptions)
  claim 0 <= result <= 1
  claim (result == 0) == any absorption in absorptions { absorption == 1 }

  var left = 1, whole = 1
  for at, absorption in absorptions {
    invariant share_after(absorptions[..at]) == (left, whole)
    invariant 0 <= left <= whole and whole > 0
    invariant (left == 0) == any earlier in absorptions[..at] { earlier == 1 }

    left *= 100 - absorption.units
    whole *= 100
  }

  Energy.from_ratio(left, whole, :up) else panic("a share is at most 1")
}
