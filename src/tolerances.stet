// How far two rows may differ, and still sound the same to a player.
import ./acoustics { Degrees }
import ./tables { Row }

pub type Samples = Int where 0 <= it <= 1_000_000
pub type Turn = Int where 0 <= it <= 180
pub type Percent = Int where 0 <= it <= 100
pub data Tolerance { samples: Samples, degrees: Turn, percent: Percent }

pub Tolerance is Shown {
  fn text(self) -> Text { "{@samples},{@degrees},{@percent}" }
}

pub Tolerance is FromText {
  misfit = "must be three whole numbers from 0, up to 1000000, 180 and 100, as in 96,5,20"

  fn read(text: Str) -> Tolerance? {
    [samples, degrees, percent] = text.split(',').list() else return none
    Tolerance {
      samples: try Samples.of(try samples.to_int()),
      degrees: try Turn.of(try degrees.to_int()),
      percent: try Percent.of(try percent.to_int()),
    }
  }
}

pub spec fn Tolerance.are_close(self, a: Row, b: Row) -> Bool {
  opaque
  a.source == b.source
    and -@samples <= a.delay - b.delay <= @samples
    and 100 * (a.energy.units - b.energy.units).abs()
      <= @percent * max(a.energy.units, b.energy.units)
    and if a.direction is some(from) and b.direction is some(to) {
      (to - from).abs() <= @degrees or to + 360 - from <= @degrees or from + 360 - to <= @degrees
    } else {
      a.direction is none and b.direction is none
    }
}

pub fn Tolerance.allows(self, a: Row, b: Row) -> Bool {
  claim result == @are_close(a, b)

  // With no tolerance, rows that print differently are never taken for the same.
  claim if self == Tolerance { samples: 0, degrees: 0, percent: 0 } { result == (a == b) }

  @allows_lag(a, b)
    and @allows_turn(a.direction, b.direction)
    and 100 * min(a.energy, b.energy).units >= (100 - @percent) * max(a.energy, b.energy).units
}

// Whether the rows have the same source, and delays that are near enough.
pub fn Tolerance.allows_lag(self, a: Row, b: Row) -> Bool {
  a.source == b.source and (a.delay - b.delay).abs() <= @samples
}

fn Tolerance.allows_turn(self, a: Degrees?, b: Degrees?) -> Bool {
  (some(from), some(to)) = (a, b) else return a == b
  turn = (to - from).abs()
  min(turn, 360 - turn) <= @degrees
}
