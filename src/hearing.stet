// The rule for which echoes a listener hears of a source. It says nothing of how to find them, and
// only claims use it.
import ./acoustics { BounceCount, Timing }
import ./bouncing
import ./echoes { Echo }
import ./grid { Point, Wall }
import ./rays { Leg }
import ./routes { Offset }

// All that decides what one listener hears of one source.
pub data Hearing {
  walls: [Wall],
  source: Point,
  listener: Point,
  timing: Timing,
  max_bounces: BounceCount,
}

// Whether the legs are a real path from the listener back to the source, with few enough bounces,
// and none off a wall that absorbs everything.
pub spec fn Hearing.is_audible(self, legs: [Leg], offset: Offset) -> Bool {
  if offset == Offset { x: 0, y: 0 } { return @listener == @source and legs.is_empty() }
  routes.is_route(@walls, legs, @listener, @source, offset)
    and rays.bounce_count(legs) <= @max_bounces
    and not bouncing.is_absorbed(@walls, legs, offset)
}

// Whether the echo has an audible path, and that path's delay, direction, bounces and energy.
pub spec fn Hearing.is_real(self, echo: Echo) -> Bool {
  routes.trace(@walls, @listener, @source, echo.offset) is some(legs)
    and @is_audible(legs, echo.offset)
    and echo.delay == @timing.delay(echo.offset)
    and acoustics.direction(echo.offset) returns _
    and echo.direction == acoustics.direction(echo.offset)
    and echo.bounces.size == rays.bounce_count(legs)
    and bouncing.are_along(echo.bounces, @walls, legs, echo.offset)
    and acoustics.is_energy_after(echo.energy, echo.bounces.map(bounce => bounce.absorption))
    and 0 < echo.energy <= 1
}

pub spec fn Hearing.misses_none(self, heard: [Echo]) -> Bool {
  every offset: Offset {
    every legs: [Leg] {
      if @is_audible(legs, offset) {
        any echo in heard { echo.offset == offset }
      }
    }
  }
}

spec fn may_precede(a: Echo, b: Echo) -> Bool {
  if a.delay != b.delay { return a.delay < b.delay }
  if a.direction != b.direction { return (a.direction else -1) < (b.direction else -1) }
  a.energy <= b.energy
}

pub spec fn is_by_delay(heard: [Echo]) -> Bool { heard.sorted((a, b) => a.delay < b.delay) }

// Whether the list has an echo for each audible path, once and in order, and no other.
pub spec fn Hearing.is_exactly(self, heard: [Echo]) -> Bool {
  opaque
  (every echo in heard { @is_real(echo) })
    and @misses_none(heard)
    and heard.all_distinct(echo => echo.offset)
    and every j in 0..heard.size {
      every i in 0..j { may_precede(heard[i], heard[j]) }
    }
}
