// The rule for which echoes a listener hears of a source. It says nothing of how to find them, and
// only claims use it.
import ./acoustics { Bounces, Energy, Timing }
import ./bounces
import ./echoes { Echo }
import ./grid { Point, Wall }
import ./rays { Leg }
import ./routes { Offset }

// All that decides what one listener hears of one source.
pub data Hearing {
  walls: [Wall],
  source: Point,
  listener: Point,
  timing: Timing,
  max_bounces: Bounces,
}

// Whether the legs are a real path from the listener back to the source, with few enough bounces,
// and none off a wall that absorbs everything.
pub spec fn Hearing.is_audible(self, legs: [Leg], offset: Offset) -> Bool {
  if offset == Offset { x: 0, y: 0 } { return @listener == @source and legs.is_empty() }
  routes.is_route(@walls, legs, @listener, @source, offset)
    and rays.bounce_count(legs) <= @max_bounces
    and not bounces.is_absorbed(@walls, legs, offset)
}

// Whether the echo has an audible path, and that path's delay, direction, bounces and energy.
pub spec fn Hearing.is_real(self, echo: Echo) -> Bool {
  routes.trace(@walls, @listener, @source, echo.offset) is some(legs)
    and @is_audible(legs, echo.offset)
    and echo.delay == @timing.delay(echo.offset)
    and acoustics.direction(echo.offset) returns _
    and echo.direction == acoustics.direction(echo.offset)
    and echo.bounces.size == rays.bounce_count(legs)
    and bounces.are_along(echo.bounces, @walls, legs, echo.offset)
    and acoustics.is_energy_after(echo.energy, echo.bounces.map(bounce => bounce.absorption))
    and 0 < echo.energy <= 1
}

pub spec fn Hearing.misses_none(self, heard: [Echo]) -> Bool {
  every offset: Offset {
    every legs: [Leg] {
      if @is_audible(legs, offset) {
        any echo in heard { echo.offset == offset }
      }
    }
  }
}

spec fn may_precede(a: Echo, b: Echo) -> Bool {
  if a.delay != b.delay { return a.delay < b.delay }
  if a.direction != b.direction { return (a.direction else -1) < (b.direction else -1) }
  a.energy <= b.energy
}

// Whether the list has an echo for each audible path, once and in order, and no other.
pub spec fn Hearing.is_exactly(self, heard: [Echo]) -> Bool {
  opaque
  (every echo in heard { @is_real(echo) })
    and @misses_none(heard)
    and heard.all_distinct(echo => echo.offset)
    and every j in 0..heard.size {
      every i in 0..j { may_precede(heard[i], heard[j]) }
    }
}

pub spec fn Hearing.swapped(self) -> Hearing {
  Hearing { ..self, source: @listener, listener: @source }
}

pub spec fn delays_of(heard: [Echo]) -> [Int] { heard.map(echo => echo.delay) }

// The part of an echo that's the same in both directions.
pub data Arrival { delay: Int, energy: Energy }

pub spec fn Arrival.of(echo: Echo) -> Arrival { Arrival { delay: echo.delay, energy: echo.energy } }
pub spec fn arrivals(heard: [Echo]) -> [Arrival] { heard.map(echo => Arrival.of(echo)) }

// After a swap, each delay comes with the same energies, though maybe in another order.
pub proof fn swapping_keeps_every_arrival(rule: Hearing, there: [Echo], back: [Echo]) {
  require rule.is_exactly(there), rule.swapped().is_exactly(back)
  claim is_permutation(arrivals(there), arrivals(back))

  prove every arrival: Arrival {
    arrivals(there).count_of(arrival) == arrivals(back).count_of(arrival)
  } by {
    // Neither list has more of them than the other.
    comes_back_as_often(rule, there, back, arrival)
    comes_back_as_often(rule.swapped(), back, there, arrival)
  }
}

// The echoes that arrive like this all have different twins in `back`, which do too.
proof fn comes_back_as_often(rule: Hearing, there: [Echo], back: [Echo], arrival: Arrival) {
  require rule.is_exactly(there), rule.swapped().is_exactly(back)
  claim arrivals(there).count_of(arrival) <= arrivals(back).count_of(arrival)

  such = there.filter(echo => Arrival.of(echo) == arrival)
  twins = back.filter(echo => Arrival.of(echo) == arrival)
  offsets = twins.map(twin => rule.swapped().offset_back(twin))
  prove every echo in such { offsets.has(echo.offset) } by {
    echo_has_a_twin(rule, echo, back)
    prove twins.has(back[rule.twin_in(back, echo)])
  }

  pigeonhole(such, echo => echo.offset, offsets)
  arrivals_are_counted(there, arrival)
  arrivals_are_counted(back, arrival)
}

proof fn arrivals_are_counted(heard: [Echo], arrival: Arrival) {
  claim arrivals(heard).count_of(arrival) == heard.count(echo => Arrival.of(echo) == arrival)

  if heard.size > 0 { arrivals_are_counted(heard[..heard.size - 1], arrival) }
}

spec fn Hearing.offset_back(self, echo: Echo) -> Offset {
  routes.offset_back(echo.offset, routes.trace(@walls, @listener, @source, echo.offset) else [])
}

// The position of the echo that takes the same path the other way, or -1.
spec fn Hearing.twin_in(self, back: [Echo], echo: Echo) -> Int {
  opaque
  back.find_where(twin => twin.offset == @offset_back(echo)) else -1
}

proof fn echo_has_a_twin(rule: Hearing, echo: Echo, back: [Echo]) {
  require rule.is_real(echo), rule.swapped().is_exactly(back)
  claim 0 <= rule.twin_in(back, echo) < back.size
  claim back[rule.twin_in(back, echo)].delay == echo.delay
  claim back[rule.twin_in(back, echo)].energy == echo.energy
  claim rule.swapped().offset_back(back[rule.twin_in(back, echo)]) == echo.offset

  offset = rule.offset_back(echo)
  if echo.offset == Offset { x: 0, y: 0 } {
    prove rule.swapped().is_audible([], offset)
  } else if routes.trace(rule.walls, rule.listener, rule.source, echo.offset) is some(legs) {
    legs_back = routes.route_back(legs, rule.source, echo.offset)
    routes.routes_are_reversible(rule.walls, legs, rule.listener, rule.source, echo.offset)
    rays.way_back_bounces_as_often(legs, legs_back)
    bounces.absorbing_is_reversible(rule.walls, legs, rule.listener, rule.source, echo.offset)
    prove rule.swapped().is_audible(legs_back, offset)
  }

  prove any twin in back { twin.offset == offset }
  prove back[rule.twin_in(back, echo)].offset == offset
  acoustics.mirroring_keeps_a_delay(rule.timing, offset, echo.offset)
  twins_are_as_strong(rule, echo, back[rule.twin_in(back, echo)])
}

proof fn twins_are_as_strong(rule: Hearing, echo: Echo, twin: Echo) {
  require rule.is_real(echo), rule.swapped().is_real(twin), twin.offset == rule.offset_back(echo)
  claim twin.energy == echo.energy

  if echo.offset != Offset { x: 0, y: 0 }
      and routes.trace(rule.walls, rule.listener, rule.source, echo.offset) is some(legs) {
    routes.routes_are_reversible(rule.walls, legs, rule.listener, rule.source, echo.offset)
    prove routes.trace(rule.walls, rule.source, rule.listener, twin.offset) is some(legs_back)
      and legs_back == routes.route_back(legs, rule.source, echo.offset)
    bounces.way_back_absorbs_the_same(
      rule.walls, legs, rule.listener, rule.source, echo.offset, echo.bounces, twin.bounces,
    )
  }

  acoustics.reordering_keeps_an_energy(
    echo.bounces.map(bounce => bounce.absorption),
    twin.bounces.map(bounce => bounce.absorption),
    echo.energy,
    twin.energy,
  )
}
