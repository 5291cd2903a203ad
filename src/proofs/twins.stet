// Each echo has a twin, which takes the same path the other way, with the same delay and energy.
part of swapping

// The echoes that arrive like this all have different twins in `back`, which do too.
proof fn comes_back_as_often(rule: Hearing, there: [Echo], back: [Echo], arrival: Arrival) {
  require rule.is_exactly(there), swapped(rule).is_exactly(back)
  claim arrivals(there).count_of(arrival) <= arrivals(back).count_of(arrival)

  such = there.filter(echo => Arrival.of(echo) == arrival)
  twins = back.filter(echo => Arrival.of(echo) == arrival)
  offsets = twins.map(twin => offset_back(swapped(rule), twin))
  prove every echo in such { offsets.has(echo.offset) } by {
    echo_has_a_twin(rule, echo, back)
    prove twins.has(back[twin_in(rule, back, echo)])
  }

  pigeonhole(such, echo => echo.offset, offsets)
  arrivals_are_counted(there, arrival)
  arrivals_are_counted(back, arrival)
}

proof fn arrivals_are_counted(heard: [Echo], arrival: Arrival) {
  claim arrivals(heard).count_of(arrival) == heard.count(echo => Arrival.of(echo) == arrival)

  if heard.size > 0 { arrivals_are_counted(heard[..heard.size - 1], arrival) }
}

spec fn offset_back(rule: Hearing, echo: Echo) -> Offset {
  routes.offset_back(
    echo.offset,
    routes.trace(rule.walls, rule.listener, rule.source, echo.offset) else [],
  )
}

// The position of the echo that takes the same path the other way, or -1.
spec fn twin_in(rule: Hearing, back: [Echo], echo: Echo) -> Int {
  opaque
  back.find_where(twin => twin.offset == offset_back(rule, echo)) else -1
}

proof fn echo_has_a_twin(rule: Hearing, echo: Echo, back: [Echo]) {
  require rule.is_real(echo), swapped(rule).is_exactly(back)
  claim 0 <= twin_in(rule, back, echo) < back.size
  claim back[twin_in(rule, back, echo)].delay == echo.delay
  claim back[twin_in(rule, back, echo)].energy == echo.energy
  claim offset_back(swapped(rule), back[twin_in(rule, back, echo)]) == echo.offset

  offset = offset_back(rule, echo)
  if echo.offset == Offset { x: 0, y: 0 } {
    prove swapped(rule).is_audible([], offset)
  } else if routes.trace(rule.walls, rule.listener, rule.source, echo.offset) is some(legs) {
    legs_back = routes.route_back(legs, rule.source, echo.offset)
    routes.routes_are_reversible(rule.walls, legs, rule.listener, rule.source, echo.offset)
    rays.way_back_bounces_as_often(legs, legs_back)
    bouncing.absorbing_is_reversible(rule.walls, legs, rule.listener, rule.source, echo.offset)
    prove swapped(rule).is_audible(legs_back, offset)
  }

  prove any twin in back { twin.offset == offset }
  prove back[twin_in(rule, back, echo)].offset == offset
  acoustics.mirroring_keeps_a_delay(rule.timing, offset, echo.offset)
  twins_are_as_strong(rule, echo, back[twin_in(rule, back, echo)])
}

proof fn twins_are_as_strong(rule: Hearing, echo: Echo, twin: Echo) {
  require rule.is_real(echo), swapped(rule).is_real(twin), twin.offset == offset_back(rule, echo)
  claim twin.energy == echo.energy

  if echo.offset != Offset { x: 0, y: 0 }
      and routes.trace(rule.walls, rule.listener, rule.source, echo.offset) is some(legs) {
    routes.routes_are_reversible(rule.walls, legs, rule.listener, rule.source, echo.offset)
    bouncing.way_back_absorbs_the_same(
      rule.walls, legs, rule.listener, rule.source, echo.offset, echo.bounces, twin.bounces,
    )
  }

  acoustics.reordering_keeps_an_energy(
    echo.bounces.map(bounce => bounce.absorption),
    twin.bounces.map(bounce => bounce.absorption),
    echo.energy,
    twin.energy,
  )
}
