// Finds all that a listener hears of one source.
import ./acoustics { Bounces, Degrees, Energy, Timing }
import ./bounces { Bounce }
import ./grid { Point, Wall }
import ./images { Images }
import ./routes { Offset }

// The direct sound is an echo with no bounces.
pub data Echo {
  offset: Offset,
  delay: Int,
  direction: Degrees?,
  energy: Energy,
  bounces: List<Bounce>,
}

// A source among walls. Neither it nor a listener may be on a wall.
pub type Sound { walls: [Wall], source: Point, timing: Timing, images: Images }

pub fn Sound.new(walls: [Wall], source: Point, timing: Timing, max_bounces: Bounces) -> Sound {
  Sound { walls, source, timing, images: Images.of(walls, source, max_bounces) }
}

// Whether the echo has a real path from the source to the listener, and that path's delay.
spec fn is_real(walls: [Wall], timing: Timing, source: Point, listener: Point, echo: Echo) -> Bool {
  routes.trace(walls, listener, source, echo.offset) is not none
    and echo.delay == timing.delay(echo.offset)
}

// Returns the echoes in order of delay, then direction, then energy. So two lists that sound the
// same are in the same order.
pub fn Sound.heard_at(self, listener: Point) -> List<Echo> {
  claim every echo in result { is_real(@walls, @timing, @source, listener, echo) }

  var echoes = List<Echo>()
  for image in @images.seen_from(listener) {
    offset = Offset { x: image.x - listener.x, y: image.y - listener.y }
    legs = routes.trace(@walls, listener, @source, offset) else continue
    path = bounces.along(@walls, legs, offset)
    energy = acoustics.energy_after(path.map(bounce => bounce.absorption))
    if energy == 0 { continue }
    echoes.push(Echo {
      offset,
      delay: @timing.delay(offset),
      direction: acoustics.direction(offset),
      energy,
      bounces: path,
    })
  }

  echoes.sort_by(echo => (echo.delay, echo.direction else -1, echo.energy))
  echoes
}

// With source and listener swapped, an echo's path is accepted again, and has the same delay.
pub proof fn swapping_keeps_a_delay(
  walls: [Wall],
  timing: Timing,
  a: Point,
  b: Point,
  offset: Offset,
) {
  claim if routes.trace(walls, a, b, offset) is some(legs) {
    routes.trace(walls, b, a, routes.offset_back(offset, legs)) is not none
      and timing.delay(routes.offset_back(offset, legs)) == timing.delay(offset)
  }

  routes.tracing_is_reversible(walls, a, b, offset)
}
