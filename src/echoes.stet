// Finds all that a listener hears of one source.
import ./acoustics { BounceCount, Degrees, Energy, Timing }
import ./bouncing { Bounce }
import ./grid { Point, Wall }
import ./hearing { Hearing }
import ./images { Images }
import ./rays { Leg }
import ./routes { Offset }

// The direct sound is an echo with no bounces.
pub data Echo {
  offset: Offset,
  delay: Int,
  direction: Degrees?,
  energy: Energy,
  bounces: List<Bounce>,
}

// A source among walls. Neither it nor a listener may be on a wall.
pub type Sound {
  walls: [Wall],
  source: Point,
  timing: Timing,
  max_bounces: BounceCount,
  images: Images,
}
  claim @images.are_complete(@walls, @source, @max_bounces)

pub fn Sound.new(walls: [Wall], source: Point, timing: Timing, max_bounces: BounceCount) -> Sound {
  claim every listener: Point {
    identical(result.hearing_at(listener), Hearing { walls, source, listener, timing, max_bounces })
  }

  Sound { walls, source, timing, max_bounces, images: Images.of(walls, source, max_bounces) }
}

pub spec fn Sound.hearing_at(self, listener: Point) -> Hearing {
  Hearing { walls: @walls, source: @source, listener, timing: @timing, max_bounces: @max_bounces }
}

// Returns the echo from an image at that offset, if its path is audible.
fn Sound.echo_from(self, listener: Point, offset: Offset) -> Echo? {
  claim if result is some(echo) {
    echo.offset == offset and @hearing_at(listener).is_real(echo)
  }

  claim every legs: [Leg] {
    if @hearing_at(listener).is_audible(legs, offset) { result is not none }
  }

  legs = try routes.trace(@walls, listener, @source, offset)
  bounces = bouncing.along(@walls, legs, offset)

  // No image is known to have too many bounces, but the mirroring is only proved to miss none.
  if bounces.size > @max_bounces { return none }
  energy = acoustics.energy_after(bounces.map(bounce => bounce.absorption))
  if energy == 0 { return none }
  Echo {
    offset,
    delay: @timing.delay(offset),
    direction: acoustics.direction(offset),
    energy,
    bounces,
  }
}

// Returns the echoes in order of delay, then direction, then energy. So two lists that sound the
// same are in the same order.
pub fn Sound.heard_at(self, listener: Point) -> List<Echo> {
  claim @hearing_at(listener).is_exactly(result)

  spec rule = @hearing_at(listener)
  seen = @images.seen_from(listener)
  var echoes = List<Echo>()
  for image in seen {
    invariant every echo in echoes { rule.is_real(echo) }
    invariant echoes.all_distinct(echo => echo.offset)
    invariant every echo in echoes {
      any done in seen { not _rest.has(done) and is_at(done, listener, echo.offset) }
    }

    invariant every done in seen {
      every offset: Offset {
        every legs: [Leg] {
          if not _rest.has(done)
              and is_at(done, listener, offset)
              and rule.is_audible(legs, offset) {
            any echo in echoes { echo.offset == offset }
          }
        }
      }
    }

    offset = Offset { x: image.x - listener.x, y: image.y - listener.y }
    if @echo_from(listener, offset) is some(echo) { echoes.push(echo) }
  }

  prove every offset: Offset {
    every legs: [Leg] {
      if rule.is_audible(legs, offset) { @images.offer(listener, offset) }
    }
  } by {
    audible_paths_are_offered(self, listener, legs, offset)
  }

  prove rule.misses_none(echoes)

  echoes.sort_by(echo => (echo.delay, echo.direction else -1, echo.energy))
  echoes
}

spec fn is_at(image: Point, listener: Point, offset: Offset) -> Bool {
  image.x == listener.x + offset.x and image.y == listener.y + offset.y
}

// The mirroring works from the source, and the tracing from the listener.
proof fn audible_paths_are_offered(sound: Sound, listener: Point, legs: [Leg], offset: Offset) {
  require sound.hearing_at(listener).is_audible(legs, offset)
  claim sound.images.offer(listener, offset)

  if offset == Offset { x: 0, y: 0 } {
    images.source_is_offered(sound.images, sound.walls, sound.source, sound.max_bounces)
  } else {
    back = routes.route_back(legs, sound.source, offset)
    back_offset = routes.offset_back(offset, legs)
    routes.routes_are_reversible(sound.walls, legs, listener, sound.source, offset)
    rays.way_back_bounces_as_often(legs, back)
    images.every_route_is_offered(
      sound.images, sound.walls, sound.source, sound.max_bounces, back, listener, back_offset,
    )
  }
}
