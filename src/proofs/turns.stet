// A path's bounces absorb the same in both directions. The two lists aren't quite each other's
// reverse, since both have a corner's vertical wall first.
part of bouncing

spec fn absorptions(bounces: [Bounce]) -> [Absorption] { bounces.map(bounce => bounce.absorption) }

pub proof fn way_back_absorbs_the_same(
  walls: [Wall],
  legs: [Leg],
  a: Point,
  b: Point,
  offset: Offset,
  there: [Bounce],
  back: [Bounce],
) {
  require routes.is_route(walls, legs, a, b, offset)
  require there.size == rays.bounce_count(legs), back.size == there.size
  require are_along(there, walls, legs, offset)
  require are_along(
    back,
    walls,
    routes.route_back(legs, b, offset),
    routes.offset_back(offset, legs),
  )
  claim is_permutation(absorptions(there), absorptions(back))

  stretch = Stretch.of(offset)
  legs_back = routes.route_back(legs, b, offset)
  routes.routes_are_reversible(walls, legs, a, b, offset)
  prove every i in 1..legs.size {
    agree_on_turn(absorptions(there), absorptions(back), legs, i)
  } by {
    turn_absorbs_the_same(stretch.walls(walls), stretch, legs, legs_back, there, back, i)
  }

  turns_add_up(absorptions(there), absorptions(back), legs, legs.size)
}

// Whether both lists have the same for the turn onto leg `i`. They count from opposite ends.
spec fn agree_on_turn(there: [Absorption], back: [Absorption], legs: [Leg], i: Int) -> Bool {
  opaque
  from = rays.bounce_count(legs.first_items(max(i, 0)))
  to = rays.bounce_count(legs.first_items(max(i + 1, 0)))
  from <= to <= back.size
    and there.size == back.size
    and there[there.size - to..there.size - from] == back[from..to]
}

proof fn turn_absorbs_the_same(
  walls: [Wall],
  stretch: Stretch,
  legs: [Leg],
  legs_back: [Leg],
  there: [Bounce],
  back: [Bounce],
  i: Int,
) {
  require 1 <= i < legs.size, rays.is_way_back(legs, legs_back)
  require rays.bounces_into(walls, legs[i - 1], legs[i])
  require there.size == rays.bounce_count(legs), back.size == there.size
  require lists_turn(there, walls, stretch, legs, i)
  require lists_turn(back, walls, stretch, legs_back, legs.size - i)
  claim agree_on_turn(absorptions(there), absorptions(back), legs, i)

  j = legs.size - i
  rays.way_back_bounces_as_often(legs, legs_back)
  bounces_are_before_or_after(legs, legs_back, i)
  prove every first: Bounce {
    every second: Bounce {
      every is_vertical: Bool {
        if first.is_at(walls, stretch, legs[i - 1].heading, legs[i], is_vertical)
            and second.is_at(walls, stretch, legs_back[j - 1].heading, legs_back[j], is_vertical) {
          first.absorption == second.absorption
        }
      }
    }
  } by {
    same_walls_turn_it_back(walls, legs[i - 1], legs[i], legs_back[j - 1], legs_back[j])
  }
}

proof fn same_walls_turn_it_back(
  walls: [Wall],
  leg: Leg,
  next: Leg,
  next_back: Leg,
  leg_back: Leg,
) {
  require rays.bounces_into(walls, leg, next)
  require rays.is_leg_back(leg, leg_back), rays.is_leg_back(next, next_back)
  claim every wall in walls {
    turns(wall, leg.heading, next) == turns(wall, next_back.heading, leg_back)
  }
}

proof fn bounces_are_before_or_after(legs: [Leg], legs_back: [Leg], i: Int) {
  require 1 <= i <= legs.size, rays.is_way_back(legs, legs_back)
  claim rays.bounce_count(legs[..i]) + rays.bounce_count(legs_back[..=legs.size - i])
    == rays.bounce_count(legs_back)

  if i > 1 { bounces_are_before_or_after(legs, legs_back, i - 1) }
}

proof fn turns_add_up(there: [Absorption], back: [Absorption], legs: [Leg], end: Int) {
  require 1 <= end <= legs.size, there.size == back.size
  require every i in 1..end { agree_on_turn(there, back, legs, i) }
  claim rays.bounce_count(legs[..end]) <= back.size
    and is_permutation(
      there[there.size - rays.bounce_count(legs[..end])..],
      back[..rays.bounce_count(legs[..end])],
    )

  if end > 1 {
    turns_add_up(there, back, legs, end - 1)
    prove agree_on_turn(there, back, legs, end - 1)
  }
}
