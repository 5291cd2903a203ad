// Which arrivals `--strongest` keeps depends only on the arrivals that it's given.
part of swapping

// Whether `a` is stronger than `b`, or as strong and sooner. `or_ties` also allows it to be equal.
spec fn leads(a: Arrival, b: Arrival, or_ties: Bool) -> Bool {
  a.energy > b.energy or (a.energy == b.energy and a.delay < b.delay + Int(or_ties))
}

spec fn leader_count(heard: [Echo], arrival: Arrival, or_ties: Bool) -> Int {
  heard.count(echo => leads(Arrival.of(echo), arrival, or_ties))
}

proof fn same_arrivals_are_kept(
  a: [Echo],
  kept_a: [Echo],
  b: [Echo],
  kept_b: [Echo],
  limit: Limit,
) {
  require is_permutation(arrivals(a), arrivals(b)), is_by_delay(a), is_by_delay(b)
  require are_kept(kept_a, a, limit), are_kept(kept_b, b, limit)
  claim is_permutation(arrivals(kept_a), arrivals(kept_b))

  prove every arrival: Arrival {
    every or_ties: Bool {
      leader_count(kept_a, arrival, or_ties) == leader_count(kept_b, arrival, or_ties)
    }
  } by {
    // Both keep their leaders up to the limit, and had as many to begin with.
    leaders_are_kept_first(kept_a, a, limit, arrival, or_ties)
    leaders_are_kept_first(kept_b, b, limit, arrival, or_ties)
    same_arrivals_have_as_many_leaders(a, b, arrival, or_ties)
  }

  prove every arrival: Arrival {
    arrivals(kept_a).count_of(arrival) == arrivals(kept_b).count_of(arrival)
  } by {
    // In each list, the counts with and without ties differ by the copies of this arrival.
    ties_are_the_difference(kept_a, arrival)
    ties_are_the_difference(kept_b, arrival)
  }
}

proof fn same_arrivals_have_as_many_leaders(a: [Echo], b: [Echo], arrival: Arrival, or_ties: Bool) {
  require is_permutation(arrivals(a), arrivals(b))
  claim leader_count(a, arrival, or_ties) == leader_count(b, arrival, or_ties)

  prove arrivals(a).count(other => leads(other, arrival, or_ties))
    == arrivals(b).count(other => leads(other, arrival, or_ties))
}

proof fn ties_are_the_difference(heard: [Echo], arrival: Arrival) {
  claim arrivals(heard).count_of(arrival)
    == leader_count(heard, arrival, or_ties: true) - leader_count(heard, arrival, or_ties: false)

  if heard.size > 0 { ties_are_the_difference(heard[..heard.size - 1], arrival) }
}

// Either all the echoes that lead an arrival are kept, or no others are.
proof fn leaders_are_kept_first(
  kept: [Echo],
  heard: [Echo],
  limit: Limit,
  arrival: Arrival,
  or_ties: Bool,
) {
  require are_kept(kept, heard, limit), is_by_delay(heard)
  claim leader_count(kept, arrival, or_ties) == min(limit, leader_count(heard, arrival, or_ties))

  prove every positions: [Int] {
    if are_at(kept, heard, positions) and outrank_the_rest(heard, positions) {
      leader_count(kept, arrival, or_ties) == min(kept.size, leader_count(heard, arrival, or_ties))
    }
  } by {
    leaders_are_kept_or_left_out(kept, heard, positions, arrival, or_ties)
  }
}

proof fn leaders_are_kept_or_left_out(
  kept: [Echo],
  heard: [Echo],
  positions: [Int],
  arrival: Arrival,
  or_ties: Bool,
) {
  require are_at(kept, heard, positions)
  decreases heard.size
  claim leader_count(kept, arrival, or_ties) <= leader_count(heard, arrival, or_ties)
  claim leader_count(kept, arrival, or_ties) == leader_count(heard, arrival, or_ties)
    or any at, echo in heard {
      leads(Arrival.of(echo), arrival, or_ties) and not positions.has(at)
    }

  if heard.size > 0 {
    end = if positions.last() == heard.size - 1 { kept.size - 1 } else { kept.size }
    leaders_are_kept_or_left_out(
      kept[..end],
      heard[..heard.size - 1],
      positions[..end],
      arrival,
      or_ties,
    )
  }
}
