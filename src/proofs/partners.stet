// What the search for a partner keeps true, and why it only gives up if there's no pairing.
part of pairings

spec fn Pairing.is_of(self, a: [Row], b: [Row], tolerance: Tolerance) -> Bool {
  @a == a and @b == b and @tolerance == tolerance
}

spec fn Pairing.are_close(self, i: Int, j: Int) -> Bool {
  0 <= i < @a.size and 0 <= j < @b.size and @tolerance.are_close(@a[i], @b[j])
}

// Whether each pair so far is close, and `partners` and `owners` agree.
spec fn Pairing.is_valid(self) -> Bool {
  @owners.size == @b.size
    and (every i, j in @partners { @are_close(i, j) and @owners[j] == i })
    and every j, owner in @owners {
      if owner is some(i) { 0 <= i < @partners.size and @partners[i] == j }
    }
}

spec fn Pairing.is_one_more_than(self, earlier: Pairing) -> Bool {
  @is_of(earlier.a, earlier.b, earlier.tolerance)
    and @is_valid()
    and @partners.size == earlier.partners.size + 1
}

// Whether row `i` is the next row, or one whose partner another wants.
spec fn Pairing.is_looking(self, wanted_by: [Int?], i: Int) -> Bool {
  i == @partners.size or (0 <= i < @partners.size and is_wanted(wanted_by, @partners[i]))
}

spec fn is_wanted(wanted_by: [Int?], j: Int) -> Bool {
  0 <= j < wanted_by.size and wanted_by[j] is not none
}

// Whether a partner is only wanted by a row that's close to it, and is looking for one.
spec fn Pairing.leads_back(self, wanted_by: [Int?]) -> Bool {
  wanted_by.size == @b.size and every j, row in wanted_by {
    if row is some(i) { @are_close(i, j) and @is_looking(wanted_by, i) }
  }
}

spec fn Pairing.is_on_offer(self, wanted_by: [Int?], j: Int) -> Bool {
  is_wanted(wanted_by, j) and j < @owners.size and @owners[j] is none
}

// Whether the queue has the next row, and then the owner of each wanted partner, once.
spec fn Pairing.is_queue_for(self, queue: [Int], wanted_by: [Int?]) -> Bool {
  queue.size > 0
    and queue[0] == @partners.size
    and queue.all_distinct(i => i)
    and (every i in queue { @is_looking(wanted_by, i) })
    and every j, owner in @owners {
      if is_wanted(wanted_by, j) { owner is some(i) and queue.has(i) }
    }
}

// Whether every partner before `end` that's close to row `i` is wanted.
spec fn Pairing.has_tried(self, wanted_by: [Int?], i: Int, end: Int) -> Bool {
  every j in 0..end {
    if @are_close(i, j) { is_wanted(wanted_by, j) }
  }
}

// A pairing would give each row in the queue a partner that's now owned by a different one of them.
// But the first of them owns none.
proof fn too_few_partners(pairing: Pairing, queue: [Int], wanted_by: [Int?]) {
  require pairing.is_valid(),
    pairing.partners.size < pairing.a.size,
    pairing.is_queue_for(queue, wanted_by)
  require every i in queue { pairing.has_tried(wanted_by, i, pairing.b.size) }
  claim not are_alike(pairing.a, pairing.b, pairing.tolerance)

  prove every partners: [Int] {
    if pairs_off(partners, pairing.a, pairing.b, pairing.tolerance) { false }
  } by {
    pigeonhole(queue, i => pairing.owners[partners[i]] else -1, queue[1..])
  }
}

proof fn pairs_turn_around(partners: [Int], a: [Row], b: [Row], tolerance: Tolerance) {
  require pairs_off(partners, a, b, tolerance)
  claim are_alike(b, a, tolerance)

  pigeonhole_in_range(partners, j => j, 0, b.size)
  owners = range_list(0, b.size).map(j => partners.find_where(partner => partner == j) else 0)
  prove pairs_off(owners, b, a, tolerance)
}

// However alike tables pair off, the rows at one position have the same source and nearby delays.
pub proof fn alike_rows_keep_pace(a: [Row], b: [Row], tolerance: Tolerance, at: Int) {
  require are_in_order(a), are_in_order(b), 0 <= at < a.size, a.size == b.size
  claim if are_alike(a, b, tolerance) {
    a[at].source == b[at].source and (a[at].delay - b[at].delay).abs() <= tolerance.samples
  }

  if are_alike(a, b, tolerance) {
    likeness_is_mutual(a, b, tolerance)
    no_row_lags(a, b, tolerance, at)
    no_row_lags(b, a, tolerance, at)
  }
}

spec fn lags(row: Row, leader: Row, tolerance: Tolerance) -> Bool {
  row.source > leader.source
    or (row.source == leader.source and row.delay > leader.delay + tolerance.samples)
}

// Otherwise the rows of `a` up to this one would all have partners before it.
proof fn no_row_lags(a: [Row], b: [Row], tolerance: Tolerance, at: Int) {
  require are_in_order(a),
    are_in_order(b),
    0 <= at < a.size,
    a.size == b.size,
    are_alike(a, b, tolerance)
  claim not lags(b[at], a[at], tolerance)

  prove every partners: [Int] {
    if pairs_off(partners, a, b, tolerance) { not lags(b[at], a[at], tolerance) }
  } by {
    if lags(b[at], a[at], tolerance) { pigeonhole_in_range(partners[..=at], j => j, 0, at) }
  }
}
