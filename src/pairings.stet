// Decides whether two tables are alike, by pairing off their rows.
//
// A row may be close to several, so giving each the first that's free can leave a later one with
// none. Earlier rows then move to other partners, along an augmenting path.
part proofs/partners

import ./tables { Row, are_in_order }
import ./tolerances { Tolerance }

// Whether all the rows can be paired off one to one, in any order, with each pair close.
pub spec fn are_alike(a: [Row], b: [Row], tolerance: Tolerance) -> Bool {
  opaque
  any partners: [Int] { pairs_off(partners, a, b, tolerance) }
}

// `partners` has a position in `b` for each row of `a`.
spec fn pairs_off(partners: [Int], a: [Row], b: [Row], tolerance: Tolerance) -> Bool {
  partners.size == a.size
    and partners.size == b.size
    and partners.all_distinct(j => j)
    and every i, j in partners { 0 <= j < b.size and tolerance.are_close(a[i], b[j]) }
}

pub fn can_pair_off(a: [Row], b: [Row], tolerance: Tolerance) -> Bool {
  proved require are_in_order(a), are_in_order(b)
  claim result == are_alike(a, b, tolerance)

  if a.size != b.size { return false }

  // Most tables are told apart by their first few rows, and many of the rest pair off in order.
  var is_close_in_order = true
  for i, row in a {
    if tolerance.allows(row, b[i]) { continue }
    proof alike_rows_keep_pace(a, b, tolerance, i)
    if not tolerance.allows_lag(row, b[i]) { return false }
    (from, to) = window(row, b, tolerance)
    if not b[from..to].any(other => tolerance.allows(row, other)) { return false }
    is_close_in_order = false
  }

  prove if is_close_in_order { pairs_off(range_list(0, a.size), a, b, tolerance) }
  is_close_in_order or can_pair_out_of_order(a, b, tolerance)
}

fn can_pair_out_of_order(a: [Row], b: [Row], tolerance: Tolerance) -> Bool {
  proved require a.size == b.size, are_in_order(b)
  claim result == are_alike(a, b, tolerance)

  var pairing = Pairing { a, b, tolerance, partners: [], owners: List.filled(b.size, none) }
  for i in 0..a.size {
    invariant pairing.is_of(a, b, tolerance) and pairing.is_valid() and pairing.partners.size == i

    if not pairing.add_free_partner() and not pairing.add_by_moving_others() { return false }
  }

  true
}

// The range of `rows` that have this row's source, and a delay that's near enough to its own.
fn window(row: Row, rows: [Row], tolerance: Tolerance) -> (Int, Int) {
  proved require are_in_order(rows)
  claim 0 <= result.0 <= result.1 <= rows.size
  claim every j, other in rows {
    if tolerance.are_close(row, other) { result.0 <= j < result.1 }
  }

  earliest = (row.source, row.delay - tolerance.samples)
  latest = (row.source, row.delay + tolerance.samples)
  (
    rows.partition_point(other => (other.source, other.delay) < earliest),
    rows.partition_point(other => (other.source, other.delay) <= latest),
  )
}

// The first rows of `a` each have a partner in `b`, and are the owners of those partners.
data Pairing { a: [Row], b: [Row], tolerance: Tolerance, partners: List<Int>, owners: List<Int?> }

// Gives the next row of `a` the first partner that's close and free, if there is one.
fn Pairing.add_free_partner(edit self) -> Bool {
  proved require @is_valid(), @partners.size < @a.size, are_in_order(@b)
  claim if result { @is_one_more_than(old self) } else { identical(self, old self) }

  i = @partners.size
  (from, to) = window(@a[i], @b, @tolerance)
  for j in from..to {
    if @owners[j] is none and @tolerance.allows(@a[i], @b[j]) {
      @owners[j] = i
      @partners.push(j)
      return true
    }
  }

  false
}

// Finds a partner for the next row of `a`, by a breadth-first search of the rows that could give up
// theirs. If there's none, the rows in the queue are close to fewer rows than they number.
fn Pairing.add_by_moving_others(edit self) -> Bool {
  proved require @is_valid(), @partners.size < @a.size, are_in_order(@b)
  claim if result { @is_one_more_than(old self) }
  claim result or not are_alike(old @a, old @b, old @tolerance)

  var wanted_by: List<Int?> = List.filled(@b.size, none)
  var queue: List<Int> = [@partners.size], done = 0
  while done < queue.size {
    invariant @leads_back(wanted_by) and @is_queue_for(queue, wanted_by)

    // Every partner that's close to a row that has had its turn is wanted.
    invariant every at in 0..done { @has_tried(wanted_by, queue[at], @b.size) }

    i = queue[done]
    (from, to) = window(@a[i], @b, @tolerance)
    for j in from..to {
      invariant @leads_back(wanted_by) and @is_queue_for(queue, wanted_by)
      invariant @has_tried(wanted_by, i, j)

      if wanted_by[j] is not none or not @tolerance.allows(@a[i], @b[j]) { continue }
      wanted_by[j] = i
      owner = @owners[j] else {
        @move_along(wanted_by, j)
        return true
      }

      queue.push(owner)
    }

    done += 1
  }

  proof too_few_partners(self, queue, wanted_by)
  false
}

// Gives a free partner to the row that wants it. That frees the row's old partner for another, and
// so on back to the next row, which had none.
fn Pairing.move_along(edit self, wanted_by: [Int?], first_free: Int) {
  proved require @is_valid(), @leads_back(wanted_by), @is_on_offer(wanted_by, first_free)
  claim @is_one_more_than(old self)

  var free = first_free
  loop {
    invariant @is_valid() and @leads_back(wanted_by) and @is_on_offer(wanted_by, free)

    i = wanted_by[free] else panic("the search came this way")
    @owners[free] = i
    if i == @partners.size { break }
    swap(edit @partners[i], edit free)
    @owners[free] = none
  }

  @partners.push(free)
}

// It doesn't matter which table comes first.
pub proof fn likeness_is_mutual(a: [Row], b: [Row], tolerance: Tolerance) {
  require are_alike(a, b, tolerance)
  claim are_alike(b, a, tolerance)

  prove every partners: [Int] {
    if pairs_off(partners, a, b, tolerance) { are_alike(b, a, tolerance) }
  } by {
    pairs_turn_around(partners, a, b, tolerance)
  }
}
