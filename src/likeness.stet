// Finds the pairs of listening points whose tables are alike. There can be far more pairs than
// points, so they're found for one point at a time, and aren't kept.
import ./pairings { are_alike, can_pair_off }
import ./tables { Row, Table, are_in_order }
import ./tolerances { Tolerance }

// Enough of a table to rule out most others without reading their rows. Alike tables are the same
// size, and have nearby delays at each position.
data Outline { size: Int, early_delay: Int, last_delay: Int }

fn Outline.of(rows: [Row]) -> Outline {
  last = rows.last() else return Outline { size: 0, early_delay: 0, last_delay: 0 }

  // A clap's first row is the same everywhere, and its second often tells no more than its last.
  early = rows[min(2, rows.size - 1)]
  Outline { size: rows.size, early_delay: early.delay, last_delay: last.delay }
}

spec fn Outline.is_near(self, other: Outline, tolerance: Tolerance) -> Bool {
  @size == other.size
    and (@early_delay - other.early_delay).abs() <= tolerance.samples
    and (@last_delay - other.last_delay).abs() <= tolerance.samples
}

data Entry { position: Int, outline: Outline }

pub type Likeness {
  pub readonly tables: [Table],
  pub readonly tolerance: Tolerance,
  is_taking_part: List<Bool>,
  index: List<Entry>,
}
  claim every table in @tables { are_in_order(table.rows) }
  claim @is_taking_part.size == @tables.size
  claim every i in 0..@tables.size { @is_taking_part[i] == takes_part(@tables, i) }
  claim is_index_of(@index, @tables, @tables.size) and is_by_size_and_last_delay(@index)

// Of a group of identical tables, only the first takes part.
spec fn takes_part(tables: [Table], at: Int) -> Bool {
  opaque
  0 <= at < tables.size and every earlier in 0..at { tables[earlier].rows != tables[at].rows }
}

// Whether there's one entry for each table before `end` that takes part, and no other.
spec fn is_index_of(index: [Entry], tables: [Table], end: Int) -> Bool {
  index.all_distinct(entry => entry.position)
    and (every entry in index {
      0 <= entry.position < end <= tables.size
        and takes_part(tables, entry.position)
        and entry.outline == Outline.of(tables[entry.position].rows)
    })
    and every i in 0..end {
      if takes_part(tables, i) {
        any entry in index { entry.position == i }
      }
    }
}

spec fn is_by_size_and_last_delay(index: [Entry]) -> Bool {
  every j in 0..index.size {
    every i in 0..j { index[i].key() <= index[j].key() }
  }
}

fn Entry.key(self) -> (Int, Int) { (@outline.size, @outline.last_delay) }

pub fn Likeness.new(tables: [Table], tolerance: Tolerance) -> Likeness {
  proved require every table in tables { are_in_order(table.rows) }
  claim result.tables == tables and result.tolerance == tolerance

  var seen = Set<List<Row>>(), is_taking_part = List<Bool>(), index = List<Entry>()
  for position, table in tables {
    invariant is_taking_part.size == position and is_index_of(index, tables, position)
    invariant every i in 0..position { is_taking_part[i] == takes_part(tables, i) }
    invariant every i in 0..position { seen.has(tables[i].rows) }
    invariant every rows in seen {
      any i in 0..position { tables[i].rows == rows }
    }

    is_first = seen.add(table.rows)
    is_taking_part.push(is_first)
    if is_first {
      index.push(Entry { position, outline: Outline.of(table.rows) })
    }
  }

  index.sort_by(entry => entry.key())
  Likeness { tables, tolerance, is_taking_part, index }
}

spec fn Likeness.is_pair(self, first: Int, second: Int) -> Bool {
  0 <= first < second < @tables.size
    and takes_part(@tables, first)
    and takes_part(@tables, second)
    and are_alike(@tables[first].rows, @tables[second].rows, @tolerance)
}

// Returns the later points that are listed in a pair with this one, in the scene's order.
pub fn Likeness.paired_with(self, first: Int) -> List<Int> {
  require 0 <= first < @tables.size
  claim every second in result { @is_pair(first, second) }
  claim every second in 0..@tables.size {
    if @is_pair(first, second) { result.has(second) }
  }

  claim result.is_sorted() and result.all_distinct(second => second)

  var found = List<Int>()
  if not @is_taking_part[first] { return found }
  rows = @tables[first].rows
  outline = Outline.of(rows)
  (from, to) = window(@index, outline, @tolerance)
  prove every entry in @index {
    if @is_pair(first, entry.position) { outline.is_near(entry.outline, @tolerance) }
  } by {
    alike_outlines_are_near(rows, @tables[entry.position].rows, @tolerance)
  }

  for at in from..to {
    invariant found.all_distinct(second => second)
    invariant every second in found {
      @is_pair(first, second) and any done in 0..at { @index[done].position == second }
    }

    invariant every done in 0..at {
      if @is_pair(first, @index[done].position) { found.has(@index[done].position) }
    }

    entry = @index[at]
    if (entry.outline.early_delay - outline.early_delay).abs() <= @tolerance.samples
        and entry.position > first
        and can_pair_off(rows, @tables[entry.position].rows, @tolerance) {
      found.push(entry.position)
    }
  }

  found.sort()
  found
}

// The range of the index that has this outline's size, and a last delay that's near its own.
fn window(index: [Entry], outline: Outline, tolerance: Tolerance) -> (Int, Int) {
  proved require is_by_size_and_last_delay(index)
  claim 0 <= result.0 <= result.1 <= index.size
  claim every at, entry in index {
    if outline.is_near(entry.outline, tolerance) { result.0 <= at < result.1 }
  }

  earliest = (outline.size, outline.last_delay - tolerance.samples)
  latest = (outline.size, outline.last_delay + tolerance.samples)
  (
    index.partition_point(entry => entry.key() < earliest),
    index.partition_point(entry => entry.key() <= latest),
  )
}

proof fn alike_outlines_are_near(a: [Row], b: [Row], tolerance: Tolerance) {
  require are_in_order(a), are_in_order(b), are_alike(a, b, tolerance)
  claim Outline.of(a).is_near(Outline.of(b), tolerance)

  if a.size > 0 {
    pairings.alike_rows_keep_pace(a, b, tolerance, min(2, a.size - 1))
    pairings.alike_rows_keep_pace(a, b, tolerance, a.size - 1)
  }
}
