// Finds the pairs of listening points whose tables are alike. There can be far more pairs than
// points, so they're found for one point at a time, and aren't kept.
import ./pairings { are_alike, can_pair_off }
import ./tables { Row, Table, are_in_order }
import ./tolerances { Tolerance }

pub type Likeness {
  pub readonly tables: [Table],
  pub readonly tolerance: Tolerance,
  is_taking_part: List<Bool>,
}
  claim every table in @tables { are_in_order(table.rows) }
  claim @is_taking_part.size == @tables.size
  claim every i in 0..@tables.size { @is_taking_part[i] == takes_part(@tables, i) }

// Of a group of identical tables, only the first takes part.
spec fn takes_part(tables: [Table], at: Int) -> Bool {
  0 <= at < tables.size and every earlier in 0..at { tables[earlier].rows != tables[at].rows }
}

pub fn Likeness.new(tables: [Table], tolerance: Tolerance) -> Likeness {
  proved require every table in tables { are_in_order(table.rows) }
  claim result.tables == tables and result.tolerance == tolerance

  var seen = Set<List<Row>>(), is_taking_part = List<Bool>()
  for at, table in tables {
    invariant is_taking_part.size == at
    invariant every i in 0..at { is_taking_part[i] == takes_part(tables, i) }
    invariant every i in 0..at { seen.has(tables[i].rows) }
    invariant every rows in seen {
      any i in 0..at { tables[i].rows == rows }
    }

    is_taking_part.push(seen.add(table.rows))
  }

  Likeness { tables, tolerance, is_taking_part }
}

spec fn Likeness.is_pair(self, first: Int, second: Int) -> Bool {
  first < second
    and takes_part(@tables, first)
    and takes_part(@tables, second)
    and are_alike(@tables[first].rows, @tables[second].rows, @tolerance)
}

// Returns the later points that are listed in a pair with this one, in the scene's order.
pub fn Likeness.paired_with(self, first: Int) -> List<Int> {
  require 0 <= first < @tables.size
  claim every second in result { @is_pair(first, second) }
  claim every second in 0..@tables.size {
    if @is_pair(first, second) { result.has(second) }
  }

  claim result.is_sorted() and result.all_distinct(second => second)

  var found = List<Int>()
  if not @is_taking_part[first] { return found }
  rows = @tables[first].rows
  for second in first + 1..@tables.size {
    if @is_taking_part[second] and can_pair_off(rows, @tables[second].rows, @tolerance) {
      found.push(second)
    }
  }

  found
}
