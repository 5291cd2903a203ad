// Finds the pairs of listening points whose tables are alike. There can be far more pairs than
// points, so they're found for a few points at a time, and aren't kept.
import parallel
import ./delay_tree { DelayTree, are_near }
import ./pairings { are_alike, can_pair_off }
import ./tables { Row, Table, are_in_order }
import ./tolerances { Tolerance }

// Enough points to keep the cores busy.
const batch_size = 128

// Row for row, alike tables have the same sources and nearby delays. So `index` has a tree for each
// list of sources, with the tables that take part.
pub type Likeness {
  pub readonly tables: [Table],
  pub readonly tolerance: Tolerance,
  is_taking_part: List<Bool>,
  index: Map<List<Size>, DelayTree>,
}
  claim every table in @tables { are_in_order(table.rows) }
  claim @is_taking_part.size == @tables.size
  claim every i in 0..@tables.size { @is_taking_part[i] == takes_part(@tables, i) }
  claim every _, tree in @index { has_only_those_taking_part(tree, @tables) }
  claim every at in 0..@tables.size {
    if takes_part(@tables, at) { is_indexed(@index, @tables[at].rows, at) }
  }

// Of a group of identical tables, only the first takes part.
spec fn takes_part(tables: [Table], at: Int) -> Bool {
  opaque
  0 <= at < tables.size and every earlier in 0..at { tables[earlier].rows != tables[at].rows }
}

spec fn has_only_those_taking_part(tree: DelayTree, tables: [Table]) -> Bool {
  tree.has_no_repeats() and every at: Int {
    if tree.has(at) { 0 <= at < tables.size and takes_part(tables, at) }
  }
}

spec fn is_indexed(index: Map<List<Size>, DelayTree>, rows: [Row], at: Int) -> Bool {
  index.get(sources_of(rows)) is some(tree) and tree.leads_to(rows, at)
}

fn sources_of(rows: [Row]) -> List<Size> { rows.map(row => row.source) }

pub fn Likeness.new(tables: [Table], tolerance: Tolerance) -> Likeness {
  proved require every table in tables { are_in_order(table.rows) }
  claim result.tables == tables and result.tolerance == tolerance

  var seen = Set<List<Row>>(), is_taking_part = List<Bool>(), groups = Map<List<Size>, List<Int>>()
  for position, table in tables {
    invariant is_taking_part.size == position
    invariant every _, group in groups {
      group.all_distinct(i => i)
        and every i in group { 0 <= i < position and takes_part(tables, i) }
    }

    invariant every i in 0..position {
      if takes_part(tables, i) {
        groups.get(sources_of(tables[i].rows)) is some(group) and group.has(i)
      }
    }

    invariant every i in 0..position { is_taking_part[i] == takes_part(tables, i) }
    invariant every i in 0..position { seen.has(tables[i].rows) }
    invariant every rows in seen {
      any i in 0..position { tables[i].rows == rows }
    }

    is_first = seen.add(table.rows)
    is_taking_part.push(is_first)
    if is_first {
      groups.get_or_insert(sources_of(table.rows), []).push(position)
    }
  }

  var index = Map<List<Size>, DelayTree>()
  for sources, group in groups {
    invariant every _, tree in index { has_only_those_taking_part(tree, tables) }
    invariant every i in 0..tables.size {
      if takes_part(tables, i) {
        _rest.has(sources_of(tables[i].rows)) or is_indexed(index, tables[i].rows, i)
      }
    }

    index[sources] = DelayTree(tables, group)
  }

  Likeness { tables, tolerance, is_taking_part, index }
}

spec fn Likeness.is_pair(self, first: Int, second: Int) -> Bool {
  0 <= first < second < @tables.size
    and takes_part(@tables, first)
    and takes_part(@tables, second)
    and are_alike(@tables[first].rows, @tables[second].rows, @tolerance)
}

// Passes each pair to `visit`, in the scene's order.
pub fn Likeness.each_pair<E>(self, visit: fn(Int, Int) fails E) {
  for start in 0..@tables.size by batch_size {
    batch = parallel.filled_by(min(batch_size, @tables.size - start), i => @paired_with(start + i))
    for i, seconds in batch {
      for second in seconds { visit(start + i, second) }
    }
  }
}

// Returns the later points that are listed in a pair with this one, in the scene's order.
fn Likeness.paired_with(self, first: Int) -> List<Int> {
  require 0 <= first < @tables.size
  claim every second in result { @is_pair(first, second) }
  claim every second in 0..@tables.size {
    if @is_pair(first, second) { result.has(second) }
  }

  claim result.is_sorted() and result.all_distinct(second => second)

  if not @is_taking_part[first] { return [] }
  rows = @tables[first].rows
  candidates = @candidates(rows)
  var found = List<Int>()
  for at, second in candidates {
    invariant found.all_distinct(i => i)
    invariant every i in found { @is_pair(first, i) and candidates[..at].has(i) }
    invariant every i in candidates[..at] {
      if @is_pair(first, i) { found.has(i) }
    }

    if second > first and can_pair_off(rows, @tables[second].rows, @tolerance) {
      found.push(second)
    }
  }

  found.sort()
  found
}

// The points that take part, and whose tables may be alike with these rows.
fn Likeness.candidates(self, rows: [Row]) -> List<Int> {
  proved require are_in_order(rows)
  claim result.all_distinct(at => at)
  claim every at in result { 0 <= at < @tables.size and takes_part(@tables, at) }
  claim every at, table in @tables {
    if takes_part(@tables, at) and are_alike(rows, table.rows, @tolerance) { result.has(at) }
  }

  prove every table in @tables {
    if are_alike(rows, table.rows, @tolerance) {
      sources_of(rows) == sources_of(table.rows) and are_near(rows, table.rows, @tolerance.samples)
    }
  } by {
    alike_tables_are_near(rows, table.rows, @tolerance)
  }

  var found = List<Int>()
  if @index.get(sources_of(rows)) is some(tree) {
    tree.add_near(rows, @tolerance.samples, edit found)
  }

  found
}

proof fn alike_tables_are_near(a: [Row], b: [Row], tolerance: Tolerance) {
  require are_in_order(a), are_in_order(b), are_alike(a, b, tolerance)
  claim a.map(row => row.source) == b.map(row => row.source) and are_near(a, b, tolerance.samples)

  prove every at in 0..a.size {
    a[at].source == b[at].source and (a[at].delay - b[at].delay).abs() <= tolerance.samples
  } by {
    pairings.alike_rows_keep_pace(a, b, tolerance, at)
  }
}
