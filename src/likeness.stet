// Finds the pairs of listening points whose tables are alike. There can be far more pairs than
// points, so they're found for a few points at a time, and aren't kept.
import parallel
import ./delay_tree { DelayTree, are_near }
import ./pairings { are_alike, can_pair_off }
import ./tables { Row, Table, are_identical_groups, are_in_order }
import ./tolerances { Tolerance }

// Enough points to keep the cores busy.
const batch_size = 128

// Row for row, alike tables have the same sources and nearby delays. So `index` has a tree for each
// list of sources, with the tables that take part.
pub type Likeness {
  pub readonly tables: [Table],
  pub readonly tolerance: Tolerance,
  is_taking_part: List<Bool>,
  index: Map<List<Size>, DelayTree>,
}
  claim every table in @tables { are_in_order(table.rows) }
  claim marks_those_taking_part(@is_taking_part, @tables)
  claim every _, tree in @index { has_only_those_taking_part(tree, @tables) }
  claim every at in 0..@tables.size {
    if takes_part(@tables, at) { is_indexed(@index, @tables[at].rows, at) }
  }

// Of a group of identical tables, only the first takes part.
spec fn takes_part(tables: [Table], at: Int) -> Bool {
  opaque
  0 <= at < tables.size and every earlier in 0..at { tables[earlier].rows != tables[at].rows }
}

spec fn marks_those_taking_part(marks: [Bool], tables: [Table]) -> Bool {
  marks.size == tables.size and every at in 0..tables.size { marks[at] == takes_part(tables, at) }
}

spec fn has_only_those_taking_part(tree: DelayTree, tables: [Table]) -> Bool {
  tree.has_no_repeats() and every at: Int {
    if tree.has(at) { 0 <= at < tables.size and takes_part(tables, at) }
  }
}

spec fn is_indexed(index: Map<List<Size>, DelayTree>, rows: [Row], at: Int) -> Bool {
  index.get(sources_of(rows)) is some(tree) and tree.leads_to(rows, at)
}

fn sources_of(rows: [Row]) -> List<Size> { rows.map(row => row.source) }

pub fn Likeness.new(tables: [Table], groups: [List<Int>], tolerance: Tolerance) -> Likeness {
  proved require every table in tables { are_in_order(table.rows) }
  proved require are_identical_groups(groups, tables)
  claim result.tables == tables and result.tolerance == tolerance

  is_taking_part = mark_those_taking_part(tables, groups)
  index = build_index(tables, group_by_sources(tables, is_taking_part))
  Likeness { tables, tolerance, is_taking_part, index }
}

fn mark_those_taking_part(tables: [Table], groups: [List<Int>]) -> List<Bool> {
  proved require are_identical_groups(groups, tables)
  claim marks_those_taking_part(result, tables)

  repeats = groups.flat_map(group => copy group[1..])
  prove every at in repeats { not takes_part(tables, at) }
  var marks = List.filled(tables.size, true)
  for at in repeats { marks[at] = false }
  marks
}

// Whether each point that takes part is listed under its table's sources, and no other point is.
spec fn are_by_sources(lists: Map<List<Size>, List<Int>>, tables: [Table], end: Int) -> Bool {
  (every _, positions in lists {
    positions.all_distinct(at => at)
      and every at in positions { at < end and takes_part(tables, at) }
  })
    and every at in 0..end {
      if takes_part(tables, at) {
        lists.get(sources_of(tables[at].rows)) is some(positions) and positions.has(at)
      }
    }
}

fn group_by_sources(tables: [Table], is_taking_part: [Bool]) -> Map<List<Size>, List<Int>> {
  proved require marks_those_taking_part(is_taking_part, tables)
  claim are_by_sources(result, tables, tables.size)

  var lists = Map<List<Size>, List<Int>>()
  for at, table in tables {
    invariant are_by_sources(lists, tables, at)

    if is_taking_part[at] { lists.get_or_insert(sources_of(table.rows), []).push(at) }
  }

  lists
}

fn build_index(tables: [Table], lists: Map<List<Size>, List<Int>>) -> Map<List<Size>, DelayTree> {
  proved require are_by_sources(lists, tables, tables.size)
  claim every _, tree in result { has_only_those_taking_part(tree, tables) }
  claim every at in 0..tables.size {
    if takes_part(tables, at) { is_indexed(result, tables[at].rows, at) }
  }

  var index = Map<List<Size>, DelayTree>()
  for sources, positions in lists {
    invariant every _, tree in index { has_only_those_taking_part(tree, tables) }
    invariant every at in 0..tables.size {
      if takes_part(tables, at) {
        _rest.has(sources_of(tables[at].rows)) or is_indexed(index, tables[at].rows, at)
      }
    }

    index[sources] = DelayTree(tables, positions)
  }

  index
}

spec fn Likeness.is_pair(self, first: Int, second: Int) -> Bool {
  0 <= first < second < @tables.size
    and takes_part(@tables, first)
    and takes_part(@tables, second)
    and are_alike(@tables[first].rows, @tables[second].rows, @tolerance)
}

// Passes each pair to `visit`, in the scene's order.
pub fn Likeness.each_pair<E>(self, visit: fn(Int, Int) fails E) {
  for start in 0..@tables.size by batch_size {
    batch = parallel.filled_by(min(batch_size, @tables.size - start), i => @paired_with(start + i))
    for i, seconds in batch {
      for second in seconds { visit(start + i, second) }
    }
  }
}

// Returns the later points that are listed in a pair with this one, in the scene's order.
fn Likeness.paired_with(self, first: Int) -> List<Int> {
  require 0 <= first < @tables.size
  claim every second in result { @is_pair(first, second) }
  claim every second in 0..@tables.size {
    if @is_pair(first, second) { result.has(second) }
  }

  claim result.is_sorted() and result.all_distinct(second => second)

  if not @is_taking_part[first] { return [] }
  rows = @tables[first].rows
  candidates = @candidates(rows)
  var found = List<Int>()
  for at, second in candidates {
    invariant found.all_distinct(i => i)
    invariant every i in found { @is_pair(first, i) and candidates[..at].has(i) }
    invariant every i in candidates[..at] {
      if @is_pair(first, i) { found.has(i) }
    }

    if second > first and can_pair_off(rows, @tables[second].rows, @tolerance) {
      found.push(second)
    }
  }

  found.sort()
  found
}

// The points that take part, and whose tables may be alike with these rows.
fn Likeness.candidates(self, rows: [Row]) -> List<Int> {
  proved require are_in_order(rows)
  claim result.all_distinct(at => at)
  claim every at in result { 0 <= at < @tables.size and takes_part(@tables, at) }
  claim every at, table in @tables {
    if takes_part(@tables, at) and are_alike(rows, table.rows, @tolerance) { result.has(at) }
  }

  prove every table in @tables {
    if are_alike(rows, table.rows, @tolerance) {
      sources_of(rows) == sources_of(table.rows) and are_near(rows, table.rows, @tolerance.samples)
    }
  } by {
    alike_tables_are_near(rows, table.rows, @tolerance)
  }

  var found = List<Int>()
  if @index.get(sources_of(rows)) is some(tree) {
    tree.add_near(rows, @tolerance.samples, edit found)
  }

  found
}

proof fn alike_tables_are_near(a: [Row], b: [Row], tolerance: Tolerance) {
  require are_in_order(a), are_in_order(b), are_alike(a, b, tolerance)
  claim a.map(row => row.source) == b.map(row => row.source) and are_near(a, b, tolerance.samples)

  prove every at in 0..a.size {
    a[at].source == b[at].source and (a[at].delay - b[at].delay).abs() <= tolerance.samples
  } by {
    pairings.alike_rows_keep_pace(a, b, tolerance, at)
  }
}
