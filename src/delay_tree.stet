// Finds the tables whose delays are near a given table's, row for row, without looking at the rest.
//
// It's a k-d tree with a dimension for each row. No row can be relied on to tell points apart: a
// clap's direct sound is the same everywhere, and so is an echo that crosses a room and comes back.
// So each fork goes by the row whose delays are farthest apart among its own tables.
import ./tables { Row, Table }
import ./tolerances { Samples }

const leaf_size = 8

// A leaf has positions in a list of tables. Those of one tree all have the same number of rows.
pub type DelayTree = leaf(List<Int>) | fork(Split, earlier: DelayTree, later: DelayTree)

// A table is on the earlier side if this row of it has at most this delay.
pub data Split { row: Size, delay: Int }

pub fn DelayTree.new(tables: [Table], positions: [Int]) -> DelayTree {
  proved require positions.all_distinct(at => at), every at in positions { 0 <= at < tables.size }
  claim result.has_no_repeats() and every at: Int {
    if result.has(at) { positions.has(at) }
  }

  claim every at in positions { result.leads_to(tables[at].rows, at) }

  if positions.size <= leaf_size { return :leaf(positions) }
  split = widest_split(tables, positions) else return :leaf(positions)
  earlier = positions.filter(at => tables[at].rows[split.row].delay <= split.delay)
  later = positions.filter(at => tables[at].rows[split.row].delay > split.delay)
  :fork(split, DelayTree(tables, earlier), DelayTree(tables, later))
}

// Halves the widest range of delays that any row has, so neither side is empty. There's no split if
// the tables all have the same delays.
fn widest_split(tables: [Table], positions: [Int]) -> Split? {
  var ranges = tables[positions[0]].rows.map(row => (row.delay, row.delay))
  for at in positions {
    for i, row in tables[at].rows {
      ranges[i] = (min(ranges[i].0, row.delay), max(ranges[i].1, row.delay))
    }
  }

  row = try ranges.find_max_by(((low, high)) => high - low)
  (low, high) = ranges[row]
  if low == high { none } else { Split { row, delay: low + (high - low) / 2 } }
}

// Adds each table whose delays are all within `samples` of these rows'. It may add others too.
pub fn DelayTree.add_near(self, rows: [Row], samples: Samples, edit found: List<Int>) {
  proved require @has_no_repeats(), found.all_distinct(at => at), every at in found { not @has(at) }
  claim found.all_distinct(at => at)
  claim every at in old found { found.has(at) }
  claim every at in found { (old found).has(at) or @has(at) }
  claim every other: [Row] {
    every at: Int {
      if are_near(rows, other, samples) and @leads_to(other, at) { found.has(at) }
    }
  }

  match self {
    :leaf(positions) => found.extend(positions)
    :fork(split, earlier, later) => {
      delay = rows[split.row].delay
      if delay - samples <= split.delay { earlier.add_near(rows, samples, edit found) }
      if delay + samples > split.delay { later.add_near(rows, samples, edit found) }
    }
  }
}

pub spec fn DelayTree.has(self, at: Int) -> Bool {
  match self {
    :leaf(positions) => positions.has(at)
    :fork(_, earlier, later) => earlier.has(at) or later.has(at)
  }
}

pub spec fn DelayTree.has_no_repeats(self) -> Bool {
  match self {
    :leaf(positions) => positions.all_distinct(at => at)
    :fork(_, earlier, later) => earlier.has_no_repeats()
      and later.has_no_repeats()
      and every at: Int { not (earlier.has(at) and later.has(at)) }
  }
}

// Whether a table with these rows leads to a leaf that has this position.
pub spec fn DelayTree.leads_to(self, rows: [Row], at: Int) -> Bool {
  match self {
    :leaf(positions) => positions.has(at)
    :fork(split, earlier, later) => split.row < rows.size
      and if rows[split.row].delay <= split.delay {
        earlier.leads_to(rows, at)
      } else {
        later.leads_to(rows, at)
      }
  }
}

pub spec fn are_near(a: [Row], b: [Row], samples: Int) -> Bool {
  a.size == b.size and every i in 0..a.size { (a[i].delay - b[i].delay).abs() <= samples }
}
