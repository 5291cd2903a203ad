// What both reports print: the tables, and which of them a player couldn't tell apart.
import ./likeness { Likeness }
import ./tables { Table, are_identical_groups, are_in_order, identical_groups }
import ./tolerances { Tolerance }

pub type Findings {
  pub readonly tables: [Table],
  pub readonly identical_groups: List<List<Int>>,
  pub readonly alike: Likeness?,
}
  claim are_identical_groups(@identical_groups, @tables)
  claim if @alike is some(likeness) { likeness.tables == @tables }

// Alike tables are only looked for if there's a tolerance.
pub fn Findings.new(tables: [Table], tolerance: Tolerance?) -> Findings {
  proved require every table in tables { are_in_order(table.rows) }
  claim result.tables == tables and result.alike?.tolerance == tolerance

  groups = identical_groups(tables)
  alike = if tolerance is some(given) { Likeness(tables, groups, given) } else { none }
  Findings { tables, identical_groups: groups, alike }
}
