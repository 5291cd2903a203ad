// A slow, plain way to tell whether tables are alike, which shares no code with the real one.
import ./tables { Row, Table }
import ./tolerances { Tolerance }

fn are_close(a: Row, b: Row, tolerance: Tolerance) -> Bool {
  if a.source != b.source or (a.delay - b.delay).abs() > tolerance.samples { return false }
  larger = max(a.energy.units, b.energy.units)
  if (a.energy.units - b.energy.units).abs() * 100 > larger * tolerance.percent { return false }
  match (a.direction, b.direction) {
    (none, none) => true
    (some(x), some(y)) => min((x - y).floor_mod(360), (y - x).floor_mod(360)) <= tolerance.degrees
    else => false
  }
}

// Tries every partner for the first row, and so on for the rest.
pub fn are_alike(a: [Row], b: [Row], tolerance: Tolerance) -> Bool {
  row = a.first() else return b.is_empty()
  for j, partner in b {
    if are_close(row, partner, tolerance) and are_alike(a[1..], b[..j] + b[j + 1..], tolerance) {
      return true
    }
  }

  false
}

pub fn pairs(tables: [Table], tolerance: Tolerance) -> List<(Int, Int)> {
  rows = tables.map(table => copy table.rows)
  firsts = List.filled_by(rows.size, i => i).filter(i => rows.find(rows[i]) == i)
  var found = List<(Int, Int)>()
  for at, i in firsts {
    for j in firsts[at + 1..] {
      if are_alike(rows[i], rows[j], tolerance) { found.push((i, j)) }
    }
  }

  found
}
