// Builds each listening point's echo table, which has the echoes of every source.
import ./acoustics { Bounces, Degrees, Energy, Timing }
import ./bounces { Bounce }
import ./echoes { Sound }
import ./scene { Scene }

// All that a player can hear of an echo. `source` is a position in the scene's list of sources.
pub data Row { source: Size, delay: Int, direction: Degrees?, energy: Energy }

// `paths` has each row's bounces, if they were asked for. A player can't hear where those are, so
// they don't tell two tables apart.
pub data Table { rows: List<Row>, paths: List<List<Bounce>>? }

// Returns a table for each of the scene's listeners, in order.
pub fn build(
  scene: Scene,
  timing: Timing,
  max_bounces: Bounces,
  keeps_paths: Bool = false,
) -> List<Table> {
  empty = Table { rows: [], paths: if keeps_paths { [] } else { none } }
  var tables = List.filled(scene.listeners.size, empty)
  for source, place in scene.sources {
    sound = Sound(scene.walls, place.point, timing, max_bounces)
    for i, listener in scene.listeners {
      for echo in sound.heard_at(listener.point) {
        row = Row { source, delay: echo.delay, direction: echo.direction, energy: echo.energy }
        tables[i].rows.push(row)
        if edit tables[i].paths is some(paths) { paths.push(echo.bounces) }
      }
    }
  }

  tables
}

// Returns each set of two or more tables that have the same rows, as positions in `tables`.
pub fn identical_groups(tables: [Table]) -> List<List<Int>> {
  claim every group in result {
    group.size > 1 and group[0] != group[1] and every i in group {
      0 <= i < tables.size and tables[i].rows == tables[group[0]].rows
    }
  }

  claim every i in 0..tables.size {
    every j in 0..i {
      if tables[i].rows == tables[j].rows {
        any group in result { group.has(i) and group.has(j) }
      }
    }
  }

  var groups = Map<List<Row>, List<Int>>()
  for at, table in tables {
    invariant every rows, group in groups {
      group.size > 0
        and (group.size == 1 or group[0] != group[1])
        and (every i in group { 0 <= i < at and tables[i].rows == rows })
    }

    invariant every i in 0..at { groups.get(tables[i].rows) is some(group) and group.has(i) }

    groups.get_or_insert(table.rows, []).push(at)
  }

  groups.values().filter(group => group.size > 1)
}
