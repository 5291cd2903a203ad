// Builds each listening point's echo table, which has the echoes of every source.
part proofs/rows

import ./acoustics { BounceCount, Degrees, Energy, Timing }
import ./bouncing { Bounce }
import ./echoes { Echo, Sound }
import ./hearing { Hearing, is_by_delay }
import ./scene { Place, Scene, Source }
import ./strongest { Limit, are_listed }

// All that a player can hear of an echo. `source` is a position in the scene's list of sources.
pub data Row { source: Size, delay: Int, direction: Degrees?, energy: Energy }

// `paths` has each row's bounces, if they were asked for. A player can't hear where those are, so
// they don't tell two tables apart.
pub data Table { rows: List<Row>, paths: List<List<Bounce>>? }

// Whether the rows are in order of source, and then delay.
pub spec fn are_in_order(rows: [Row]) -> Bool {
  opaque
  every j in 0..rows.size {
    every i in 0..j {
      rows[i].source < rows[j].source
        or (rows[i].source == rows[j].source and rows[i].delay <= rows[j].delay)
    }
  }
}

// Adds the next source's echoes, or with a limit just the strongest.
fn Table.add(edit self, source: Size, take heard: List<Echo>, limit: Limit?) {
  proved require @is_well_formed(source, @paths is not none)
  claim @is_well_formed(source + 1, (old @paths) is not none)
  claim if is_by_delay(old heard) and are_in_order(old @rows) { are_in_order(@rows) }
  claim every rule: Hearing {
    if rule.is_exactly(old heard) { @follows(source, rule, limit) }
  }

  claim every earlier in 0..source {
    every rule: Hearing {
      if (old self).follows(earlier, rule, limit) { @follows(earlier, rule, limit) }
    }
  }

  kept = strongest.keep(heard, limit)
  for echo in kept {
    invariant @is_well_formed(source + 1, (old @paths) is not none)

    @rows.push(Row { source, delay: echo.delay, direction: echo.direction, energy: echo.energy })
    if edit @paths is some(paths) { paths.push(echo.bounces) }
  }

  prove @lists_at(old @rows.size, source, kept)
}

// Returns a table for each of the scene's listeners, in order.
pub fn build(
  scene: Scene,
  timing: Timing,
  max_bounces: BounceCount,
  keeps_paths: Bool = false,
  limit: Limit? = none,
) -> List<Table> {
  claim are_right(result, scene, timing, max_bounces, limit)
  claim every table in result { table.is_well_formed(scene.sources.size, keeps_paths) }
  claim every table in result { are_in_order(table.rows) }

  empty = Table { rows: [], paths: if keeps_paths { [] } else { none } }
  var tables = List.filled(scene.listeners.size, empty)
  for position, source in scene.sources {
    // Every table is right for the sources so far.
    invariant every j in 0..tables.size {
      every done in 0..position {
        tables[j].follows(
          done,
          hearing_in(scene, timing, max_bounces, scene.sources[done], scene.listeners[j]),
          limit,
        )
      }
    }

    // A source that stays put is mirrored once, and a clap again at each listener.
    fixed = if source.point is some(point) {
      Sound(scene.walls, point, timing, max_bounces)
    } else {
      none
    }

    tables.parallel_each((i, edit table) => {
      invariant every j, other in tables {
        other.is_well_formed(position + Int(j < i), keeps_paths)
      }

      invariant every j in 0..tables.size {
        every done in 0..position + Int(j < i) {
          tables[j].follows(
            done,
            hearing_in(scene, timing, max_bounces, scene.sources[done], scene.listeners[j]),
            limit,
          )
        }
      }

      listener = scene.listeners[i]
      heard = if fixed is some(sound) {
        sound.heard_at(listener.point)
      } else {
        Sound(scene.walls, listener.point, timing, max_bounces).heard_at(listener.point)
      }

      table.add(position, heard, limit)
    })
  }

  tables
}

// Whether these are the sets of two or more tables that have the same rows. Each has positions
// in `tables`, and begins with the earliest.
pub spec fn are_identical_groups(groups: [List<Int>], tables: [Table]) -> Bool {
  (every group in groups {
    group.size > 1 and group.all_distinct(i => i) and every i in group {
      0 <= group[0] <= i < tables.size and tables[i].rows == tables[group[0]].rows
    }
  })
    and (every i in 0..tables.size {
      every j in 0..i {
        if tables[i].rows == tables[j].rows {
          any group in groups { group.has(i) and group.has(j) }
        }
      }
    })
    // A set isn't listed twice, or in pieces.
    and groups.all_distinct(group => tables[group[0]].rows)
}

pub fn identical_groups(tables: [Table]) -> List<List<Int>> {
  claim are_identical_groups(result, tables)

  var groups = Map<[Row], List<Int>>()
  for at, table in tables {
    invariant every rows, group in groups {
      group.size > 0
        and group.all_distinct(i => i)
        and (every i in group { 0 <= group[0] <= i < at and tables[i].rows == rows })
    }

    invariant every i in 0..at { groups.get(tables[i].rows) is some(group) and group.has(i) }

    groups.get_or_insert(table.rows, []).push(at)
  }

  groups.values().filter(group => group.size > 1)
}
