// What it means for a table's rows to be right.
part of tables

// Whether every row is of one of that many sources, and has a path just if those are kept.
spec fn Table.is_well_formed(self, sources: Int, keeps_paths: Bool) -> Bool {
  (every row in @rows { row.source < sources })
    and if @paths is some(paths) {
      keeps_paths and paths.size == @rows.size
    } else {
      not keeps_paths
    }
}

// Whether the row at that position, and its path if there is one, are this echo's.
spec fn Table.shows(self, at: Int, source: Int, echo: Echo) -> Bool {
  @rows.get(at) is some(row)
    and row.source == source
    and row.delay == echo.delay
    and row.direction == echo.direction
    and row.energy == echo.energy
    and if @paths is some(paths) {
      paths.get(at) is some(path) and path == echo.bounces
    } else {
      true
    }
}

// Whether the rows from `start` on are these echoes, between those of earlier and later sources.
pub spec fn Table.lists_at(self, start: Int, source: Int, heard: [Echo]) -> Bool {
  0 <= start <= @rows.size - heard.size
    and (every at in 0..start { @rows[at].source < source })
    and (every i, echo in heard { @shows(start + i, source, echo) })
    and (every at in start + heard.size..@rows.size { @rows[at].source > source })
}

// Whether the table's rows for this source are exactly the echoes that the rule calls for, less
// those that the limit leaves out.
pub spec fn Table.follows(self, source: Int, rule: Hearing, limit: Limit?) -> Bool {
  opaque
  any kept: List<Echo> {
    are_listed(kept, rule, limit) and any start: Int { @lists_at(start, source, kept) }
  }
}

// A clap is heard by the same rule as a source at the listener's own point.
spec fn hearing_in(
  scene: Scene,
  timing: Timing,
  max_bounces: BounceCount,
  source: Source,
  listener: Place,
) -> Hearing {
  Hearing {
    walls: scene.walls,
    source: source.point else listener.point,
    listener: listener.point,
    timing,
    max_bounces,
  }
}

// Whether each listener has a table, with just what it hears of each source.
pub spec fn are_right(
  tables: [Table],
  scene: Scene,
  timing: Timing,
  max_bounces: BounceCount,
  limit: Limit?,
) -> Bool {
  tables.size == scene.listeners.size and every i, listener in scene.listeners {
    (every row in tables[i].rows { row.source < scene.sources.size })
      and every position, source in scene.sources {
        tables[i].follows(position, hearing_in(scene, timing, max_bounces, source, listener), limit)
      }
  }
}
