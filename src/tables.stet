// Builds each listening point's echo table, which has the echoes of every source.
import ./acoustics { Bounces, Degrees, Energy, Timing }
import ./echoes { Sound }
import ./scene { Scene }

// All that a player can hear of an echo. `source` is a position in the scene's list of sources.
pub data Row { source: Size, delay: Int, direction: Degrees?, energy: Energy }

pub data Table { rows: List<Row> = [] }

// Returns a table for each of the scene's listeners, in order.
pub fn build(scene: Scene, timing: Timing, max_bounces: Bounces) -> List<Table> {
  var tables = List.filled(scene.listeners.size, Table {})
  for source, place in scene.sources {
    sound = Sound(scene.walls, place.point, timing, max_bounces)
    for i, listener in scene.listeners {
      for echo in sound.heard_at(listener.point) {
        row = Row { source, delay: echo.delay, direction: echo.direction, energy: echo.energy }
        tables[i].rows.push(row)
      }
    }
  }

  tables
}
