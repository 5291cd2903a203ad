// Random scenes, what their reports should say, and a way to read a report back.
import json { Json }
import random
import ../acoustics { BounceCount, Energy, Timing }
import ../bouncing { Position }
import ../scene
import ../tables

// All that a report says, in the shape of the JSON.
pub data Report is Json { listeners: List<Listener>, identical: List<List<Text>> }
pub data Listener { name: Text, x: Int, y: Int, echoes: List<Echo> }

pub data Echo {
  source: Text,
  delay: Int,
  direction: Int?,
  energy: Energy,
  via: List<(Position, Position)>?,
}

// A room of any size with a screen in it. There are few spots to stand on, so places often share
// one, or a row or a column. Some are outside the room.
pub fn random_scene(seed: u64) -> Text {
  var rng = random.new(seed), text = ""
  scale = Int(10).pow(rng.below(6))
  for ends in [[-4, -4, 4, -4], [4, -4, 4, 4], [4, 4, -4, 4], [-4, 4, -4, -4], [0, 0, 0, 4]] {
    text.add("wall {ends.map(end => "{end * scale}").join(" ")} 0.{rng.below(100)}\n")
  }

  for (kind, count) in [("source", 1 + rng.below(3)), ("listener", 1 + rng.below(12))] {
    for i in 0..count {
      x = 2 * rng.below(6) - 5
      y = 2 * rng.below(4) - 3
      text.add("{kind} {kind}{i} {x * scale} {y * scale}\n")
    }
  }

  text
}

// Adds the groups of listeners whose echoes are the same, wherever those bounce.
fn report_of(take listeners: List<Listener>) -> Report {
  var names_by_rows = Map<List<Echo>, List<Text>>()
  for listener in listeners {
    rows = listener.echoes.map(echo => Echo { ..echo, via: none })
    names_by_rows.get_or_insert(rows, []).push(listener.name)
  }

  Report { listeners, identical: names_by_rows.values().filter(names => names.size > 1) }
}

pub fn expected_report(input: Str, max_bounces: BounceCount, has_paths: Bool) -> Report {
  plan = scene.parse(input)
  found = tables.build(plan, Timing { step: 1, speed: 343, rate: 48_000 }, max_bounces, has_paths)
  var listeners = List<Listener>()
  for i, place in plan.listeners {
    var listener = Listener { name: place.name, x: place.point.x, y: place.point.y, echoes: [] }
    for at, row in found[i].rows {
      listener.echoes.push(Echo {
        source: "source{row.source}",
        delay: row.delay,
        direction: row.direction,
        energy: row.energy,
        via: found[i].paths.map(paths => paths[at].map(bounce => (bounce.x, bounce.y))),
      })
    }

    listeners.push(listener)
  }

  report_of(listeners)
}

// Counts the rows that outrank each one, which is slow but needs no sorting.
pub fn trimmed(full: Report, limit: Int) -> Report {
  var listeners = List<Listener>()
  for listener in full.listeners {
    var echoes = List<Echo>()
    for at, echo in listener.echoes {
      ahead = listener.echoes[..at].count(
        other => other.source == echo.source and other.energy >= echo.energy
      )
        + listener.echoes[at..].count(
          other => other.source == echo.source and other.energy > echo.energy
        )
      if ahead < limit { echoes.push(echo) }
    }

    listeners.push(Listener { ..listener, echoes })
  }

  report_of(listeners)
}

// Returns none if a line is of no known kind.
pub fn read_text_report(text: Str) -> Report? {
  var report = Report { listeners: [], identical: [] }, counts = List<Int>()
  for line in text.lines() {
    words = line.words().map(word => word.trim_chars(ascii_set("(,):")))
    match words {
      [] | ["source", "delay", "direction", "energy", ..] | ["no", "identical", "tables"] => {}
      ["identical", ..] =>
        report.identical.push((try line.cut(':').1).words().map(name => "{name}"))
      ["listener", name, "at", x, y, count, _] => {
        report.listeners.push(Listener { name, x: try x.to_int(), y: try y.to_int(), echoes: [] })
        counts.push(try count.to_int())
      }
      else => report.listeners[report.listeners.size - 1].echoes.push(try read_text_row(words))
    }
  }

  expect counts == report.listeners.map(listener => listener.echoes.size)
  report
}

fn read_text_row(words: [Str]) -> Echo? {
  [source, delay, direction, energy, ..] = words else return none
  var via = List<(Position, Position)>()
  if words[4..] is not ["direct"] {
    for pair in words[4..].chunks(2) {
      via.push((try Position.read(pair[0]), try Position.read(pair[1])))
    }
  }

  Echo {
    source,
    delay: try delay.to_int(),
    direction: if direction == "here" { none } else { try direction.to_int() },
    energy: try Energy.read(energy),
    via: if words.size > 4 { via } else { none },
  }
}
