// Writes the tables as one JSON object, for a game to load. Each listener is on a line of its own.
import io
import json { Json }
import ./acoustics { BounceCount, Degrees, Energy, Meters, MetersPerSecond, SamplesPerSecond }
import ./bouncing { Position }
import ./findings { Findings }
import ./likeness { Likeness }
import ./scene { Scene }
import ./strongest { Limit }

pub data Settings {
  step: Meters,
  speed: MetersPerSecond,
  rate: SamplesPerSecond,
  max_bounces: BounceCount,
  strongest: Limit?,
}

Settings is Json { max_bounces as "bounces" }

data Listener is Json { name: Text, x: Int, y: Int, echoes: List<Echo> }

data Echo is Json {
  source: Text,
  delay: Int,
  direction: Degrees? = 0,  // Having a default makes a none appear as null, and not be left out.
  energy: Energy,
  via: List<(Position, Position)>?,
}

pub fn write(scene: Scene, settings: Settings, findings: Findings, add: fn([u8]) fails io.Error) {
  tables = findings.tables
  add("\{\"settings\":{json.encode(settings)},\n\"listeners\":[")
  for i, place in scene.listeners {
    var echoes = List<Echo>()
    for at, row in tables[i].rows {
      echoes.push(Echo {
        source: scene.sources[row.source].name,
        delay: row.delay,
        direction: row.direction,
        energy: row.energy,
        via: tables[i].paths.map(paths => paths[at].map(bounce => (bounce.x, bounce.y))),
      })
    }

    add(if i == 0 { "\n" } else { ",\n" })
    add(json.encode(Listener { name: place.name, x: place.point.x, y: place.point.y, echoes }))
  }

  names = findings.identical_groups.map(group => group.map(i => copy scene.listeners[i].name))
  add("\n],\n\"identical\":{json.encode(names)}")
  if findings.alike is some(likeness) { write_pairs(scene, likeness, add) }
  add("}\n")
}

fn write_pairs(scene: Scene, likeness: Likeness, add: fn([u8]) fails io.Error) {
  names = scene.listeners.map(place => json.encode(place.name))
  var separator: Str = ""
  add(",\n\"alike\":[")
  likeness.each_pair((first, second) => {
    add("{separator}[{names[first]},{names[second]}]")
    separator = ","
  })

  add("]")
}
