// Writes the tables for people. It has no borders or colors, so that a screen reader can read it.
import io
import unicode
import ./bouncing { Bounce }
import ./findings { Findings }
import ./likeness { Likeness }
import ./scene { Scene }
import ./tables { Table }

pub fn write(scene: Scene, findings: Findings, add: fn([u8]) fails io.Error) {
  tables = findings.tables
  for i, listener in scene.listeners {
    if i > 0 { add("\n") }
    count = tables[i].rows.size.with_noun("path", "paths")
    add("listener {listener.name} at ({listener.point.x}, {listener.point.y}): {count}\n")
    if not tables[i].rows.is_empty() { add(columns(scene, tables[i])) }
  }

  groups = findings.identical_groups
  add(if groups.is_empty() { "\nno identical tables\n" } else { "\n" })
  for group in groups {
    names = group.map(i => scene.listeners[i].name).join(" ")
    note = if tables[group[0]].rows.is_empty() { " (all silent)" } else { "" }
    add("identical tables{note}: {names}\n")
  }

  if findings.alike is some(likeness) { write_pairs(scene, likeness, add) }
}

fn write_pairs(scene: Scene, likeness: Likeness, add: fn([u8]) fails io.Error) {
  var has_pairs = false
  likeness.each_pair((first, second) => {
    add("alike tables: {scene.listeners[first].name} {scene.listeners[second].name}\n")
    has_pairs = true
  })

  if not has_pairs { add("no alike tables\n") }
}

fn columns(scene: Scene, table: Table) -> Text {
  var lines: List<List<Text>> = [["source", "delay", "direction", "energy"]]
  for row in table.rows {
    direction = if row.direction is some(degrees) { "{degrees}" } else { "here" }
    lines.push([scene.sources[row.source].name, "{row.delay}", direction, "{row.energy}"])
  }

  if table.paths is some(paths) {
    lines[0].push("via")
    for i, path in paths { lines[i + 1].push(describe(path)) }
  }

  unicode.format_table(lines, [:left, :right, :right, :right])
}

fn describe(path: [Bounce]) -> Text {
  if path.is_empty() { return "direct" }
  path
    .map(at => "({at.x.text().without_trailing_zeros()}, {at.y.text().without_trailing_zeros()})")
    .join(" ")
}
