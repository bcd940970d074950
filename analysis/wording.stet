// Puts shifts into words.
import ./blame { Cause, Reading }
import ./groups { Group }
import ./shifts { Shift }
import ./yardsticks { YardstickChange }

// Returns a heading for each group, and a line for each of its shifts. `builds` has their names.
pub fn describe(groups: [Group], builds: [Text]) -> Text {
  if groups.is_empty() { return "No lasting shifts." }

  var lines = List<Text>()
  for group in groups {
    lines.push(heading(group, builds))
    for shift in group.shifts { lines.push("  {line(shift, builds)}") }
  }

  lines.join("\n")
}

pub fn left_out(benchmark: Str, builds: Size, yardstick: Str) -> Text {
  noun = if builds == 1 { "build" } else { "builds" }
  "{benchmark}: {builds} {noun} left out, where {yardstick} wasn't run"
}

fn heading(group: Group, builds: [Text]) -> Text {
  (first, last) = (builds[group.earliest], builds[group.latest])
  if group.is_gradual {
    "Gradually, from {first} to {last}:"
  } else if group.earliest == group.latest {
    "At {first}:"
  } else {
    "Somewhere from {first} to {last}:"
  }
}

fn line(shift: Shift, builds: [Text]) -> Text {
  var text = "{shift.benchmark} {percent(shift.size)}"
  if shift.yardstick is some(yardstick) { text.add(" against {yardstick.name}") }
  text.add(" since {builds[shift.began]}, {blame_for(shift.cause)}")
  readings = shift.controls.map(seen => reading(seen, shift.yardstick))
  if not readings.is_empty() { text.add(" ({readings.join(", ")})") }
  if shift.fixed_at is some(build) { text.add(", fixed at {builds[build]}") }
  text
}

table blame_for(cause: Cause) -> Str {
  :code        => "due to the code"
  :environment => "due to the environment"
  :mixed       => "only partly matched by the controls"
  :unknown     => "with no control that can tell why"
}

fn reading(seen: Reading, yardstick: YardstickChange?) -> Text {
  if yardstick is some(own) and own.name == seen.control {
    return "{own.name} itself {percent(own.size)}"
  }

  size = seen.size else return "{seen.control} not measured enough"
  doubt = if seen.verdict is :unclear { " but too noisy" } else { "" }
  "{seen.control} {percent(size)}{doubt}"
}

fn percent(size: F64) -> Text {
  digits = (100.0 * size.abs()).to_fixed(1)
  sign = if digits == "0.0" { "" } else if size > 0.0 { "+" } else { "-" }
  "{sign}{digits}%"
}
