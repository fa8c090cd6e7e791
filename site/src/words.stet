// Puts units, steps and trouble into English.
import ./rules/bumping { Bump }
import ./rules/grid { Cell }
import ./rules/scene { Step, Trouble }
import ./rules/thing { Thing }
import ./rules/unit { Kind, Unit }

pub fn capitalized(text: Str) -> Text { text[..1].upper_ascii() + text[1..] }

// Gives "a", "a and b" or "a, b and c".
pub fn listed(names: [Text]) -> Text {
  if names.size < 2 { return names.join("") }
  "{names[..names.size - 1].join(", ")} and {names[names.size - 1]}"
}

fn door_name(kind: Kind) -> Text {
  match kind {
    :back_door => "back door"
    :drawers => "top drawer"
    else => "{kind.label} door"
  }
}

fn name_of(thing: Thing) -> Text {
  match thing {
    :wall => "the wall"
    :cook(_) => "the cook"
    :unit(kind) => "the {kind.label}"
    :door(kind) => "the {door_name(kind)}"
  }
}

// The back door and its gap in the wall go by one name, which is only said once. `goal` is a unit
// that the cook has been said to be heading for.
fn names_of(things: [Thing], goal: Kind? = none) -> Text {
  itself = if goal == :drawers { "themselves" } else { "itself" }
  var names = List<Text>()
  for thing in things {
    is_goal = thing is :unit(kind) and goal == kind
    names.push_unique(if is_goal { "{name_of(thing)} {itself}" } else { name_of(thing) })
  }

  listed(names)
}

pub fn explain_waiting(kinds: [Kind]) -> Text {
  "Still waiting to be fitted: {names_of(kinds.map(kind => Thing.unit(kind)))}."
}

// Says what went wrong in a step, and names each thing that's to blame.
pub fn explain(step: Step, trouble: Trouble) -> List<Text> {
  station = step.station.label
  things = trouble.things()
  match trouble {
    :unfitted(kinds) => [explain_waiting(kinds)]
    :no_way_to_station(_) if things == [Thing.wall] => [
      "The {station} faces the wall, so the cook has nowhere to stand.",
    ]
    :no_way_to_station(_) => explain_walk(step.station, "the {station}", things)
    :out_of_reach(kind, _) => explain_walk(kind, "the open {kind.label}", things)
    :bumped(bumps) => step.open.filter_map(door => explain_bumps(door, bumps))
  }
}

fn explain_walk(goal: Kind, place: Str, things: [Thing]) -> List<Text> {
  if goal == :back_door {
    return ["The cook can't get to the back doorstep.", "In the way: {names_of(things)}."]
  }

  ["The cook can't get to {place}.", "In the way: {names_of(things, goal: goal)}."]
}

fn explain_bumps(door: Kind, bumps: [Bump]) -> Text? {
  things = bumps.filter(bump => bump.door == door and not is_repeat(bump)).map(bump => bump.against)
  if things.is_empty() { return none }
  "The {door_name(door)} hits {names_of(things)}."
}

// Two doors that clash are each listed against the other, but it's enough to say so once.
fn is_repeat(bump: Bump) -> Bool { bump.against is :door(other) and Int(other) < Int(bump.door) }

// The rows and columns count from the inside of the outer wall.
pub fn row_and_column(cell: Cell) -> Text { "row {cell.y}, column {cell.x}" }

// For a screen reader.
pub fn describe(unit: Unit) -> Text {
  place = row_and_column(unit.corner)
  if unit.kind == :cat { return place }
  side = if unit.kind == :sink { "basin" } else { "hinge" }
  hinge = if unit.kind.can_flip() { ", {side} on the {unit.hinge.name}" } else { "" }
  "{place}, facing {unit.facing.name}{hinge}"
}
