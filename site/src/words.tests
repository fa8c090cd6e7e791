import ./menu { Dish }
import ./rules/dinner { cook }
import ./rules/grid { Cell }
import ./rules/helpers { at, fitted, near_misses }
import ./rules/walking { Walk }

const plan = """
  #######
  #.....#
  #.....#
  #.....#
  #@#####
  """

fn story(units: [Unit], open: [Kind], room: Str = plan) -> Text {
  step = Step { words: "", station: :hob, open }
  failure = cook(fitted(room, units, fixed: [:cat]), [step]).failure else return "served"
  explain(step, failure.trouble).join(" ")
}

test "each kind of trouble names its things" {
  expect story([], [:oven, :drawers])
    == "Still waiting to be fitted: the hob, the oven and the drawers."
  expect story([at(:hob, 3, 3)], []) == "The hob faces the wall, so the cook has nowhere to stand."
  expect story([at(:hob, 3, 1), at(:cat, 1, 3), at(:oven, 3, 2)], [])
    == "The cook can't get to the hob. In the way: the cat and the oven."
  expect story(
    [at(:hob, 1, 1), at(:drawers, 3, 1), at(:cat, 3, 3), at(:oven, 5, 1)],
    [:oven, :drawers],
  ) == "The cook can't get to the open oven. In the way: the oven door and the top drawer."
}

test "every bump is told, and a clash of two doors only once" {
  units = [at(:hob, 1, 1), at(:fridge, 2, 1), at(:oven, 3, 1), at(:cupboard, 5, 1, hinge: :right)]
  expect story(units, [:oven, :fridge, :cupboard])
    == "The fridge door hits the oven door and the cook. The cupboard door hits the wall."
}

test "a door that hits many things names them all" {
  units = [
    at(:hob, 4, 1),
    at(:larder, 3, 3, facing: :north, hinge: :right),
    at(:cat, 2, 1),
    at(:oven, 3, 1),
  ]
  expect story(units, [:larder]) == "The larder door hits the cat, the hob, the oven and the cook."
}

test "the door that's out of reach is named, though it isn't the step's first" {
  units = [at(:hob, 1, 1), at(:drawers, 3, 1), at(:cat, 3, 3), at(:oven, 5, 1)]
  expect story(units, [:drawers, :oven])
    == "The cook can't get to the open oven. In the way: the top drawer and the oven door."
}

test "a door that swings into both the back door and its gap names it once" {
  units = [at(:back_door, 3, 0, hinge: :right), at(:oven, 4, 1, facing: :west), at(:hob, 1, 1)]
  expect story(units, [:oven, :back_door], room: "###.###\n#.....#\n#.....#\n#@#####")
    == "The oven door hits the back door. The back door hits the oven."
}

test "a wall that's one of several things in the way doesn't hide the others" {
  walled_off = "#######\n#..#..#\n#..#..#\n#..#..#\n#@#####"
  expect story([at(:hob, 5, 1), at(:fridge, 5, 2)], [], room: walled_off)
    == "The cook can't get to the hob. In the way: the wall and the fridge."
}

test "a station that faces a pillar is told just that, though the pillar is cut off" {
  pillar = "#######\n#.....#\n#..#..#\n#.....#\n#@#####"
  units = [at(:hob, 3, 1), at(:cat, 2, 2), at(:oven, 4, 2), at(:fridge, 3, 3)]
  expect story(units, [], room: pillar)
    == "The hob faces the wall, so the cook has nowhere to stand."
}

test "drawers that are in the way of a walk to them are themselves" {
  blocked = Walk { route: [], in_the_way: [:unit(:drawers)] }
  expect explain(
    Step { words: "", station: :hob, open: [:drawers] },
    :out_of_reach(:drawers, blocked),
  ) == ["The cook can't get to the open drawers.", "In the way: the drawers themselves."]
}

// The player's name for each thing, written out again so that a slip in the code's will show.
fn spoken(thing: Thing) -> Text {
  match thing {
    :wall => "the wall"
    :cook(_) => "the cook"
    :unit(:back_door) => "the back door"
    :unit(kind) => "the {kind.name}"
    :door(:back_door) => "the back door"
    :door(:drawers) => "the top drawer"
    :door(kind) => "the {kind.name} door"
  }
}

// Takes "a, b and c." apart.
fn names_in(list: Str) -> List<Text> {
  bare = list.strip_suffix(".") else panic("the sentence has no full stop")
  bare.replace(" and ", ", ").split_text(", ").list().map(name => Text(name))
}

// Reads the sentences back, and expects them to name all that's to blame and nothing else.
fn expect_whole_story(step: Step, trouble: Trouble) {
  sentences = explain(step, trouble)
  match trouble {
    :unfitted(kinds) =>
      expect_list(sentences, "Still waiting to be fitted: ", kinds.map(kind => spoken(:unit(kind))))
    :no_way_to_station(blocked) if blocked.in_the_way == [Thing.wall] => {
      expect sentences
        == ["The {step.station.label} faces the wall, so the cook has nowhere to stand."]
    }
    :no_way_to_station(blocked) =>
      expect_blocked_walk(sentences, step.station, "the {step.station.label}", blocked)
    :out_of_reach(kind, blocked) =>
      expect_blocked_walk(sentences, kind, "the open {kind.label}", blocked)
    :bumped(bumps) => expect_bumps(sentences, bumps)
  }
}

fn expect_blocked_walk(sentences: [Text], goal: Kind, usual_name: Str, blocked: Walk) {
  // Whatever the words are, nothing may be said to be in its own way.
  place = sentences[0].replace("The cook can't get to ", "").replace("open ", "").replace(".", "")
  expect not names_in(sentences[1].replace("In the way: ", "")).has(place)

  is_back_door = goal == :back_door
  expect sentences[0]
    == "The cook can't get to {if is_back_door { "the back doorstep" } else { usual_name }}."
  names = blocked.in_the_way.map(thing => {
    if thing == :unit(goal) and goal == :drawers { return "the drawers themselves" }
    if thing == :unit(goal) and not is_back_door { "{spoken(thing)} itself" } else { spoken(thing) }
  })

  expect_list(sentences[1..], "In the way: ", names)
}

fn expect_list(sentences: [Text], opening: Str, names: [Text]) {
  expect sentences.size == 1 and sentences[0].starts_with(opening)
  expect names_in(sentences[0][opening.size..]) == Set.of(names).keys()
}

// Each bump is told, and nothing is told twice. A clash of two doors may be told of either.
fn expect_bumps(sentences: [Text], bumps: [Bump]) {
  var told = List<(Text, Text)>()
  for sentence in sentences {
    (door, some(things)) = sentence.cut_text(" hits ") else panic("nothing is hit")
    for name in names_in(things) { told.push((door.lower_ascii(), name)) }
  }

  expect told.all(
    pair => bumps.any(bump => pair == (spoken(:door(bump.door)), spoken(bump.against)))
  )
  expect told.all(pair => told.count(other => other == pair) == 1)
  for bump in bumps {
    (door, thing) = (spoken(:door(bump.door)), spoken(bump.against))
    expect told.has((door, thing)) or (bump.against is :door(_) and told.has((thing, door)))
  }
}

test "each near miss of each dinner is told in full" {
  puzzle = each(Dish.all).puzzle()
  for kitchen in near_misses(puzzle) {
    failure = cook(kitchen, puzzle.steps).failure else continue
    step = puzzle.steps[failure.step]
    expect_whole_story(step, failure.trouble)
    if failure.trouble is not :unfitted(_) {
      expect explain(step, failure.trouble)[0].contains("faces the wall")
        == kitchen.room.is_wall(kitchen.units[step.station].front())
    }
  }
}

test "however many things are in the cook's way, each is named" (
  step: Step,
  door: Kind,
  first: Thing,
  others: List<Thing>,
) {
  blocked = Walk { route: [], in_the_way: [first] + others }
  expect_whole_story(step, :no_way_to_station(blocked))
  expect_whole_story(step, :out_of_reach(door, blocked))
  expect_whole_story(step, :unfitted([door] + step.open))
}

test "if every door hits everything, all of it is told" {
  doors = Kind.all.filter(kind => kind.door is not none)
  things = [Thing.wall, Thing.cook(Cell { x: 1, y: 1 })]
    + Kind.all.map(kind => Thing.unit(kind))
    + doors.map(kind => Thing.door(kind))
  bumps = doors.flat_map(door => things
    .filter(thing => thing != :door(door))
    .map(against => Bump { door, against }))
  expect_whole_story(
    Step { words: "", station: :hob, open: each(doors, doors.reversed()) },
    :bumped(bumps),
  )
}

expect describe(at(:oven, 3, 1, facing: :east, hinge: :right))
  == "row 1, column 3, facing east, hinge on the right"
