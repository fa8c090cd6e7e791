import ./rules/dinner { cook }
import ./rules/helpers { at }
import ./rules/room { Room }
import ./rules/route { find_route }
import ./rules/unit { Unit }

test "every dinner can be served, and none is served to begin with" {
  for dish in Dish.all {
    puzzle = dish.puzzle()
    kitchen = puzzle.kitchen_with(puzzle.answer)
    expect puzzle.answer.all(unit => kitchen.units.get(unit.kind) == unit)
    expect cook(kitchen, puzzle.steps).failure is none
    expect cook(puzzle.kitchen_with([]), puzzle.steps).failure is not none
  }
}

// If some floor were walled off, a station there would be said to face the wall.
test "each room's floor can all be reached from its doorway" {
  for dish in Dish.all {
    room = Room.from_plan(dish.puzzle().plan)
    expect room.floor.all(cell => find_route(room.doorway, [cell], room.floor) is not none)
  }
}

test "no dinner can be served with a delivered unit left out" {
  for dish in Dish.all {
    puzzle = dish.puzzle()
    for kind in puzzle.delivered() {
      kitchen = puzzle.kitchen_with(puzzle.answer.filter(unit => unit.kind != kind))
      expect cook(kitchen, puzzle.steps).failure is not none
    }
  }
}

// All but the first of these numbers came from a separate program that tried every layout.
expect Dish.all.map(dish => dish.puzzle().chefs_paces()) == [12, 8, 8, 10, 16, 12, 27, 32, 30, 44]

test "a fixed unit can be flipped but not moved, and nothing else can be smuggled in" {
  puzzle = Dish.toast.puzzle()
  kitchen =
    puzzle.kitchen_with([at(:worktop, 5, 1), at(:fridge, 1, 1, hinge: :right), at(:hob, 2, 2)])
  expect kitchen.units.values() == [at(:fridge, 1, 1, hinge: :right), at(:worktop, 3, 1)]
}

test "whatever was saved, and after any hints, each fixed unit is in its place" (
  dish: Dish,
  saved: List<Unit>,
  hints: u8,
) {
  puzzle = dish.puzzle()
  floor = Room.from_plan(puzzle.plan).floor
  on_the_floor =
    saved.map(unit => Unit { ..unit, corner: floor[Int(unit.corner.x).floor_mod(floor.size)] })
  var kitchen = puzzle.kitchen_with(on_the_floor + saved)
  for _ in 0..hints % 4 {
    if puzzle.next_hint(kitchen) is some(hint) { kitchen = puzzle.with_hint(kitchen, hint) }
  }

  for chefs in puzzle.answer.filter(unit => puzzle.fixed.has(unit.kind)) {
    unit = kitchen.units[chefs.kind]
    expect unit.corner == chefs.corner and unit.facing == chefs.facing
  }
}

test "from any kitchen, a hint for each unit leads to a dinner that's served" (
  dish: Dish,
  places: List<u8>,
) {
  puzzle = dish.puzzle()
  var kitchen = puzzle.kitchen_with([])
  for index, kind in puzzle.delivered() {
    place = places.get(index) else break
    cell = kitchen.room.floor[place % kitchen.room.floor.size]
    kitchen.put(at(kind, cell.x, cell.y))
  }

  for _ in puzzle.answer {
    if puzzle.next_hint(kitchen) is some(hint) { kitchen = puzzle.with_hint(kitchen, hint) }
  }

  expect puzzle.next_hint(kitchen) is none and cook(kitchen, puzzle.steps).failure is none
}
