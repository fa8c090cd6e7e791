import ./rules/dinner { cook }
import ./rules/helpers { at }

test "every dinner can be served, and none is served to begin with" {
  for dish in Dish.all {
    puzzle = dish.puzzle()
    kitchen = puzzle.kitchen_with(puzzle.answer)
    expect puzzle.answer.all(unit => kitchen.units.get(unit.kind) == unit)
    expect cook(kitchen, puzzle.steps).failure is none
    expect cook(puzzle.kitchen_with([]), puzzle.steps).failure is not none
  }
}

test "no dinner can be served with a delivered unit left out" {
  for dish in Dish.all {
    puzzle = dish.puzzle()
    for kind in puzzle.delivered() {
      kitchen = puzzle.kitchen_with(puzzle.answer.filter(unit => unit.kind != kind))
      expect cook(kitchen, puzzle.steps).failure is not none
    }
  }
}

// All but the first of these numbers came from a separate program that tried every layout.
expect Dish.all.map(dish => dish.puzzle().chefs_paces()) == [12, 8, 8, 10, 16, 12, 27, 32, 30, 44]

test "a fixed unit can be flipped but not moved, and nothing else can be smuggled in" {
  puzzle = Dish.toast.puzzle()
  kitchen =
    puzzle.kitchen_with([at(:worktop, 5, 1), at(:fridge, 1, 1, hinge: :right), at(:hob, 2, 2)])
  expect kitchen.units.values() == [at(:fridge, 1, 1, hinge: :right), at(:worktop, 3, 1)]
}

test "from any kitchen, a hint for each unit leads to a dinner that's served" (
  dish: Dish,
  places: List<u8>,
) {
  puzzle = dish.puzzle()
  var kitchen = puzzle.kitchen_with([])
  for index, kind in puzzle.delivered() {
    place = places.get(index) else break
    cell = kitchen.room.floor[place % kitchen.room.floor.size]
    kitchen.put(at(kind, cell.x, cell.y))
  }

  for _ in puzzle.answer {
    if puzzle.next_hint(kitchen) is some(hint) { kitchen = puzzle.with_hint(kitchen, hint) }
  }

  expect puzzle.next_hint(kitchen) is none and cook(kitchen, puzzle.steps).failure is none
}
