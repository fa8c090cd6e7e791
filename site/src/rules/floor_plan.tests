import ../menu { Dish }

fn plan_of(text: Str) -> FloorPlan { FloorPlan.of(Room.from_plan(text)) }

test "each of the ten rooms is drawn again as it was, with nothing cut off" {
  for dish in Dish.all {
    puzzle = dish.puzzle()
    back_door = puzzle.answer.first_where(unit => unit.kind == :back_door)?.corner
    expect plan_of(puzzle.plan).drawn(back_door) == puzzle.plan
    expect plan_of(puzzle.plan).cut_off().is_empty()
  }
}

const small = plan_of("######\n#....#\n#....#\n#....#\n##@###")

test "a gap in the outer wall faces into the room, and can't be in a corner" {
  marks =
    small.cells().map(cell => small.inward_from(cell).map(way => Text(way.name[..1])) else ".")
  expect marks.join("") == ".ssss." + "e....w".repeat(3) + ".nnnn."
  expect small.inward_from(Cell { x: 2, y: 5 }) is none
}

test "the south and east walls take their gaps with them, and any wall may be too short for one" {
  expect small.after_resizing(Cell { x: 3, y: 4 }, 3, 7) == Cell { x: 3, y: 8 }
  expect small.after_resizing(Cell { x: 5, y: 3 }, 3, 3) == Cell { x: 4, y: 3 }
  expect small.after_resizing(Cell { x: 0, y: 3 }, 7, 7) == Cell { x: 0, y: 3 }
  expect small.after_resizing(Cell { x: 4, y: each(0, 4) }, 3, 5) is none
  expect FloorPlan { ..small, depth: 4 }.after_resizing(Cell { x: each(0, 5), y: 4 }, 7, 3) is none
}

test "floor is cut off though it touches at a corner, and all of it is if the doorway is walled up" {
  expect plan_of("#####\n#.#.#\n#..##\n#...#\n#@###").cut_off() == [Cell { x: 3, y: 1 }]
  expect plan_of("#####\n#...#\n#...#\n##..#\n#@###").cut_off().size == 8
}
