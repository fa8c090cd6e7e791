import ./helpers { at, fitted }

const nook = Room.from_plan("#####\n#...#\n#.###\n#@###")

expect facing_the_room(nook, at(:oven, 1, 1)) == at(:oven, 1, 1)
expect facing_the_room(nook, at(:oven, 3, 1)) == at(:oven, 3, 1, facing: :west)
expect facing_the_room(nook, at(:sink, 2, 1)) == at(:sink, 2, 1)

test "a unit hops over another, and stops at the wall" {
  kitchen = fitted("#####\n#...#\n#@###", [at(:oven, 1, 1), at(:cat, 2, 1)])
  expect next_place(kitchen, at(:oven, 1, 1), :east) == at(:oven, 3, 1)
  expect next_place(kitchen, at(:oven, 1, 1), :south) is none
  expect first_place(kitchen, :hob)?.corner == at(:hob, 3, 1).corner
  expect first_place(kitchen, :sink) is none
}

test "the arrow keys take the back door to every place in the outer wall" {
  draft = Design.blank().resized(each(3, 7), each(3, 7))
  var reached = List.filled(1, at(:back_door, 1, 0)), next = 0
  while next < reached.size {
    for direction in Direction.all {
      if next_place_in_the_wall(draft, reached[next], direction) is some(door) {
        reached.push_unique(door)
      }
    }

    next += 1
  }

  expect reached.size == 2 * (Int(draft.room.width) + draft.room.depth) - 1
}
