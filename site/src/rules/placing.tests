import ./helpers { at }

const nook = Room.from_plan("#####\n#...#\n#.###\n#@###")

expect facing_the_room(nook, at(:oven, 1, 1)) == at(:oven, 1, 1)
expect facing_the_room(nook, at(:oven, 3, 1)) == at(:oven, 3, 1, facing: :west)
expect facing_the_room(nook, at(:sink, 2, 1)) == at(:sink, 2, 1)
