import ./helpers { at }

const plan = """
  #####
  #...#
  #.#.#
  #@###
  """

test "a unit can't go in a wall, in the doorway or on another unit" {
  var kitchen = Kitchen(Room.from_plan(plan))
  expect not kitchen.put(at(:oven, 2, 2))
  expect not kitchen.put(at(:oven, 1, 3))
  expect not kitchen.put(at(:sink, 3, 1))
  expect kitchen.put(at(:oven, 2, 1))
  expect not kitchen.put(at(:sink, 1, 1))
  kitchen.remove(:oven)
  expect kitchen.put(at(:sink, 1, 1))
}

test "a unit can move onto a cell that it's leaving" {
  var kitchen = Kitchen(Room.from_plan(plan))
  expect kitchen.put(at(:sink, 1, 1)) and kitchen.put(at(:sink, 2, 1))
  expect kitchen.units.values() == [at(:sink, 2, 1)]
}

test "a wide unit turns on whichever end has room, or else turns right round" {
  var kitchen = Kitchen(Room.from_plan(plan))
  expect kitchen.turned(at(:sink, 2, 1)) == Unit { ..at(:sink, 3, 1), facing: :west }
  kitchen.put(at(:cat, 3, 2))
  expect kitchen.turned(at(:sink, 2, 1)) == Unit { ..at(:sink, 2, 1), facing: :north }
}
