import ../menu { Dish }

test "each of the ten has its delivery in one row, as wide as its room" {
  for dish in Dish.all {
    room = Room.from_plan(dish.puzzle().plan)
    tray = plan_tray(room, dish.puzzle().delivered())
    expect tray.corner.x == 0.0 and tray.size == Point { x: F64(room.width) * 60.0, y: 84.0 }
  }
}

type Across = Int where 5 <= it <= 9

test "any delivery lies on its tray, and each unit is picked up by any of its corners" (
  width: Across,
  height: Across,
  left_out: List<Kind>,
) {
  room = Room { width, height, floor: [], walls: [], doorway: Cell { x: 0, y: 1 } }
  delivered = Kind.all.filter(kind => not left_out.has(kind))
  tray = plan_tray(room, delivered)
  expect tray.places.keys() == delivered
  for kind, place in tray.places {
    for (x, y) in [(-0.5, -0.5), (-0.5, 0.5), (0.5, -0.5), (0.5, 0.5)] {
      corner = place + Point { x: x * length_of(kind), y: y * tile } * tray.scale
      inset = corner - tray.corner
      expect 0.0 < inset.x < tray.size.x and 0.0 < inset.y < tray.size.y
      expect tray.kind_at(corner) == kind
    }
  }
}

test "the cook looks into the room from a doorway in any wall" {
  plans = ["#@#\n#.#\n###", "###\n#.@\n###", "###\n#.#\n#@#", "###\n@.#\n###"]
  expect plans.map(plan => degrees_inward(Room.from_plan(plan))) == [0.0, 90.0, 180.0, 270.0]
}
