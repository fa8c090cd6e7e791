import math { pi }
import ./unit { Kind, Side }

const middle = Cell { x: 4, y: 4 }

fn swing(kind: Kind, x: Int, y: Int, facing: Direction, hinge: Side) -> Swing {
  swing_of(Unit { kind, corner: Cell { x, y }, facing, hinge }) else panic("it has no door")
}

test "a door reaches round to its hinge's side" {
  expect swing(:oven, 4, 4, :south, :left).swept_cells()
    == [Cell { x: 4, y: 5 }, Cell { x: 3, y: 5 }]
  expect swing(:oven, 4, 4, :east, :right).resting_cells() == [Cell { x: 5, y: 3 }]
  expect swing(:drawers, 4, 4, :north, :right).swept_cells() == [Cell { x: 4, y: 3 }]
}

test "flipping a hinge parts two neighbours' doors" {
  fridge = swing(:fridge, 4, 4, :south, :left)
  expect fridge.crosses(swing(:oven, 5, 4, :south, :left))
  expect not fridge.crosses(swing(:oven, 5, 4, :south, :right))
}

test "two arcs can share a cell and miss" {
  near = swing(:larder, 0, 0, :south, :left)
  far = swing(:larder, 1, 4, :north, :left)
  expect near.swept_cells().has(Cell { x: 1, y: 2 }) and far.swept_cells().has(Cell { x: 1, y: 2 })
  expect not near.crosses(far)
}

// A real door's hinge, in cells, and then the ways along the unit's front and out from it.
fn hanging_of(unit: Unit) -> ((F64, F64), (F64, F64), (F64, F64)) {
  (out_x, out_y) = match unit.facing {
    :north => (0.0, -1.0)
    :east => (1.0, 0.0)
    :south => (0.0, 1.0)
    :west => (-1.0, 0.0)
  }

  (along_x, along_y) = if unit.hinge == :left { (out_y, -out_x) } else { (-out_y, out_x) }
  length = F64(unit.kind.width)
  hinge_x =
    F64(unit.corner.x) + (length * along_x.abs() + out_x.abs() + out_x - length * along_x) / 2.0
  hinge_y =
    F64(unit.corner.y) + (length * along_y.abs() + out_y.abs() + out_y - length * along_y) / 2.0
  ((hinge_x, hinge_y), (along_x, along_y), (out_x, out_y))
}

// The model moves a real door by trigonometry, and gives points along it, in cells.
fn door_points(unit: Unit, openness: F64) -> List<(F64, F64)> {
  ((hinge_x, hinge_y), (along_x, along_y), (out_x, out_y)) = hanging_of(unit)
  length = F64(unit.kind.width)
  angle = openness * 0.75 * pi

  List.filled_by(25, i => {
    reach = length * (F64(i) + 0.5) / 25.0
    (u, v) = if unit.kind.door == :hinged {
      (reach * angle.cos(), reach * angle.sin())
    } else {
      (reach, openness)
    }

    (hinge_x + u * along_x + v * out_x, hinge_y + u * along_y + v * out_y)
  })
}

fn cell_under(point: (F64, F64)) -> Cell {
  Cell { x: point.0.floor().to_int_clamped(), y: point.1.floor().to_int_clamped() }
}

fn any_door() -> Unit {
  Unit {
    kind: each(Kind.oven, Kind.larder, Kind.drawers),
    corner: middle,
    facing: each(Direction.all),
    hinge: each(Side.left, Side.right),
  }
}

test "the swept cells are just those that a real door passes over" {
  unit = any_door()
  door = swing_of(unit) else panic("it has no door")
  passed = List.filled_by(50, i => door_points(unit, (F64(i) + 0.5) / 50.0)).flat_map(it => it)
  expect passed.all(point => door.swept_cells().has(cell_under(point)))
  expect door.swept_cells().all(cell => passed.any(point => cell_under(point) == cell))
}

test "the resting cells are just those that a real door stands across" {
  unit = any_door()
  door = swing_of(unit) else panic("it has no door")
  resting = door_points(unit, 0.999).map(cell_under)
  expect resting.all(cell => door.resting_cells().has(cell))
  expect door.resting_cells().all(cell => resting.has(cell))
}

test "a door covers the spots that a real one passes, at the same point in its swing" {
  unit = any_door()
  door = swing_of(unit) else panic("it has no door")
  for openness in [0.1, 0.5, 0.9] {
    for point in door_points(unit, openness)[8..] {
      (x, y) = (point.0 * 60.0, point.1 * 60.0)
      spot = Spot { x: x.floor().to_int_clamped(), y: y.floor().to_int_clamped() }
      expect door.covers(spot) and door.openness_at(spot).is_near(openness, 0.02)
    }
  }
}

// Whether a real door passes over a point or comes to rest on it, going by angles and distances.
fn passes_over(unit: Unit, point: (F64, F64)) -> Bool {
  ((hinge_x, hinge_y), (along_x, along_y), (out_x, out_y)) = hanging_of(unit)
  u = (point.0 - hinge_x) * along_x + (point.1 - hinge_y) * along_y
  v = (point.0 - hinge_x) * out_x + (point.1 - hinge_y) * out_y
  length = F64(unit.kind.width)
  if unit.kind.door == :sliding { return 0.0 < u < length and 0.001 < v < 0.999 }
  v > 0.001 and v.atan2(u) < 0.75 * pi + 0.001 and u.hypot(v) < length
}

// Doors that come to rest along one line touch, though their arcs only share an edge.
test "however two units stand, their doors clash just when real ones would" {
  unit = Unit { kind: each(Kind.oven, :larder, :drawers), corner: middle, hinge: each(Side.all) }

  door = swing_of(unit) else panic("it has no door")
  openings = List.filled_by(20, i => (F64(i) + 0.5) / 20.0)
    + if unit.kind.door == :hinged { [1.0] } else { [] }
  passed = openings.flat_map(openness => door_points(unit, openness))

  (kind, facing) = (each(Kind.oven, :larder, :drawers), each(Direction.all))
  for hinge in Side.all {
    for x in -2..=10 {
      for y in -2..=10 {
        other = Unit { kind, corner: Cell { x, y }, facing, hinge }
        if other.overlaps(unit) { continue }
        expect door.crosses(swing(kind, x, y, facing, hinge))
          == passed.any(point => passes_over(other, point))
      }
    }
  }
}
