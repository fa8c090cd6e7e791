// An empty room. Whatever is neither floor nor the doorway is wall.
import ./grid { Cell, Direction }

// The width and the height include the outer walls, which are one cell thick.
pub data Room { width: Int, height: Int, floor: List<Cell>, walls: List<Cell>, doorway: Cell }

// Reads a plan in which `.` is floor, `@` is the doorway and `#` is wall.
pub fn Room.from_plan(plan: Str) -> Room {
  rows = plan.lines()
  var floor = List<Cell>(), walls = List<Cell>(), doorway: Cell? = none
  for y, row in rows {
    for x, mark in row.bytes {
      match mark {
        '.' => floor.push(Cell { x, y })
        '@' => doorway = Cell { x, y }
        else => walls.push(Cell { x, y })
      }
    }
  }

  // The floor reaches the plan's edge at a back door, so the wall has to carry on behind it.
  for cell in floor {
    for direction in Direction.all {
      beyond = cell.moved(direction)
      if not (0 <= beyond.x < rows[0].size and 0 <= beyond.y < rows.size) { walls.push(beyond) }
    }
  }

  Room {
    width: rows[0].size,
    height: rows.size,
    floor,
    walls,
    doorway: doorway else panic("the plan has no doorway"),
  }
}

pub fn Room.is_wall(self, cell: Cell) -> Bool { cell != @doorway and not @floor.has(cell) }

pub fn Room.cells(self) -> List<Cell> {
  // Routes are sought among these, so none that the cook could stand on may be left out.
  claim every cell: Cell { result.has(cell) == (not @is_wall(cell) or @walls.has(cell)) }

  @floor + @walls + [@doorway]
}
