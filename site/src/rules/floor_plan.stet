// A room as its designer draws it. Rows and columns count from 1, just inside the outer wall.
import json { Json }
import ./grid { Cell, Direction }
import ./room { Room }
import ./route { find_route }

pub type Span = Int where 3 <= it <= 7

// `walls` are the cells inside that aren't floor.
pub data FloorPlan { width: Span, depth: Span, walls: List<Cell>, doorway: Cell }
pub FloorPlan is Json

pub fn FloorPlan.of(room: Room) -> FloorPlan {
  FloorPlan {
    width: room.width - 2,
    depth: room.height - 2,
    walls: room.walls,
    doorway: room.doorway,
  }.tidied()
}

// Keeps just the walls that are inside, in reading order, so that plans of one room are equal.
pub fn FloorPlan.tidied(self) -> FloorPlan {
  FloorPlan { ..self, walls: @cells().filter(cell => @is_inside(cell) and @walls.has(cell)) }
}

// These are in reading order, and include the outer wall.
pub fn FloorPlan.cells(self) -> List<Cell> {
  across = @width + 2
  List.filled_by(across * (@depth + 2), i => Cell { x: i % across, y: i / across })
}

pub fn FloorPlan.is_inside(self, cell: Cell) -> Bool {
  1 <= cell.x <= @width and 1 <= cell.y <= @depth
}

pub fn FloorPlan.is_floor(self, cell: Cell) -> Bool { @is_inside(cell) and not @walls.has(cell) }

// The way into the room from a cell of the outer wall. It's none for a corner or any other cell,
// where there can be no doorway or back door.
pub fn FloorPlan.inward_from(self, cell: Cell) -> Direction? {
  if 1 <= cell.x <= @width {
    if cell.y == 0 { return :south }
    if cell.y == @depth + 1 { return :north }
  } else if 1 <= cell.y <= @depth {
    if cell.x == 0 { return :east }
    if cell.x == @width + 1 { return :west }
  }

  none
}

// Where a doorway or a back door goes when the south and east walls move, if it still has a place.
pub fn FloorPlan.after_resizing(self, gap: Cell, width: Span, depth: Span) -> Cell? {
  match try @inward_from(gap) {
    :south if gap.x <= width => gap
    :north if gap.x <= width => Cell { x: gap.x, y: depth + 1 }
    :east if gap.y <= depth => gap
    :west if gap.y <= depth => Cell { x: width + 1, y: gap.y }
    else => none
  }
}

// The floor that walls keep the cook from.
pub fn FloorPlan.cut_off(self) -> List<Cell> {
  floor = @cells().filter(cell => @is_floor(cell))
  floor.filter(cell => find_route(@doorway, [cell], floor) is none)
}

// The text that Room.from_plan reads. A back door stands on a cell of floor in the outer wall.
pub fn FloorPlan.drawn(self, back_door: Cell?) -> Text {
  marks = @cells().map(cell => {
    if cell == @doorway { "@" } else if @is_floor(cell) or back_door == cell { "." } else { "#" }
  })

  marks.chunks(@width + 2).map(row => row.join("")).join("\n")
}
