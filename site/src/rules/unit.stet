// The things that stand in a kitchen. Each is one cell deep, and one or two wide.
import json { Json }
import ./grid { Cell, Direction, clockwise, opposite }

// A hinged door swings to one side, and a sliding one comes straight out.
pub type Door = hinged | sliding

pub type Width = Int where 1 <= it <= 2

// A kitchen has at most one of each kind, so the kind also says which unit is meant.
pub table Kind | label: Str   | width: Width | door: Door? {
  fridge       | "fridge"     | 1            | :hinged
  oven         | "oven"       | 1            | :hinged
  cupboard     | "cupboard"   | 1            | :hinged
  freezer      | "freezer"    | 1            | :hinged
  larder       | "larder"     | 2            | :hinged
  back_door    | "back door"  | 1            | :hinged
  drawers      | "drawers"    | 1            | :sliding
  dishwasher   | "dishwasher" | 1            | :sliding
  worktop      | "worktop"    | 1            | none
  hob          | "hob"        | 1            | none
  sink         | "sink"       | 2            | none
  cat          | "cat"        | 1            | none
}

pub Kind is Json

pub fn Kind.can_flip(self) -> Bool { @door == :hinged or self == :sink }

pub fn Kind.is_always_fixed(self) -> Bool { self is :cat | :back_door }

// Left and right are those of someone who stands in front of the unit and looks at it.
pub type Side = left | right
pub Side is Json

// `corner` is the unit's northwest cell. A sink has no hinge, and has its basin on that side.
pub data Unit { kind: Kind, corner: Cell, facing: Direction = :south, hinge: Side = :left }
pub Unit is Json

// The way that a wide unit runs from its corner.
pub fn Unit.lengthwise(self) -> Direction {
  if @facing is :north | :south { :east } else { :south }
}

// This is the corner again, unless the unit is wide.
pub fn Unit.far_end(self) -> Cell { @corner.moved(@lengthwise(), @kind.width - 1) }

pub fn Unit.occupies(self, cell: Cell) -> Bool {
  // The kitchen's claims rest on this, so it's spelled out again in plain coordinates.
  claim result == match @facing {
    :north | :south => cell.y == @corner.y and 0 <= cell.x - @corner.x < @kind.width
    :east | :west => cell.x == @corner.x and 0 <= cell.y - @corner.y < @kind.width
  }

  cell == @corner or cell == @far_end()
}

pub fn Unit.cells(self) -> List<Cell> {
  claim every cell: Cell { result.has(cell) == @occupies(cell) }

  if @kind.width == 1 { [@corner] } else { [@corner, @far_end()] }
}

pub fn Unit.overlaps(self, other: Unit) -> Bool {
  claim result == any cell: Cell { @occupies(cell) and other.occupies(cell) }

  @occupies(other.corner) or @occupies(other.far_end())
}

// The way along the front, from the hinge to the handle.
pub fn Unit.toward_handle(self) -> Direction {
  claim result == match (@facing, @hinge) {
    (:south, :left) | (:north, :right) => Direction.east
    (:south, :right) | (:north, :left) => :west
    (:west, :left) | (:east, :right) => :south
    (:west, :right) | (:east, :left) => :north
  }

  if @hinge == :left { opposite(clockwise(@facing)) } else { clockwise(@facing) }
}

// The cell in front of the hinge's end, which is where the cook stands to work at the unit.
pub fn Unit.front(self) -> Cell {
  // This places both the cook and the arcs, so it's spelled out again in plain coordinates.
  spec x = Int(@corner.x)
  spec y = Int(@corner.y)
  spec last = @kind.width - 1
  claim match @facing {
    :south => result.y == y + 1 and result.x == if @hinge == :left { x } else { x + last }
    :north => result.y == y - 1 and result.x == if @hinge == :left { x + last } else { x }
    :west => result.x == x - 1 and result.y == if @hinge == :left { y } else { y + last }
    :east => result.x == x + 1 and result.y == if @hinge == :left { y + last } else { y }
  }

  hinge_end = if @toward_handle() == @lengthwise() { @corner } else { @far_end() }
  hinge_end.moved(@facing)
}

pub fn Unit.flipped(self) -> Unit {
  Unit { ..self, hinge: if @hinge == :left { :right } else { :left } }
}
