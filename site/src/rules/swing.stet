// The floor that a door sweeps as it opens, worked out to the square centimetre.
//
// A hinged door opens to 135 degrees, so its arc crosses the cells in front of it and reaches round
// to the hinge's side. A sliding one comes straight out by one cell.
import ./grid { Cell, Direction, clockwise }
import ./route { are_neighbours }
import ./unit { Door, Unit, Width }

pub const cell_size = 60  // In centimetres.
pub const open_degrees = 135.0

// One square centimetre of the floor.
pub data Spot { x: Int, y: Int }

pub type Offset = Int where 0 <= it < cell_size

pub fn spot_in(cell: Cell, x: Offset, y: Offset) -> Spot {
  Spot { x: cell.x * cell_size + x, y: cell.y * cell_size + y }
}

// `origin` is the cell in front of the hinge, and `across` points from the hinge to the handle.
pub type Swing { door: Door, width: Width, origin: Cell, out: Direction, across: Direction }
  claim @across == clockwise(@out) or @out == clockwise(@across)

pub fn swing_of(unit: Unit) -> Swing? {
  Swing {
    door: try unit.kind.door,
    width: unit.kind.width,
    origin: unit.front(),
    out: unit.facing,
    across: unit.toward_handle(),
  }
}

// How many centimetres the spot is past the edge of the origin, going in one direction.
fn Swing.distance_to(self, spot: Spot, direction: Direction) -> Int {
  match direction {
    :east => spot.x - @origin.x * cell_size
    :south => spot.y - @origin.y * cell_size
    :west => (@origin.x + 1) * cell_size - 1 - spot.x
    :north => (@origin.y + 1) * cell_size - 1 - spot.y
  }
}

pub fn Swing.covers(self, spot: Spot) -> Bool {
  across = @distance_to(spot, @across)
  out = @distance_to(spot, @out)
  length = @width * cell_size
  match @door {
    :sliding => 0 <= out < cell_size and 0 <= across < length
    :hinged => {
      // The spot's middle is half a centimetre further, so these count in halves.
      (u, v) = (2 * across + 1, 2 * out + 1)
      v > 0 and u + v >= 0 and u * u + v * v < 4 * length * length
    }
  }
}

// How far open the door is when it reaches a spot that it covers, from 0 to 1.
pub fn Swing.openness_at(self, spot: Spot) -> F64 {
  across = F64(@distance_to(spot, @across)) + 0.5
  out = F64(@distance_to(spot, @out)) + 0.5
  match @door {
    :sliding => out / F64(cell_size)
    :hinged => out.atan2(across).to_degrees() / open_degrees
  }
}

// Each pair is a number of cells across from the origin, and then a number out from it.
fn Swing.cells_at(self, places: [(Int, Int)]) -> List<Cell> {
  places.map(((across, out)) => @origin.moved(@across, across).moved(@out, out))
}

// The cells that the door passes over, even if it only clips a corner.
pub fn Swing.swept_cells(self) -> List<Cell> {
  claim every cell: Cell {
    every x in 0..cell_size, y in 0..cell_size {
      if @sweeps(cell, x, y) { result.has(cell) }
    }
  }

  // Nor is a cell listed that the door misses. It sweeps at least one corner of each.
  claim every cell in result {
    any x in [0, cell_size - 1] {
      any y in [0, cell_size - 1] { @sweeps(cell, x, y) }
    }
  }

  match (@door, @width) {
    (:hinged, 1) => @cells_at([(0, 0), (-1, 0)])
    (:hinged, _) => @cells_at([(0, 0), (1, 0), (0, 1), (1, 1), (-1, 0), (-1, 1), (-2, 1)])
    (:sliding, _) => @resting_cells()
  }
}

// The cells that the door stands across once it's open, where nobody can walk.
pub fn Swing.resting_cells(self) -> List<Cell> {
  claim every cell: Cell {
    every x in 0..cell_size, y in 0..cell_size {
      if @rests_on(cell, x, y) { result.has(cell) }
    }
  }

  // Nor is a cell listed that the open door keeps out of.
  claim every cell in result {
    any x in [0, cell_size - 1] {
      any y in [0, cell_size - 1] { @sweeps(cell, x, y) and @rests_on(cell, x, y) }
    }
  }

  match (@door, @width) {
    (:hinged, 1) => @cells_at([(-1, 0)])
    (:hinged, _) => @cells_at([(-1, 0), (-2, 1)])
    (:sliding, 1) => @cells_at([(0, 0)])
    (:sliding, _) => @cells_at([(0, 0), (1, 0)])
  }
}

// The cells from which the cook can reach inside once the door is open.
pub fn Swing.reaching_cells(self) -> List<Cell> {
  match (@door, @width) {
    (:hinged, 1) => @cells_at([(0, 0)])
    (:hinged, _) => @cells_at([(0, 0), (1, 0)])
    (:sliding, 1) => @cells_at([(0, 1), (-1, 0), (1, 0)])
    (:sliding, _) => @cells_at([(0, 1), (1, 1), (-1, 0), (2, 0)])
  }
}

// This is the rule as the help gives it. A hinged door is reached from the front of its unit, and
// anything that slides out from its end or its side.
pub proof fn is_reached_as_the_help_says(unit: Unit, cell: Cell) {
  spec (first, second) = (unit.corner.moved(unit.facing), unit.far_end().moved(unit.facing))
  spec is_in_front = cell == first or cell == second
  claim if swing_of(unit) is some(swing) and swing.reaching_cells() returns cells {
    cells.has(cell) == match swing.door {
      :hinged => is_in_front
      :sliding => (are_neighbours(cell, first) or are_neighbours(cell, second))
        and not is_in_front
        and not unit.occupies(cell)
    }
  }
}

fn Swing.shared_spot_in(self, other: Swing, cell: Cell) -> Spot? {
  claim if result is some(spot) { @covers(spot) and other.covers(spot) }
  claim (result is none) == @misses_in(other, cell)

  for x in 0..cell_size {
    for y in 0..cell_size {
      spot = spot_in(cell, x, y)
      if @covers(spot) and other.covers(spot) {
        prove @sweeps(cell, x, y) and other.sweeps(cell, x, y)
        return spot
      }
    }
  }

  none
}

// A spot that both doors sweep. Two arcs can share a cell and still miss each other.
pub fn Swing.shared_spot(self, other: Swing) -> Spot? {
  claim if result is some(spot) { @covers(spot) and other.covers(spot) }
  claim (result is none) == every cell: Cell { @misses_in(other, cell) }

  mine = @swept_cells()
  theirs = other.swept_cells()

  for index, cell in mine {
    invariant every done in mine[..index] { @misses_in(other, done) }

    if theirs.has(cell) and @shared_spot_in(other, cell) is some(spot) { return spot }
  }

  none
}

pub fn Swing.crosses(self, other: Swing) -> Bool { @shared_spot(other) is not none }

pub spec fn Swing.sweeps(self, cell: Cell, x: Offset, y: Offset) -> Bool {
  opaque

  @covers(spot_in(cell, x, y))
}

// A sliding door fills all that it swept, and a hinged one stops on the diagonal, at 135 degrees.
spec fn Swing.rests_on(self, cell: Cell, x: Offset, y: Offset) -> Bool {
  spot = spot_in(cell, x, y)
  @sweeps(cell, x, y)
    and (@door == :sliding or @distance_to(spot, @across) + @distance_to(spot, @out) == -1)
}

pub spec fn Swing.misses_in(self, other: Swing, cell: Cell) -> Bool {
  every x in 0..cell_size, y in 0..cell_size {
    not (@sweeps(cell, x, y) and other.sweeps(cell, x, y))
  }
}
