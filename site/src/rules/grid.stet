// The floor's square cells, and the four ways across them. x runs east, and y runs south.
import json { Json }

// The limit is far beyond any kitchen, and keeps the sums in centimetres from overflowing.
pub type Coordinate = Int where -1000 <= it <= 1000

pub data Cell { x: Coordinate, y: Coordinate }
pub Cell is Json

// The directions are listed clockwise.
pub type Direction = north | east | south | west
pub Direction is Json

pub table clockwise(direction: Direction) -> Direction {
  :north => :east
  :east  => :south
  :south => :west
  :west  => :north
}

pub fn opposite(direction: Direction) -> Direction { clockwise(clockwise(direction)) }

pub fn Cell.moved(self, direction: Direction, distance: Int = 1) -> Cell {
  match direction {
    :north => Cell { x: @x, y: @y - distance }
    :east => Cell { x: @x + distance, y: @y }
    :south => Cell { x: @x, y: @y + distance }
    :west => Cell { x: @x - distance, y: @y }
  }
}
