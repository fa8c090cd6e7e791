// Where things go in the picture, which is measured in centimetres. The room is at the top, and the
// delivery is on a tray below it.
import ../rules/grid { Cell, Direction }
import ../rules/room { Room }
import ../rules/swing { cell_size }
import ../rules/unit { Kind, Unit }

pub const tile = F64(cell_size)
pub const tray_height = 84.0
pub const tray_scale = 0.8
const tray_gap = 14.0

pub data Point { x: F64 = 0.0, y: F64 = 0.0 }
pub Point is vector

pub fn Point.length(self) -> F64 { @x.hypot(@y) }

pub fn middle_of(cell: Cell) -> Point {
  Point { x: F64(cell.x) + 0.5, y: F64(cell.y) + 0.5 } * tile
}

pub fn centre_of(unit: Unit) -> Point { (middle_of(unit.corner) + middle_of(unit.far_end())) / 2.0 }

pub fn length_of(kind: Kind) -> F64 { F64(kind.width) * tile }

// Everything is drawn facing south, and then turned clockwise by this much.
pub table degrees_for(facing: Direction) -> F64 {
  :south => 0.0
  :west  => 90.0
  :north => 180.0
  :east  => 270.0
}

// The way that someone in the doorway faces to look into the room.
pub fn degrees_inward(room: Room) -> F64 {
  if room.doorway.x == 0 { 270.0 } else if room.doorway.x == room.width - 1 { 90.0 } else { 180.0 }
}

pub fn tray_top(room: Room) -> F64 { F64(room.height) * tile }

pub fn picture_size(room: Room) -> Point {
  Point { x: F64(room.width) * tile, y: tray_top(room) + tray_height }
}

// Each delivered unit has its own place on the tray, which stays empty once it's fitted.
pub fn tray_place(room: Room, delivered: [Kind], kind: Kind) -> Point {
  before = delivered[..delivered.find(kind) else panic("that wasn't delivered")]
  left = (picture_size(room).x - tray_width(delivered)) / 2.0
  Point { x: left + tray_width(before) + tray_width([kind]) / 2.0, y: tray_top(room) + 46.0 }
}

fn tray_width(kinds: [Kind]) -> F64 {
  F64(kinds.sum(kind => Int(kind.width))) * tile * tray_scale + F64(kinds.size) * tray_gap
}

// Where a pointer is in the picture, which is centred in its element and may not fill it.
pub fn point_of(event: PointerEvent, room: Room) -> Point {
  size = picture_size(room)
  scale = min(event.width / size.x, event.height / size.y)
  from_middle = Point { x: event.x - event.width / 2.0, y: event.y - event.height / 2.0 }
  size / 2.0 + from_middle / scale
}

pub fn cell_at(point: Point) -> Cell {
  Cell {
    x: (point.x / tile).floor().to_int_clamped(-99, 99),
    y: (point.y / tile).floor().to_int_clamped(-99, 99),
  }
}

// The unit, moved to the whole cells that bring its centre nearest to a point.
pub fn snapped_to(unit: Unit, point: Point) -> Unit {
  Unit { ..unit, corner: cell_at(point - (centre_of(unit) - middle_of(unit.corner))) }
}
