// Where things go in the picture, which is measured in centimetres. The room is at the top, and the
// delivery is on a tray below it.
import ../rules/grid { Cell, Direction }
import ../rules/room { Room }
import ../rules/swing { cell_size }
import ../rules/unit { Kind, Unit }

pub const tile = F64(cell_size)
const tray_gap = 14.0
const least_cell_pixels = 20.0

pub data Point { x: F64 = 0.0, y: F64 = 0.0 }
pub Point is vector

pub fn Point.length(self) -> F64 { @x.hypot(@y) }

pub fn middle_of(cell: Cell) -> Point {
  Point { x: F64(cell.x) + 0.5, y: F64(cell.y) + 0.5 } * tile
}

pub fn centre_of(unit: Unit) -> Point { (middle_of(unit.corner) + middle_of(unit.far_end())) / 2.0 }

pub fn length_of(kind: Kind) -> F64 { F64(kind.width) * tile }

// Everything is drawn facing south, and then turned clockwise by this much.
pub table degrees_for(facing: Direction) -> F64 {
  :south => 0.0
  :west  => 90.0
  :north => 180.0
  :east  => 270.0
}

// The way that someone in the doorway faces to look into the room.
pub fn degrees_inward(room: Room) -> F64 {
  if room.doorway.y == 0 { return 0.0 }
  if room.doorway.x == 0 { 270.0 } else if room.doorway.x == room.width - 1 { 90.0 } else { 180.0 }
}

// The tray is as wide as the picture, and reaches its foot. It may stick out on both sides of the
// room. Each delivered unit has its own place on it, which stays empty once the unit is fitted.
pub data TrayPlan { corner: Point, size: Point, scale: F64, places: Map<Kind, Point> }

pub fn plan_tray(room: Room, delivered: [Kind]) -> TrayPlan {
  // A deep room makes the whole picture smaller, so its delivery is drawn larger.
  scale = 0.8 + 0.15 * F64(max(room.height - 7, 0))
  (room_width, top) = (F64(room.width) * tile, F64(room.height) * tile)
  rows = rows_of(delivered, scale, room_width)
  row_height = tile * scale + 8.0

  var places = Map<Kind, Point>(), width = room_width
  for index, row in rows {
    width = max(width, row_width(row, scale) + tray_gap)
    var left = (room_width - row_width(row, scale)) / 2.0
    for kind in row {
      span = row_width([kind], scale)
      places[kind] = Point { x: left + span / 2.0, y: top + 18.0 + (F64(index) + 0.5) * row_height }
      left += span
    }
  }

  TrayPlan {
    corner: Point { x: (room_width - width) / 2.0, y: top },
    size: Point { x: width, y: 28.0 + F64(rows.size) * row_height },
    scale,
    places,
  }
}

// One row if that fits below the room, and otherwise two that are as even as can be.
fn rows_of(kinds: [Kind], scale: F64, room_width: F64) -> List<List<Kind>> {
  if row_width(kinds, scale) + tray_gap <= room_width { return [kinds] }
  var cut = 1
  while row_width(kinds[..cut], scale) < row_width(kinds[cut + 1..], scale) { cut += 1 }
  [kinds[..cut], kinds[cut..]]
}

fn row_width(kinds: [Kind], scale: F64) -> F64 {
  kinds.sum(kind => length_of(kind) * scale + tray_gap)
}

pub fn TrayPlan.picture_size(self) -> Point { Point { x: @size.x, y: @corner.y + @size.y } }

// The picture's least height on the screen, in pixels. It's rounded up, so that no cell falls
// short.
pub fn TrayPlan.least_height(self) -> F64 {
  (@picture_size().y / tile * least_cell_pixels).floor() + 1.0
}

// A wide unit that has been stood on end is drawn smaller, to stay in its row.
pub fn TrayPlan.scale_of(self, unit: Unit) -> F64 {
  if unit.kind.width == 2 and unit.lengthwise() == :south { @scale * 0.55 } else { @scale }
}

// The unit whose place a point is on.
pub fn TrayPlan.kind_at(self, point: Point) -> Kind? {
  @places.keys().first_where(kind => {
    away = point - @places[kind]
    away.x.abs() < length_of(kind) * (@scale + 0.1) / 2.0
      and away.y.abs() < tile * @scale / 2.0 + 6.0
  })
}

// Where a pointer is in the picture, which is centred in its element and may not fill it.
pub fn point_of(event: PointerEvent, tray: TrayPlan) -> Point {
  size = tray.picture_size()
  scale = min(event.width / size.x, event.height / size.y)
  from_middle = Point { x: event.x - event.width / 2.0, y: event.y - event.height / 2.0 }
  Point { x: tray.corner.x } + size / 2.0 + from_middle / scale
}

pub fn cell_at(point: Point) -> Cell {
  Cell {
    x: (point.x / tile).floor().to_int_clamped(-99, 99),
    y: (point.y / tile).floor().to_int_clamped(-99, 99),
  }
}

// The unit, moved to the whole cells that bring its centre nearest to a point.
pub fn snapped_to(unit: Unit, point: Point) -> Unit {
  Unit { ..unit, corner: cell_at(point - (centre_of(unit) - middle_of(unit.corner))) }
}
