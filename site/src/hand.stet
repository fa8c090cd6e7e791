// Picking, tapping and dragging units with a mouse or a finger.
import browser
import ./drafting
import ./game
import ./moves
import ./picture/layout { Point, cell_at, centre_of, point_of, snapped_to }
import ./rules/placing { facing_the_room }
import ./rules/unit { Kind, Unit }
import ./selection
import ./service
import ./steady
import ./tray

// A press that moves less than this many centimetres is a tap.
const tap_distance = 7.0

// `unit` is as it stood when it was pressed, and `offset` leads from the pointer to its centre.
pub data Grab {
  unit: Unit,
  pointer: Int,
  start: Point,
  at: Point,
  offset: Point,
  was_selected: Bool,
  is_drag: Bool = false,
}

var grab: Grab? = none

pub live dragged: Grab? = if @grab is some(held) and held.is_drag { held } else { none }

// Where the dragged unit would go if it were dropped now.
pub live landing: Unit? = if @dragged is some(held) {
  game.work.placed(target_of(held))
} else {
  none
}

fn target_of(held: Grab) -> Unit { settled(held.unit, held.at + held.offset) }

fn settled(unit: Unit, point: Point) -> Unit {
  facing_the_room(game.kitchen.room, snapped_to(unit, point))
}

// The unit that's at a point, in the room or on the tray, and its centre.
fn unit_at(point: Point) -> (Unit, Point)? {
  if game.kitchen.units.values().first_where(unit => unit.occupies(cell_at(point))) is some(unit) {
    return (unit, centre_of(unit))
  }

  kind = try tray.plan.kind_at(point)
  if game.kitchen.units.has(kind) { none } else { (tray.unit_of(kind), tray.plan.places[kind]) }
}

pub fn press(event: PointerEvent) {
  if event.button != 0 or @grab is not none { return }
  point = point_of(event, tray.plan)
  (unit, centre) = unit_at(point) else return press_floor(point)
  was_selected = selection.kind == unit.kind
  @grab = Grab {
    unit,
    pointer: event.id,
    start: point,
    at: point,
    offset: centre - point,
    was_selected,
  }

  steady.hold(event)
  selection.select(unit.kind)

  // The next tap on the room is then for this unit, and not for a wall.
  if drafting.part == :room { drafting.show(:units) }
}

// Picking a unit on the tray and then a tile does the same as dragging it there.
fn press_floor(point: Point) {
  room = game.kitchen.room
  if selection.kind is some(kind)
      and not game.kitchen.units.has(kind)
      and (room.floor.has(cell_at(point))
        or (kind == :back_door and room.walls.has(cell_at(point)))) {
    moves.put(settled(tray.unit_of(kind), point))
  } else {
    selection.select(none)
  }
}

pub fn follow(event: PointerEvent) {
  held = @grab else return
  if held.pointer != event.id { return }
  at = point_of(event, tray.plan)
  is_drag = held.is_drag or (at - held.start).length() > tap_distance
  if is_drag and game.is_stuck(held.unit.kind) {
    game.refuse(:fixed_in_place(held.unit.kind))
    let_go()
  } else {
    if is_drag { service.clear_up() }
    @grab = Grab { ..held, at, is_drag }
  }
}

pub fn release(event: PointerEvent) {
  held = @grab else return
  if held.pointer != event.id { return }
  if held.is_drag { drop(held) } else if held.was_selected { tap_again() }
  let_go()
}

// A second tap turns a unit, or flips one that's fixed.
pub fn tap_again() {
  if selection.can_turn { moves.turn() } else { moves.flip() }
}

fn drop(held: Grab) {
  if (held.at + held.offset).y > tray.plan.corner.y {
    moves.send_back(held.unit.kind)
  } else {
    moves.put(target_of(held))
  }
}

// Leaves the unit where it was.
pub fn let_go() {
  @grab = none
  steady.let_go()
}

// A key or another finger can change the kitchen in the middle of a drag, which then ends.
task let_go_after_changes {
  restart on game.work

  let_go()
}
