// A dinner that a player has designed, and the edits that can be made to it while it's the draft.
import json { Json }
import unicode
import ./floor_plan { FloorPlan, Span }
import ./grid { Cell }
import ./kitchen { Kitchen }
import ./puzzle { Puzzle }
import ./refusal { Refusal }
import ./room { Room }
import ./scene { Step }
import ./unit { Kind, Unit }

pub const max_steps = 6
pub const max_words = 60
pub const max_title = 40

// `kinds` has all of its units, and those that aren't `fitted` are in the delivery. Every edit
// leaves the lists in one order, so two designs are equal just when they're the same dinner.
pub data Design {
  title: Text,
  room: FloorPlan,
  kinds: List<Kind>,
  fitted: List<Unit>,
  fixed: List<Kind>,
  steps: List<Step>,
}

pub Design is Json

pub fn Design.blank() -> Design {
  room = FloorPlan { width: 4, depth: 3, walls: [], doorway: Cell { x: 2, y: 4 } }
  Design { title: "", room, kinds: [], fitted: [], fixed: [], steps: [] }
}

// A copy of a dinner, with the player's kitchen in place of the chef's.
pub fn Design.of(title: Str, puzzle: Puzzle, kitchen: Kitchen) -> Design {
  Design {
    title,
    room: FloorPlan.of(kitchen.room),
    kinds: puzzle.kinds(),
    fitted: kitchen.units.values(),
    fixed: puzzle.fixed,
    steps: puzzle.steps,
  }.settled()
}

fn Design.back_door(self) -> Unit? { @fitted.first_where(unit => unit.kind == :back_door) }

fn Design.plan(self) -> Text { @room.drawn(@back_door()?.corner) }

pub fn Design.kitchen(self) -> Kitchen {
  var kitchen = Kitchen(Room.from_plan(@plan()), fixed: @fixed)

  // The back door goes in first, so that nothing else can take its gap in the wall.
  if @back_door() is some(door) and @hung(door) == door { kitchen.put(door) }
  for unit in @fitted {
    if unit.kind != :back_door { kitchen.put(unit) }
  }

  kitchen
}

// The dinner that's played once it's finished, with its layout as the chef's.
pub fn Design.puzzle(self) -> Puzzle {
  Puzzle { plan: @plan(), steps: @steps, fixed: @fixed, answer: @fitted }
}

// The back door facing into the room, if it's at a place for one.
fn Design.hung(self, door: Unit) -> Unit? {
  if door.corner == @room.doorway { return none }
  Unit { ..door, facing: try @room.inward_from(door.corner) }
}

// Sends back each unit that has lost its floor, and puts the lists in order.
fn Design.settled(self) -> Design {
  kinds = Kind.all.filter(kind => @kinds.has(kind))
  standing = @kitchen().units
  fitted = kinds
    .filter_map(kind => standing.get(kind))
    .map(unit => if unit.kind.can_flip() { unit } else { Unit { ..unit, hinge: :left } })
  fixed = fitted.map(unit => unit.kind).filter(kind => kind.is_always_fixed() or @fixed.has(kind))
  Design { ..self, room: @room.tidied(), kinds, fitted, fixed }
}

// Whether edits could have made it. Ask this first of one that comes from a save or a link.
pub fn Design.is_sound(self) -> Bool {
  @room.inward_from(@room.doorway) is not none and @fault_in(@steps) is none and self == @settled()
}

pub fn Design.resized(self, width: Span, depth: Span) -> Design fails Refusal {
  doorway = @room.after_resizing(@room.doorway, width, depth) else fail Refusal.no_place_for_doorway
  var fitted = copy @fitted
  if edit fitted.first_where(unit => unit.kind == :back_door) is some(door) {
    door.corner =
      @room.after_resizing(door.corner, width, depth) else fail Refusal.no_place_for_back_door
  }

  Design { ..self, room: FloorPlan { ..@room, width, depth, doorway }, fitted }.settled()
}

pub fn Design.with_wall(self, cell: Cell, is_wall: Bool) -> Design {
  walls = if is_wall { @room.walls + [cell] } else { @room.walls.filter(wall => wall != cell) }
  Design { ..self, room: FloorPlan { ..@room, walls } }.settled()
}

pub fn Design.with_doorway(self, doorway: Cell) -> Design fails Refusal {
  if @room.inward_from(doorway) is none or @back_door()?.corner == doorway {
    fail Refusal.doorway_cant_go_there
  }

  Design { ..self, room: FloorPlan { ..@room, doorway } }
}

// Adds a unit to the delivery, or sends it back there.
pub fn Design.with_delivered(self, kind: Kind) -> Design {
  Design { ..self, kinds: @kinds + [kind], fitted: @fitted_but(kind) }.settled()
}

// Fits one of its units, or moves it even if it's fixed.
pub fn Design.with_fitted(self, unit: Unit) -> Design fails Refusal {
  placed = @placed(unit) else fail Refusal.no_room_for(unit.kind)
  Design { ..self, fitted: @fitted_but(unit.kind) + [placed] }.settled()
}

// The unit as it would stand if it were fitted there.
pub fn Design.placed(self, unit: Unit) -> Unit? {
  if unit.kind == :back_door { return @hung(unit) }
  if @kitchen().has_room_for(unit) { unit } else { none }
}

fn Design.fitted_but(self, kind: Kind) -> List<Unit> { @fitted.filter(unit => unit.kind != kind) }

pub fn Design.with_fixed(self, kind: Kind, is_fixed: Bool) -> Design {
  fixed = if is_fixed { @fixed + [kind] } else { @fixed.filter(other => other != kind) }
  Design { ..self, fixed }.settled()
}

pub fn Design.without(self, kind: Kind) -> Design fails Refusal {
  if @steps.find_where(step => step.station == kind or step.open.has(kind)) is some(index) {
    fail Refusal.used_by_step(kind, index)
  }

  Design { ..self, kinds: @kinds.filter(other => other != kind) }.settled()
}

pub fn Design.with_steps(self, steps: [Step]) -> Design fails Refusal {
  if @fault_in(steps) is some(refusal) { fail refusal }
  Design { ..self, steps }
}

pub fn Design.fault_in(self, steps: [Step]) -> Refusal? {
  if steps.size > max_steps { return :too_many_steps }
  for step in steps {
    if not is_written(step.words, max_words) { return :step_needs_words }
    if not @stations().has(step.station) { return :step_needs_station }
    different = @doors().count(door => step.open.has(door))
    if different == 0 or different != step.open.size { return :step_needs_doors }
  }

  none
}

pub fn Design.stations(self) -> List<Kind> {
  @kinds.filter(kind => kind is :worktop | :hob | :sink)
}

pub fn Design.doors(self) -> List<Kind> { @kinds.filter(kind => kind.door is not none) }

// A letter can carry any number of accents, so without this one link could fill the browser's
// storage. The longest emoji is about half of it.
const bytes_per_character = 64

// Whether the text has from 1 to `most` characters, as a reader would count them.
pub fn is_written(text: Str, most: Size) -> Bool {
  text.size <= most * bytes_per_character
    and not unicode.trim(text).is_empty()
    and unicode.grapheme_count(text) <= most
}
