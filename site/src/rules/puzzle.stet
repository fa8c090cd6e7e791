// A room, a recipe, and the units that have to be fitted.
import ./dinner { cook }
import ./kitchen { Kitchen }
import ./room { Room }
import ./scene { Step }
import ./unit { Kind, Unit }

// `answer` is the chef's layout, and has every unit. Those that are `fixed` are there from the
// start, and only their hinges can be changed.
pub data Puzzle { plan: Text, steps: List<Step>, fixed: List<Kind> = [], answer: List<Unit> }

pub fn Puzzle.kinds(self) -> List<Kind> { @answer.map(unit => unit.kind) }

pub fn Puzzle.delivered(self) -> List<Kind> { @kinds().filter(kind => not @fixed.has(kind)) }

pub fn Puzzle.allows(self, unit: Unit) -> Bool {
  chefs = @answer.first_where(it => it.kind == unit.kind) else return false
  not @fixed.has(unit.kind) or unit == chefs or unit == chefs.flipped()
}

// The kitchen with as many of these units as are allowed and fit. They may come from the browser's
// storage, so none is trusted.
pub fn Puzzle.kitchen_with(self, units: [Unit]) -> Kitchen {
  var kitchen = Kitchen(Room.from_plan(@plan), fixed: @fixed)
  for unit in @answer {
    if @fixed.has(unit.kind) { kitchen.put(Unit { ..unit, hinge: :left }) }
  }

  for unit in units {
    if @allows(unit) { kitchen.put(unit) }
  }

  kitchen
}

pub fn Puzzle.chefs_paces(self) -> Int { cook(@kitchen_with(@answer), @steps).paces() }

// The first of the chef's units that the kitchen doesn't have in the same way.
pub fn Puzzle.next_hint(self, kitchen: Kitchen) -> Unit? {
  @answer.first_where(unit => kitchen.units.get(unit.kind) != unit)
}

// Fits a hinted unit, and sends back whatever was standing in its place.
pub fn Puzzle.with_hint(self, kitchen: Kitchen, hint: Unit) -> Kitchen {
  @kitchen_with(kitchen.units.values().filter(unit => not unit.overlaps(hint)) + [hint])
}
