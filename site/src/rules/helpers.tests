import ./grid { Cell, Direction }
import ./kitchen { Kitchen }
import ./puzzle { Puzzle }
import ./room { Room }
import ./unit { Kind, Side, Unit }

pub fn at(kind: Kind, x: Int, y: Int, facing: Direction = :south, hinge: Side = :left) -> Unit {
  Unit { kind, corner: Cell { x, y }, facing, hinge }
}

pub fn fitted(plan: Str, units: [Unit], fixed: [Kind] = []) -> Kitchen {
  var kitchen = Kitchen(Room.from_plan(plan), fixed: fixed)
  for unit in units { expect kitchen.put(unit) }
  kitchen
}

// Every kitchen that a player can make from the chef's by moving, turning, flipping or sending back
// one unit. Most get some way into the recipe, and between them they meet every kind of trouble.
pub fn near_misses(puzzle: Puzzle) -> List<Kitchen> {
  chefs = puzzle.kitchen_with(puzzle.answer)
  var found = List<Kitchen>()
  for unit in puzzle.answer {
    found.push(puzzle.kitchen_with(puzzle.answer.filter(other => other != unit)))
    for corner in chefs.room.floor {
      for facing in Direction.all {
        for hinge in Side.all {
          moved = Unit { kind: unit.kind, corner, facing, hinge }
          var kitchen = copy chefs
          if puzzle.allows(moved) and kitchen.put(moved) { found.push(kitchen) }
        }
      }
    }
  }

  found
}
