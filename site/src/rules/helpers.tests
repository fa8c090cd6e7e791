import ./grid { Cell, Direction }
import ./kitchen { Kitchen }
import ./room { Room }
import ./unit { Kind, Side, Unit }

pub fn at(kind: Kind, x: Int, y: Int, facing: Direction = :south, hinge: Side = :left) -> Unit {
  Unit { kind, corner: Cell { x, y }, facing, hinge }
}

pub fn fitted(plan: Str, units: [Unit]) -> Kitchen {
  var kitchen = Kitchen(Room.from_plan(plan))
  for unit in units { expect kitchen.put(unit) }
  kitchen
}
