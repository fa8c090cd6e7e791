import random
import ./design { Design }
import ./finishing { is_finished }
import ./grid { Cell, Direction }
import ./kitchen { Kitchen }
import ./puzzle { Puzzle }
import ./room { Room }
import ./scene { Step }
import ./unit { Kind, Side, Unit }

pub fn at(kind: Kind, x: Int, y: Int, facing: Direction = :south, hinge: Side = :left) -> Unit {
  Unit { kind, corner: Cell { x, y }, facing, hinge }
}

pub fn fitted(plan: Str, units: [Unit], fixed: [Kind] = []) -> Kitchen {
  var kitchen = Kitchen(Room.from_plan(plan), fixed: fixed)
  for unit in units { expect kitchen.put(unit) }
  kitchen
}

pub const galley = """
  ######
  #....#
  #....#
  #....#
  #@####
  """

pub const galley_doorway = Cell { x: 1, y: 4 }

// Every kitchen that a player can make from the chef's by moving, turning, flipping or sending back
// one unit. Most get some way into the recipe, and between them they meet every kind of trouble.
pub fn near_misses(puzzle: Puzzle) -> List<Kitchen> {
  chefs = puzzle.kitchen_with(puzzle.answer)
  var found = List<Kitchen>()
  for unit in puzzle.answer {
    found.push(puzzle.kitchen_with(puzzle.answer.filter(other => other != unit)))
    for corner in chefs.room.floor {
      for facing in Direction.all {
        for hinge in Side.all {
          moved = Unit { kind: unit.kind, corner, facing, hinge }
          var kitchen = copy chefs
          if puzzle.allows(moved) and kitchen.put(moved) { found.push(kitchen) }
        }
      }
    }
  }

  found
}

// It serves dinner in 15 paces.
pub fn beans_on_toast() -> Design {
  var draft =
    Design { ..Design.blank(), title: "Beans on Toast" }.with_wall(Cell { x: 4, y: 3 }, true)
  units = [
    at(:hob, 1, 1),
    at(:cupboard, 3, 3, facing: :west, hinge: :right),
    at(:fridge, 3, 1, hinge: :right),
  ]
  for unit in units { draft = draft.with_delivered(unit.kind).with_fitted(unit) }
  draft.with_fixed(:hob, true).with_steps([
    Step { words: "Find the tin", station: :hob, open: [:cupboard] },
    Step { words: "Butter and stir", station: :hob, open: [:fridge, :cupboard] },
  ])
}

// The drafts that a run of random edits goes through. Many of the edits are refused.
pub fn drafts_from(seed: u32, edits: Int) -> List<Design> {
  var rng = random.new(seed), draft = Design { ..Design.blank(), title: "Pot Luck" }
  var drafts = List<Design>()
  for _ in 0..edits {
    kind = Kind.all[rng.below(Kind.all.size)]
    corner = Cell { x: rng.below(draft.room.width + 2), y: rng.below(draft.room.depth + 2) }
    unit = Unit { kind, corner, facing: Direction.all[rng.below(4)], hinge: Side.all[rng.below(2)] }
    step = Step {
      words: "Stir",
      station: draft.stations().get(rng.below(2)) else kind,
      open: draft.doors().filter(_ => rng.below(3) == 0),
    }

    draft = match rng.below(16) {
      0 => draft.resized(3 + rng.below(5), 3 + rng.below(5))
      1 | 2 => draft.with_wall(corner, rng.below(3) > 0)
      3 => draft.with_doorway(corner)
      4 => draft.with_delivered(kind)
      5 => draft.without(kind)
      6 | 7 => draft.with_fixed(kind, rng.below(3) > 0)
      8 => draft.with_steps(draft.steps + [step])
      9 | 10 => draft.with_steps([step])
      else => draft.with_delivered(kind).with_fitted(unit)
    } catch _ {
      continue
    }

    drafts.push(draft)
  }

  drafts
}

// A random dinner that Finish accepts. It's the fullest that a run of edits goes through, once
// what's in the delivery has been left out.
pub fn finished_from(seed: u32) -> Design {
  drafts_from(seed, 200)
      .map(draft => Design { ..draft, kinds: draft.fitted.map(unit => unit.kind) })
      .filter(is_finished)
      .max_by(dinner => dinner.kinds.size)
    else finished_from(seed +% 1)
}
