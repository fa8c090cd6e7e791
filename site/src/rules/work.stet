// What the player is working on, and how units are fitted in it. A move is made in the same way in
// play and in the draft, and this is where the two differ.
import ./design { Design }
import ./grid { Cell, Direction }
import ./kitchen { Kitchen }
import ./placing {
  first_place, first_place_facing, first_place_in_the_wall, next_place, next_place_in_the_wall,
}
import ./puzzle { Puzzle }
import ./refusal { Refusal }
import ./unit { Kind, Unit }

// What moves change, and Undo brings back: a dinner's kitchen, or the whole of the draft.
pub type Work = play(Puzzle, Kitchen) | design(Design)

pub fn Work.puzzle(self) -> Puzzle {
  match self {
    :play(puzzle, _) => puzzle
    :design(draft) => draft.puzzle()
  }
}

pub fn Work.kitchen(self) -> Kitchen {
  match self {
    :play(_, kitchen) => kitchen
    :design(draft) => draft.kitchen()
  }
}

// Fits a unit, or moves it. Only the designer can move one that's fixed.
pub fn Work.with_fitted(self, unit: Unit) -> Work fails Refusal {
  match self {
    :design(draft) => :design(draft.with_fitted(unit))
    :play(puzzle, kitchen) => {
      if not puzzle.allows(unit) { fail Refusal.fixed_in_place(unit.kind) }
      var changed = copy kitchen
      if not changed.put(unit) { fail Refusal.no_room_for(unit.kind) }
      :play(puzzle, changed)
    }
  }
}

// Sends a unit back. Only the designer can do that to one that's fixed.
pub fn Work.with_delivered(self, kind: Kind) -> Work fails Refusal {
  match self {
    :design(draft) => :design(draft.with_delivered(kind))
    :play(puzzle, kitchen) => {
      if puzzle.fixed.has(kind) { fail Refusal.fixed_in_place(kind) }
      var changed = copy kitchen
      changed.remove(kind)
      :play(puzzle, changed)
    }
  }
}

// The draft, if this is its back door. That goes in the outer wall, and any other unit on the
// floor.
fn Work.draft_to_hang(self, kind: Kind) -> read Design? {
  if self is :design(draft) and kind == :back_door { draft } else { none }
}

// The unit as it would stand if it were put there, or none if there's no room.
pub fn Work.placed(self, unit: Unit) -> Unit? {
  if @draft_to_hang(unit.kind) is some(draft) { return draft.placed(unit) }
  if @kitchen().has_room_for(unit) { unit } else { none }
}

// Where a unit goes if no place is chosen for it. One that has been `turned` on the tray keeps
// facing that way if it can.
pub fn Work.first_place(self, kind: Kind, turned: Direction?) -> Unit? {
  if @draft_to_hang(kind) is some(draft) {
    return first_place_in_the_wall(draft, Unit { kind, corner: Cell { x: 0, y: 0 } })
  }

  kitchen = @kitchen()
  if turned is some(facing) and first_place_facing(kitchen, kind, [facing]) is some(unit) {
    return unit
  }

  first_place(kitchen, kind)
}

pub fn Work.next_place(self, unit: Unit, direction: Direction) -> Unit? {
  if @draft_to_hang(unit.kind) is some(draft) {
    return next_place_in_the_wall(draft, unit, direction)
  }

  next_place(@kitchen(), unit, direction)
}
