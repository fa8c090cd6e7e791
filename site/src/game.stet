// The dinner that's being planned, and the changes that the player can make to its kitchen.
import ./menu { Dish }
import ./rules/kitchen { Kitchen }
import ./rules/unit { Kind, Unit }

pub var dish = Dish.toast
pub live puzzle = @dish.puzzle()
pub var kitchen = @puzzle.kitchen_with([])
pub var selected: Kind? = none

// Why the latest move was refused, if it was.
pub var refusal: Text? = none

pub fn open(chosen: Dish) {
  @dish = chosen
  @kitchen = @puzzle.kitchen_with([])
  select(none)
}

pub fn select(kind: Kind?) {
  @selected = kind
  @refusal = none
}

pub fn is_fixed(kind: Kind) -> Bool { @puzzle.fixed.has(kind) }

pub fn put(unit: Unit) {
  var changed = copy @kitchen
  if not @puzzle.allows(unit) {
    refuse_to_move(unit.kind)
  } else if changed.put(unit) {
    change_to(changed)
  } else {
    @refusal = "There's no room for the {unit.kind.label} there."
  }
}

pub fn send_back(kind: Kind) {
  if is_fixed(kind) { return refuse_to_move(kind) }
  var changed = copy @kitchen
  changed.remove(kind)
  change_to(changed)
}

pub fn refuse_to_move(kind: Kind) {
  @refusal = if kind == :cat {
    "The cat is not going anywhere."
  } else {
    "The {kind.label} is fixed in place."
  }
}

fn change_to(changed: Kitchen) {
  @refusal = none
  @kitchen = changed
}
