// The moves that a player makes with units. drafting.stet has the edits that only a designer makes.
import ./game
import ./rules/grid { Direction }
import ./rules/unit { Kind, Unit }
import ./selection
import ./service
import ./tray

pub fn put(unit: Unit) { game.attempt(() => game.work.with_fitted(unit)) }

pub fn send_back(kind: Kind) { game.attempt(() => game.work.with_delivered(kind)) }

pub fn fit_anywhere(kind: Kind) {
  unit = game.work.first_place(kind, tray.turned.get(kind))
    else return game.refuse(:no_room_anywhere_for(kind))
  put(unit)
}

pub fn turn() {
  if selection.unit is some(unit) {
    put(game.kitchen.turned(unit))
  } else if selection.kind is some(kind) and selection.can_turn {
    tray.turn(kind)
    game.clear_refusal()
  }
}

pub fn flip() {
  if selection.unit is some(unit) and selection.can_flip { put(unit.flipped()) }
}

pub fn nudge(direction: Direction) {
  unit = selection.unit else return
  if game.work.next_place(unit, direction) is some(moved) { put(moved) }
}

pub fn take_hint() {
  hint = game.puzzle.next_hint(game.kitchen) else return
  game.change_to(:play(game.puzzle, game.puzzle.with_hint(game.kitchen, hint)))
  selection.select(hint.kind)
}

pub fn start_over() {
  game.change_to(:play(game.puzzle, game.puzzle.kitchen_with([])))
  service.withdraw_offer()
}
