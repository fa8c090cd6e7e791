// The buttons below the kitchen, and a line about the unit that's picked.
import icons { Drawing, Icon }
import ./drafting
import ./game
import ./history
import ./moves
import ./refusals { explain_refusal }
import ./selection

live advice = game.refusal.map(explain_refusal) else advice_for_selection()
live flipped_part = if selection.kind == :sink { "basin" } else { "hinge" }

fn general_advice() -> Text {
  if game.draft is not none and drafting.part == :room {
    return "Tap a cell to make it wall or floor."
  }

  if game.kinds.is_empty() { return "Add some units, and then drag them in." }
  "Drag a unit to move it, or pick it to turn and flip it."
}

fn advice_for_selection() -> Text {
  kind = selection.kind else return general_advice()
  if selection.unit is none {
    if selection.can_turn {
      return "Drag the {kind.label} in, or tap it again to turn it."
    }

    if kind == :back_door { return "Choose a place in the outer wall for the back door." }
    return "Drag the {kind.label} in, or choose a tile for it."
  }

  if selection.can_turn { return "Tap the {kind.label} again to turn it." }
  if selection.can_move {
    return "Drag the back door along the wall, or tap it to flip it."
  }

  if kind == :cat { return "Shh. The cat is asleep." }
  if selection.can_flip {
    "The {kind.label} is fixed, but you can flip it."
  } else {
    explain_refusal(:fixed_in_place(kind))
  }
}

pub view Toolbar() {
  <div class="toolbar">
    <p class="advice" class.refused={game.refusal is not none} aria-live="polite">{@advice}</p>
    <div role="group" aria-label="The unit that's picked">
      <button
        disabled={not selection.can_turn}
        data-tip="Turn clockwise"
        data-tip-keys="R"
        on.click={moves.turn()}
      >
        <Icon name={icons.rotate_cw}/>"Turn"
      </button>
      <button
        aria-label="Flip {@flipped_part}"
        disabled={not selection.can_flip}
        data-tip="Swap left and right"
        data-tip-keys="F"
        on.click={moves.flip()}
      >
        <Icon name={icons.arrow_left_right}/>
        <span>"Flip" <span class="wide-only">" {@flipped_part}"</span></span>
      </button>
      <Tool
        label="Send back"
        icon={icons.package}
        disabled={not selection.can_move}
        on.click={if selection.kind is some(kind) { moves.send_back(kind) }}
      />
      if game.draft is not none {
        <Tool
          label="Fix in place"
          icon={icons.lock}
          disabled={not drafting.can_fix}
          aria-pressed={selection.kind is some(kind) and game.is_fixed(kind)}
          data-tip-keys="X"
          on.click={drafting.fix_or_free()}
        />
      }
    </div>
    <div role="group" aria-label="The whole kitchen">
      if game.draft is none {
        <button
          aria-label="Hint"
          disabled={game.puzzle.next_hint(game.kitchen) is none}
          data-tip="Fit one unit the chef's way"
          on.click={moves.take_hint()}
        >
          <Icon name={icons.lightbulb}/><span class="wide-only">"Hint"</span>
        </button>
      }
      <Tool
        label="Undo"
        icon={icons.undo_2}
        disabled={not history.can_undo}
        on.click={game.step_back()}
      />
      <Tool
        label="Redo"
        icon={icons.redo_2}
        disabled={not history.can_redo}
        on.click={game.step_forward()}
      />
      if game.draft is none {
        <Tool
          label="Start over"
          icon={icons.eraser}
          disabled={game.is_untouched}
          on.click={moves.start_over()}
        />
      }
    </div>
  </div>
}

pub view Tool(label: Str, icon: Drawing, ...button) {
  <button class="icon ghost" aria-label={label} data-tip={label} ...><Icon name={icon}/></button>
}
