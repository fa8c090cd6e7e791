// Says why a move or an edit is refused, in play or in the draft, and what the draft lacks.
import ./rules/design { Design, max_steps, max_title, max_words }
import ./rules/finishing { Lack }
import ./rules/refusal { Refusal }
import ./words { explain, explain_waiting, row_and_column }

pub fn explain_refusal(refusal: Refusal) -> Text {
  match refusal {
    :fixed_in_place(:cat) => "The cat is not going anywhere."
    :fixed_in_place(kind) => "The {kind.label} is fixed in place."
    :no_room_for(:back_door) =>
      "The back door goes in the outer wall, but not in a corner or the doorway."
    :no_room_for(kind) => "There's no room for the {kind.label} there."
    :no_room_anywhere_for(kind) => "There's no room for the {kind.label}."
    :no_place_for_doorway => "The doorway would have no place. Move it first."
    :no_place_for_back_door => "The back door would have no place. Move it first."
    :doorway_cant_go_there => "The doorway can't go in a corner, or on the back door."
    :used_by_step(kind, index) => "The {kind.label} can't be removed while step {index + 1} uses {if kind == :drawers { "them" } else { "it" }}."
    :too_many_steps => "A recipe has at most {max_steps} steps."
    :step_needs_words => "A step needs 1 to {max_words} characters of words."
    :step_needs_station => "A step needs a worktop, a hob or a sink to stand at."
    :step_needs_doors => "A step needs at least one door to open."
  }
}

pub fn explain_lack(draft: Design, lack: Lack) -> Text {
  match lack {
    :title => "It needs a title of 1 to {max_title} characters."
    :steps => "The recipe has no steps."
    :way_to(cells) => {
      places = cells[..min(cells.size, 2)].map(row_and_column).join(" and ")
      among = if cells.size > 2 { ", among them" } else { ":" }
      "Walls cut {cells.size.with_noun("cell", "cells")} of floor off from the doorway{among} {places}."
    }
    :fitting(kinds) => explain_waiting(kinds)
    :service(failure) => {
      story = explain(draft.steps[failure.step], failure.trouble).join(" ")
      "This layout doesn't serve dinner, and stops at step {failure.step + 1}. {story}"
    }
  }
}
