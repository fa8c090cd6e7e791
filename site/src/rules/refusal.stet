// Why a move in a kitchen, or an edit to the draft, is refused. refusals.stet has the words.
import ./unit { Kind }

pub type Refusal =
  | fixed_in_place(Kind)
  | no_room_for(Kind)
  | no_room_anywhere_for(Kind)
  | no_place_for_doorway
  | no_place_for_back_door
  | doorway_cant_go_there
  | used_by_step(Kind, Size)
  | too_many_steps
  | step_needs_words
  | step_needs_station
  | step_needs_doors
