import ./rules/finishing { lacking_to_finish }
import ./rules/grid { Cell }
import ./rules/helpers { beans_on_toast }

fn lacks_of(draft: Design) -> List<Text> {
  lacking_to_finish(draft).map(lack => explain_lack(draft, lack))
}

test "floor that's cut off is counted, and every unit in the delivery is named" {
  draft = beans_on_toast().with_delivered(:cat).with_delivered(:oven)
  expect lacks_of(draft.with_wall(Cell { x: 2, y: 3 }, true)) == [
    "Walls cut 10 cells of floor off from the doorway, among them row 1, column 1 and row 1, column 2.",
    "Still waiting to be fitted: the oven and the cat.",
  ]
  expect explain_lack(draft, :way_to([Cell { x: 4, y: 1 }]))
    == "Walls cut 1 cell of floor off from the doorway: row 1, column 4."
}

expect explain_refusal(:no_room_anywhere_for(:sink)) == "There's no room for the sink."

expect explain_refusal(:used_by_step(:drawers, 1))
  == "The drawers can't be removed while step 2 uses them."
