import ./helpers { at, beans_on_toast }

fn in_play(dinner: Design) -> Work { :play(dinner.puzzle(), dinner.kitchen()) }

test "only the designer can move a fixed unit, or send it back" {
  (play, draft) = (in_play(beans_on_toast()), Work.design(beans_on_toast()))
  expect play.with_fitted(at(:hob, 2, 1)) fails Refusal.fixed_in_place(:hob)
  expect play.with_delivered(:hob) fails Refusal.fixed_in_place(:hob)
  expect draft.with_fitted(at(:hob, 2, 1)).kitchen().units.get(:hob) == at(:hob, 2, 1)
  expect not draft.with_delivered(:hob).kitchen().units.has(:hob)
}

test "a unit that isn't fixed goes to the same places in play and in the draft" {
  work = each(in_play(beans_on_toast()), Work.design(beans_on_toast()))
  expect work.with_fitted(at(:fridge, 1, 1)) fails Refusal.no_room_for(:fridge)
  expect work.placed(at(:fridge, 1, 1)) is none
    and work.placed(at(:fridge, 2, 2)) == at(:fridge, 2, 2)
  expect work.next_place(at(:fridge, 3, 1), :west) == at(:fridge, 2, 1)
  emptier = work.with_delivered(:fridge)
  expect emptier.first_place(:fridge, none) == at(:fridge, 2, 1)
  expect emptier.first_place(:fridge, :west) == at(:fridge, 2, 1, facing: :west)
}
