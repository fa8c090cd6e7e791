import json
import test_tabs { css, open_tab }
import ./helpers {
  add_step, choose, cook_in, cook_quickly, delete_own, dinner_in, drag_to, fit, fit_first_kitchen,
  kitchen_in, open_draft, own_dinners_in, piece, place_of, report_in, saved_in, start_draft,
  take_every_hint,
}
import ./rules/helpers as layouts { at, beans_on_toast }

with test_tabs

test "a blank draft is 4 wide and 3 deep, with its doorway below column 2" {
  tab = open_tab("/")
  start_draft(tab, "blank")
  expect dinner_in(tab) == "Your draft" and kitchen_in(tab).is_empty()
  expect tab.count(css(".tile")) == 12 and tab.count(css("dialog")) == 0
  expect cook_in(tab) == (4, 2)
}

test "a draft starts with the player's kitchen, and neither its edits nor its dinner touch the original" {
  tab = open_tab("/")
  fit_first_kitchen(tab)
  (kitchen, layouts) = (kitchen_in(tab), saved_in(tab).layouts)
  start_draft(tab, "from Midnight Toast")
  expect dinner_in(tab) == "Your draft" and kitchen_in(tab) == kitchen
  expect cook_quickly(tab)
    == "Dinner is served, in 12 paces! / Finish now, and this becomes the chef's kitchen."
  expect not tab.is_visible("Next dinner")

  drag_to(tab, :fridge, 2, 2)
  expect place_of(tab, :fridge).starts_with("row 2, column 2")
  expect tab.count(css("#unit-fridge .padlock")) == 1
  expect saved_in(tab).layouts == layouts and saved_in(tab).best_paces.is_empty()
}

test "the draft outlasts a reload, can be returned to, and is only replaced after asking" {
  tab = open_tab("/")
  start_draft(tab, "from Midnight Toast")
  tab.press_in(piece(:fridge), "backspace")
  kitchen = kitchen_in(tab)
  tab.reload()
  expect dinner_in(tab) == "Your draft" and place_of(tab, :fridge) == "in the delivery"

  choose(tab, 3)
  start_draft(tab, "from Pancakes")
  tab.click("Cancel")
  tab.click("Back to the draft")
  expect kitchen_in(tab) == kitchen

  start_draft(tab, "blank")
  tab.click("Replace")
  expect kitchen_in(tab).is_empty() and tab.is_disabled("Undo") and tab.count(css("dialog")) == 0
}

test "Beans on Toast is designed from a blank draft, finished once it's served, and then played" {
  set_time_limit(120s)
  tab = open_tab("/")
  start_draft(tab, "blank")
  tab.type("Title", "Beans on Toast")
  for label in ["Row 3, column 4, floor", "Units", "hob", "cupboard", "fridge"] { tab.click(label) }
  fit(tab, at(:hob, 1, 1))
  tab.click("Fix in place")
  fit(tab, at(:cupboard, 3, 3, facing: :west, hinge: :right))
  fit(tab, at(:fridge, 1, 3, facing: :east))
  tab.click("Cook")
  expect report_in(tab) == "Not ready to cook / The recipe has no steps."
  tab.click("Recipe")
  add_step(tab, "Find the tin", ["hob", "cupboard"])
  add_step(tab, "Butter and stir", ["hob", "fridge", "cupboard"])
  clash = "The fridge door hits the cupboard door."
  expect cook_quickly(tab) == "Stopped at step 2: Butter and stir / {clash}"
  tab.click("Finish")
  expect report_in(tab)
    == "Not ready to finish / This layout doesn't serve dinner, and stops at step 2. {clash}"

  fit(tab, at(:fridge, 3, 1, hinge: :right))
  expect cook_quickly(tab).starts_with("Dinner is served, in 15 paces!")
  for label in ["Units", "oven", "Finish"] { tab.click(label) }
  expect report_in(tab) == "Not ready to finish / Still waiting to be fitted: the oven."
  for label in ["oven", "Finish"] { tab.click(label) }
  expect saved_in(tab).own.keys() == [beans_on_toast()] and saved_in(tab).draft is none
  for _ in 0..2 {
    expect dinner_in(tab) == "Beans on Toast"
    expect kitchen_in(tab)
      == ["in the delivery", "in the delivery", "row 1, column 1, facing south"]
    expect own_dinners_in(tab) == ["Beans on Toast: Not served yet"]
    tab.reload()
  }

  take_every_hint(tab)
  expect cook_quickly(tab).starts_with("Dinner is served, in 15 paces! / That's as brisk")
  expect own_dinners_in(tab) == ["Beans on Toast: 15 paces, starred"]
  expect tab.texts(css(".tally")) == ["0/10"] and not tab.is_visible("Next dinner")
}

test "walls that cut floor off stop Cook and Finish, until they're undone" {
  tab = open_draft(beans_on_toast())
  for label in ["Room", "Row 1, column 3, floor"] { tab.click(label) }
  expect place_of(tab, :fridge) == "in the delivery"
  for label in ["Row 2, column 3, floor", "Cook"] { tab.click(label) }
  why = "Walls cut 2 cells of floor off from the doorway: row 1, column 4 and row 2, column 4."
  expect report_in(tab) == "Not ready to cook / {why}"
  tab.click("Finish")
  expect report_in(tab) == "Not ready to finish / {why} Still waiting to be fitted: the fridge."
  for _ in 0..2 { tab.click("Undo") }
  expect cook_quickly(tab).starts_with("Dinner is served, in 15 paces!")
}

test "a copy that's finished with a better kitchen is another dinner, and deleting it spares the first" {
  tab = open_draft(beans_on_toast())
  tab.click("Finish")
  take_every_hint(tab)
  tab.press_in(piece(:fridge), "left")
  expect cook_quickly(tab)
    == "Dinner is served, in 13 paces! / That beats the chef's 15, and earns a star."
  kitchen = kitchen_in(tab)
  if each(true, false) {
    start_draft(tab, "from Beans on Toast")
  } else {
    for label in ["Menu", "Copy to the draft"] { tab.click(label) }
  }

  tab.click("Finish")
  delete_own(tab, 2, answer: "Cancel")
  expect own_dinners_in(tab)
    == ["Beans on Toast: 13 paces, starred", "Beans on Toast: Not served yet"]
  expect saved_in(tab).own.keys().map(dinner => dinner.puzzle().chefs_paces()) == [15, 13]

  delete_own(tab, 2)
  expect dinner_in(tab) == "Midnight Toast"
  tab.reload()
  expect own_dinners_in(tab) == ["Beans on Toast: 13 paces, starred"]
  tab.click("Menu")
  tab.click(css(".own .choice"))
  expect kitchen_in(tab) == kitchen
}

test "a tab that missed the draft's being changed or finished drops its next edit, or its Finish" {
  tab = open_draft(beans_on_toast())
  var missed = saved_in(tab)
  if each(true, false) {
    missed.record_finish(beans_on_toast())
  } else {
    missed.draft = Design.blank()
  }

  tab.store(:local, "every-door", json.encode(missed), is_heard: false)
  match each(0..3) {
    0 => tab.click("oven")
    1 => tab.press_in(piece(:fridge), "f")
    else => tab.click("Finish")
  }

  shown = (dinner_in(tab), kitchen_in(tab))
  tab.reload()
  expect saved_in(tab) == missed and (dinner_in(tab), kitchen_in(tab)) == shown
}

test "a move doesn't bring back a dinner that another tab has deleted" {
  tab = open_draft(beans_on_toast())
  tab.click("Finish")
  tab.store(:local, "every-door", `{"latest":"souffle"}`, is_heard: each(true, false))
  tab.press_in(piece(:fridge), "enter")
  expect dinner_in(tab) == "Cheese Soufflé" and saved_in(tab).own.is_empty()
}

const not_counted =
  "It doesn't count until the whole delivery is fitted. Still waiting to be fitted:"

test "a dinner that's served with a spare worktop waiting has no count, until that's fitted" {
  worktop = at(:worktop, 1, 3, facing: :east)
  tab = open_draft(beans_on_toast().with_delivered(:worktop).with_fitted(worktop))
  tab.click("Finish")
  take_every_hint(tab)
  tab.press_in(piece(:worktop), "backspace")
  tab.press_in(piece(:fridge), "left")
  expect cook_quickly(tab) == "Dinner is served, in 13 paces! / {not_counted} the worktop."
  expect tab.count(css(".starred, .servings")) == 0
    and tab.texts(css(".tray-label")) == ["Delivery"]
  expect place_of(tab, :worktop) == "in the delivery"
  for _ in 0..2 {
    expect own_dinners_in(tab) == ["Beans on Toast: Not served yet"]
    tab.reload()
  }

  fit(tab, worktop)
  expect cook_quickly(tab)
    == "Dinner is served, in 13 paces! / That beats the chef's 15, and earns a star."
  expect tab.count(css(".starred, .servings")) == 2
  expect own_dinners_in(tab) == ["Beans on Toast: 13 paces, starred"]
}

test "a draft that's served with units waiting names them all, and doesn't say to finish" {
  tab = open_draft(beans_on_toast())
  for label in ["worktop", "oven"] { tab.click(label) }
  expect cook_quickly(tab)
    == "Dinner is served, in 15 paces! / {not_counted} the oven and the worktop."
  expect tab.count(css(".servings")) == 0 and tab.texts(css(".verdict .primary")) == ["Cook again"]
  for label in ["worktop", "oven"] { tab.click(label) }
  expect cook_quickly(tab)
    == "Dinner is served, in 15 paces! / Finish now, and this becomes the chef's kitchen."
  expect tab.count(css(".servings")) == 1 and tab.texts(css(".verdict .primary")) == ["Finish"]
}
