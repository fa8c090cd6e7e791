import test_tabs { css, open_tab }
import ./helpers {
  choose, cook_quickly, dinner_in, drag_to, fit_first_kitchen, kitchen_in, piece, place_of,
  saved_in, start_draft,
}

with test_tabs

test "a blank draft is 4 wide and 3 deep, with its doorway below column 2" {
  tab = open_tab("/")
  start_draft(tab, "blank")
  expect dinner_in(tab) == "Your draft" and kitchen_in(tab).is_empty()
  expect tab.count(css(".tile")) == 12 and tab.count(css("dialog")) == 0
  expect tab.attribute(css("#cook"), "transform") == "translate(150 270)"
}

test "a draft starts with the player's kitchen, and neither its edits nor its dinner touch the original" {
  tab = open_tab("/")
  fit_first_kitchen(tab)
  (kitchen, layouts) = (kitchen_in(tab), saved_in(tab).layouts)
  start_draft(tab, "from Midnight Toast")
  expect dinner_in(tab) == "Your draft" and kitchen_in(tab) == kitchen
  expect cook_quickly(tab)
    == "Dinner is served, in 12 paces! / Finish now, and this becomes the chef's kitchen."
  expect not tab.is_visible("Next dinner")

  drag_to(tab, :fridge, 2, 2)
  expect place_of(tab, :fridge).starts_with("row 2, column 2")
  expect tab.count(css("#unit-fridge .padlock")) == 1
  expect saved_in(tab).layouts == layouts and saved_in(tab).best_paces.is_empty()
}

test "the draft outlasts a reload, can be returned to, and is only replaced after asking" {
  tab = open_tab("/")
  start_draft(tab, "from Midnight Toast")
  tab.press_in(piece(:fridge), "backspace")
  kitchen = kitchen_in(tab)
  tab.reload()
  expect dinner_in(tab) == "Your draft" and place_of(tab, :fridge) == "in the delivery"

  choose(tab, 3)
  start_draft(tab, "from Pancakes")
  tab.click("Cancel")
  tab.click("Back to the draft")
  expect kitchen_in(tab) == kitchen

  start_draft(tab, "blank")
  tab.click("Replace")
  expect kitchen_in(tab).is_empty() and tab.is_disabled("Undo") and tab.count(css("dialog")) == 0
}
