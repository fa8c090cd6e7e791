import test_tabs { BrowserTab, becomes_true, css, open_tab, wait }
import ./helpers {
  cook_in, cook_quickly, drag_to, drawn_at, fit_first_kitchen, pick_up, piece, place_of,
  point_at_cell, ticks_in,
}

with test_tabs

test "each failure names the earliest blocked step, until dinner is served" {
  tab = open_tab("/")
  expect cook_quickly(tab)
    == "Stopped at step 1: Find the bread / Still waiting to be fitted: the cupboard."
  drag_to(tab, :cupboard, 4, 1)
  expect cook_quickly(tab) == "Stopped at step 1: Find the bread / The cupboard door hits the cook."
  tab.press_in(piece(:cupboard), "f")
  expect cook_quickly(tab)
    == "Stopped at step 2: Butter it to the edges / The fridge door hits the wall."
  expect ticks_in(tab) == ["done", "blocked"]
  expect tab.count(css(".blamed")) == 1 and tab.count(css("#unit-fridge.blamed")) == 1
  expect not tab.is_visible("Next dinner")
  tab.press_in(piece(:fridge), "f")
  expect cook_quickly(tab)
    == "Dinner is served, in 12 paces! / That's as brisk as the chef's own kitchen, and earns a star."
  expect ticks_in(tab) == ["done", "done"]
  tab.click("Next dinner")
  expect tab.texts(css("h2")) == ["Cheese Soufflé"] and tab.count(css(".report")) == 0
  expect tab.is_disabled("Undo")
}

test "a longer walk is served without a star" {
  tab = open_tab("/")
  fit_first_kitchen(tab)
  _ = cook_quickly(tab)
  tab.click("Next dinner")
  drag_to(tab, :worktop, 1, 2)
  drag_to(tab, :fridge, 4, 1)
  for key in ["r", "f"] { tab.press(key) }
  drag_to(tab, :oven, 3, 3)
  for key in ["r", "r", "r", "f"] { tab.press(key) }

  // It's 2 paces in, 4 to the fridge and back in each step, and 2 to the oven and back.
  expect cook_quickly(tab)
    == "Dinner is served, in 12 paces! / The chef's kitchen takes 8. Match that for a star."
}

test "dinner is acted out step by step, and ends with the door against the wall" {
  tab = open_tab("/")
  fit_first_kitchen(tab)
  tab.press("f")
  tab.click("Cook")
  wait(1s)
  expect ticks_in(tab) == ["doing", "to_do"] and tab.count(css(".report")) == 0
  expect becomes_true(10s, () => tab.is_visible(css(".report")))
  expect cook_in(tab) == (2, 3)
  expect drawn_at(tab, "#impact") == (59.5, 179.5)
  expect (tab.attribute(css("#unit-fridge .leaf"), "transform") else "").starts_with("rotate(90.")
  expect tab.attribute(css("#unit-cupboard .leaf"), "transform") == "rotate(0)"
}

test "changing the kitchen calls off a dinner, whether or not it has ended" {
  tab = open_tab("/")
  fit_first_kitchen(tab)
  tab.click("Cook")
  wait(each(1s, 15s))
  tab.click("Undo")
  wait(15s)
  expect tab.count(css(".report")) == 0 and tab.is_visible("Cook")
  expect ticks_in(tab) == ["to_do", "to_do"]
  expect cook_in(tab) == (4, 3)
}

test "cooking by the keyboard leaves the focused unit ready to be flipped" {
  tab = open_tab("/")
  tab.press_in(piece(:fridge), "c")
  expect becomes_true(5s, () => tab.is_visible(css(".report")))
  tab.press("f")
  expect place_of(tab, :fridge).ends_with("hinge on the right")
}

test "a unit in the cook's way is named and outlined, until a drag begins" {
  tab = open_tab("/")
  drag_to(tab, :cupboard, 3, 3)
  expect cook_quickly(tab)
    == "Stopped at step 1: Find the bread / The cook can't get to the worktop. In the way: the cupboard."
  expect tab.count(css(".blamed")) == 1 and tab.count(css("#unit-cupboard.blamed")) == 1
  pick_up(tab, :cupboard)
  point_at_cell(tab, 4, 1)
  expect tab.count(css(".blamed, .report, #impact")) == 0
}
