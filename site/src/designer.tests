import json
import test_tabs { BrowserTab, css }
import ./helpers {
  click_cell, drag_to, kitchen_in, open_draft, open_with_hints, piece, place_of, saved_in,
  start_draft,
}
import ./rules/design { Design }
import ./rules/helpers as layouts { beans_on_toast }

with test_tabs

test "a unit is added, fitted, fixed and removed, and Undo takes each of those back" {
  tab = open_draft(Design.blank())
  tab.click("Units")
  tab.click("oven")
  expect kitchen_in(tab) == ["in the delivery"] and tab.is_disabled("Fix in place")
  tab.press_in(piece(:oven), "enter")
  if each(true, false) { tab.press("x") } else { tab.click("Fix in place") }
  tab.click("oven")
  expect kitchen_in(tab).is_empty()

  tab.click("Undo")
  expect tab.count(css(".padlock")) == 1
  tab.click("Undo")
  expect tab.count(css(".padlock")) == 0 and place_of(tab, :oven).starts_with("row 1, column 1")
  tab.focus(piece(:oven))
  for _ in 0..2 { tab.press("ctrl+z") }
  tab.press("backspace")
  expect kitchen_in(tab).is_empty() and tab.is_disabled("Undo")
}

test "removing a unit that a step uses is refused, naming the first such step" {
  tab = open_draft(beans_on_toast())
  (label, step) = each(("cupboard", 1), ("fridge", 2))
  tab.click(label)
  expect tab.is_visible("The {label} can't be removed while step {step} uses it.")
  expect kitchen_in(tab).size == 3 and tab.is_disabled("Undo")
}

test "the back door is tapped, dragged and keyed along the outer wall, and nowhere else" {
  tab = open_draft(beans_on_toast())
  tab.click("back door")
  click_cell(tab, 5, 2)
  expect place_of(tab, :back_door) == "row 2, column 5, facing west, hinge on the left"
  expect tab.is_disabled("Fix in place") and tab.is_disabled("Turn")
  for (x, y) in [(1, 4), (2, 4), (0, 4), (2, 2)] {
    drag_to(tab, :back_door, x, y)
    expect place_of(tab, :back_door) == "row 4, column 1, facing north, hinge on the left"
  }

  for key in ["left", "up", "f"] { tab.press(key) }
  expect place_of(tab, :back_door) == "row 2, column 0, facing east, hinge on the right"
  tab.press("backspace")
  tab.press_in(piece(:back_door), "enter")
  expect place_of(tab, :back_door) == "row 0, column 2, facing south, hinge on the left"
}

test "the designer can move the cat, but not free it" {
  tab = open_draft(beans_on_toast())
  tab.click("cat")
  tab.press_in(piece(:cat), "enter")
  for key in ["down", "x"] { tab.press(key) }
  expect place_of(tab, :cat) == "row 2, column 2"
  expect tab.attribute("Fix in place", "aria-pressed") == "true"
}

test "a spell of typing in the title is one edit, and is saved as it's typed" {
  tab = open_draft(beans_on_toast())
  for title in ["C", "Cr", "Crêpes"] { tab.type("Title", title) }
  tab.click("Units")
  tab.type("Title", "Crêpes for six")
  tab.click("Undo")
  expect tab.value("Title") == "Crêpes"
  tab.click("Undo")
  expect tab.value("Title") == "Beans on Toast" and tab.is_disabled("Undo")
  tab.type("Title", "Waffles")
  tab.reload()
  expect tab.value("Title") == "Waffles"
}

test "typing whose first key leaves the title as it was is still an edit of its own" {
  tab = open_with_hints(7)
  start_draft(tab, "from Sunday Roast")
  tab.press_in(piece(:oven), "f")
  tab.focus("Title")
  for key in ["home", "shift+right", "S", "u", "p", "e", "r", "space", "S"] { tab.press(key) }
  expect tab.value("Title") == "Super Sunday Roast"
  tab.click("Undo")
  expect tab.value("Title") == "Sunday Roast" and place_of(tab, :oven).ends_with("on the left")
  tab.click("Undo")
  expect place_of(tab, :oven).ends_with("on the right") and tab.is_disabled("Undo")
}

test "typing that changes the title and then changes it back is still one edit" {
  tab = open_draft(beans_on_toast())
  tab.click("oven")
  tab.focus("Title")
  for key in ["end", "x", "backspace"] { tab.press(key) }
  tab.click("Undo")
  expect tab.value("Title") == "Beans on Toast" and place_of(tab, :oven) == "in the delivery"
  tab.click("Undo")
  expect tab.count(piece(:oven)) == 0 and tab.is_disabled("Undo")
}

test "typing that goes on after another tab's edit can be undone, as far as that edit" {
  tab = open_draft(beans_on_toast())
  tab.type("Title", "Beans")
  var saved = saved_in(tab)
  saved.draft = Design { ..beans_on_toast(), title: "Toast" }
  tab.store(:local, "every-door", json.encode(saved))
  expect tab.is_focused("Title") and tab.is_disabled("Undo")
  tab.type("Title", "Toast for two")
  tab.click("Undo")
  expect tab.value("Title") == "Toast" and tab.is_disabled("Undo")
}

// A finger can edit the kitchen while the title keeps the focus, so only `leave` and Undo and Redo
// take it away.
type Deed = same_title | new_title | other_edit | leave | undo | redo
type Deeds = List<Deed> where it.size <= 12

// The title, and whether there's an oven.
fn version_in(tab: BrowserTab) -> (Text, Bool) {
  (tab.value("Title"), tab.count(piece(:oven)) == 1)
}

test "Undo and Redo go through each edit, and each spell of typing that changed the title" (
  deeds: Deeds,
) {
  set_time_limit(120s)
  tab = open_draft(Design { ..beans_on_toast(), title: "a" })
  var versions: List<(Text, Bool)> = [version_in(tab)]
  var current = 0, has_spell_changed = false
  for index, deed in deeds {
    (title, has_oven) = copy versions[current]
    match deed {
      :same_title => tab.type("Title", title)
      :new_title => {
        letter = "bcdefghijklm"[index..index + 1]
        tab.type("Title", letter)
        if not has_spell_changed { current += 1 }
        versions = versions[..current] + [(Text(letter), has_oven)]
      }
      :other_edit => {
        tab.fire_event("oven", "click")
        current += 1
        versions = versions[..current] + [(title, not has_oven)]
      }
      :leave => tab.click("Units")
      :undo => {
        tab.press_in(piece(:hob), "ctrl+z")
        current = max(current - 1, 0)
      }
      :redo => {
        tab.press_in(piece(:hob), "ctrl+shift+z")
        current = min(current + 1, versions.size - 1)
      }
    }

    if deed != :same_title { has_spell_changed = deed == :new_title }
    expect version_in(tab) == versions[current]
    expect tab.is_enabled("Redo") == (current < versions.size - 1)
  }

  for version in reverse versions[..current] {
    tab.click("Undo")
    expect version_in(tab) == version
  }

  expect tab.is_disabled("Undo")
}
