import json
import test_tabs { BrowserTab, css, open_tab, wait }
import ./helpers {
  choose, cook_quickly, dinner_in, fit_first_kitchen, kinds_of_junk, kitchen_in, open_kitchen,
  open_with, piece, place_of, save_of, saved_in, take_every_hint,
}
import ./rules/grid { Direction }
import ./rules/helpers as layouts

with test_tabs

test "each kitchen is kept as it was left, through a change of dinner and a reload" {
  tab = open_tab("/")
  fit_first_kitchen(tab)
  choose(tab, 3)
  tab.press_in(piece(:hob), "enter")
  tab.reload()
  expect tab.texts(css("h2")) == ["Pancakes"] and place_of(tab, :hob).starts_with("row 1, column 2")
  choose(tab, 1)
  expect place_of(tab, :cupboard) == "row 1, column 4, facing south, hinge on the right"
  expect place_of(tab, :fridge).ends_with("hinge on the right")
}

test "the menu shows the fewest paces, and a star only for matching the chef" {
  tab = open_with(`{"best_paces":[["toast",14],["souffle",9],["pancakes",8]]}`)
  fit_first_kitchen(tab)
  _ = cook_quickly(tab)
  choose(tab, 4)
  _ = cook_quickly(tab)
  expect tab.texts(css(".tally")) == ["3/10"]
  tab.click("Menu")
  expect tab.texts(css(".choice small"))[..4]
    == ["12 paces", "9 paces", "8 paces", "Not served yet"]
  expect tab.texts(css("[data-medal=starred] strong")) == ["1. Midnight Toast", "3. Pancakes"]
}

test "a slower dinner doesn't replace a quicker one" {
  tab = open_with(`{"best_paces":[["toast",11]]}`)
  fit_first_kitchen(tab)
  _ = cook_quickly(tab)
  tab.click("Menu")
  expect tab.texts(css(".choice small"))[0] == "11 paces"
}

test "a saved count below 1 is no score, and a real dinner takes its place" {
  tab = open_with(`{"best_paces":[["toast",-4],["souffle",9],["pancakes",0]]}`)
  expect tab.texts(css(".tally")) == ["1/10"]
  tab.click("Menu")
  expect tab.texts(css(".choice small"))[..3] == ["Not served yet", "9 paces", "Not served yet"]
  expect tab.count(css("[data-medal=starred]")) == 0
  tab.click("Close")
  take_every_hint(tab)
  _ = cook_quickly(tab)
  tab.click("Menu")
  expect tab.texts(css("[data-medal=starred] :is(strong, small)"))
    == ["1. Midnight Toast", "12 paces"]
}

test "leaving in the middle of a dinner gives neither dish the credit" {
  tab = open_tab("/")
  fit_first_kitchen(tab)
  tab.click("Cook")
  choose(tab, 2)
  wait(20s)
  expect tab.texts(css(".tally")) == ["0/10"] and tab.count(css(".report")) == 0
}

test "two tabs keep each other's kitchens" {
  (first, second) = (open_tab("/"), open_tab("/"))
  choose(second, 2)
  fit_first_kitchen(first)
  second.press_in(piece(:oven), "enter")
  choose(first, 2)
  choose(second, 1)
  expect place_of(first, :oven).starts_with("row 1, column 2")
  expect place_of(second, :cupboard).starts_with("row 1, column 4")
}

test "a move in one tab doesn't wipe out what another has fitted for the same dinner" {
  (first, second) = (open_tab("/"), open_tab("/"))
  first.press_in(piece(:cupboard), "enter")
  second.press_in(piece(:fridge), "f")
  first.reload()
  expect place_of(first, :cupboard).starts_with("row 1, column 2")
  expect place_of(first, :fridge).ends_with("hinge on the right")
}

test "a tab that missed a save doesn't wipe it out with its next move" {
  tab = open_tab("/")
  tab.hide()
  fitted = save_of(:toast, [layouts.at(:cupboard, 4, 1, hinge: :right)])
  tab.store(:local, "every-door", fitted, is_heard: false)
  tab.show()
  tab.press_in(piece(:fridge), "f")
  expect place_of(tab, :cupboard) == "row 1, column 4, facing south, hinge on the right"
  shown = kitchen_in(tab)
  tab.reload()
  expect kitchen_in(tab) == shown
}

type Deed =
  | fit
  | flip
  | nudge
  | turn_fridge
  | send_back
  | hint
  | undo
  | redo
  | start_over
  | cook
  | swap_dinner
  | reload

data Turn { is_second: Bool, deed: Deed }
type Turns = List<Turn> where it.size <= 12

fn perform(tab: BrowserTab, deed: Deed) {
  is_toast = dinner_in(tab) == "Midnight Toast"
  delivered = piece(if is_toast { :cupboard } else { :oven })
  match deed {
    :fit => tab.press_in(delivered, "enter")
    :flip => tab.press_in(piece(:fridge), "f")
    :nudge => tab.press_in(delivered, "down")
    :turn_fridge => tab.press_in(piece(:fridge), "r")
    :send_back => tab.press_in(delivered, "backspace")
    :hint => if tab.is_enabled("Hint") { tab.click("Hint") }
    :undo => tab.press("ctrl+z")
    :redo => tab.press("ctrl+shift+z")
    :start_over => if tab.is_enabled("Start over") { tab.click("Start over") }
    :cook => _ = cook_quickly(tab)
    :swap_dinner => choose(tab, if is_toast { 2 } else { 1 })
    :reload => tab.reload()
  }
}

// These are only right for the kitchen that they came from.
fn undo_redo_and_report(tab: BrowserTab) -> (Bool, Bool, Bool) {
  (tab.is_enabled("Undo"), tab.is_enabled("Redo"), tab.count(css(".report")) > 0)
}

test "whatever two tabs do, each dinner has one kitchen, as it was last changed" (turns: Turns) {
  set_time_limit(120s)
  tabs = [open_tab("/"), open_tab("/")]
  var kitchens = Map<Text, List<Text>>()
  for turn in turns {
    (tab, other) = if turn.is_second { (tabs[1], tabs[0]) } else { (tabs[0], tabs[1]) }
    (others_kitchen, others_extras) = (kitchen_in(other), undo_redo_and_report(other))
    perform(tab, turn.deed)
    if turn.deed is not :cook | :swap_dinner | :reload {
      kitchens[dinner_in(tab)] = kitchen_in(tab)
    }

    for it in tabs {
      if kitchens.get(dinner_in(it)) is some(latest) { expect kitchen_in(it) == latest }
    }

    expect undo_redo_and_report(other)
      == if kitchen_in(other) == others_kitchen { others_extras } else { (false, false, false) }
  }
}

// What another tab may save while this one is asleep on Midnight Toast.
type News = this_kitchen | other_kitchen | other_dinner | all_cleared

fn miss(tab: BrowserTab, news: News) {
  var saved = saved_in(tab)
  match news {
    :this_kitchen => saved.layouts[:toast] = [layouts.at(:cupboard, 2, 2)]
    :other_kitchen => saved.layouts[:souffle] = [layouts.at(:oven, 3, 1)]
    :other_dinner => saved.latest = :pancakes
    :all_cleared => return tab.store(:local, "every-door", none, is_heard: false)
  }

  tab.store(:local, "every-door", json.encode(saved), is_heard: false)
}

// It has something to undo and redo, and either serves dinner or has a hint left.
fn open_part_way(browser: Str, undos: Int) -> BrowserTab {
  tab = open_tab("/", browser: browser)
  fit_first_kitchen(tab)
  tab.press("f")
  for _ in 0..undos { tab.press("ctrl+z") }
  tab
}

// The twin is in another browser, where nothing is missed.
test "whatever a tab missed and does next, it keeps that save, and shows what a reload would" {
  set_time_limit(120s)
  (news, deed) = (each(News.all), each(Deed.all))
  undos = if deed == :hint { 2 } else { 1 }
  (tab, twin) = (open_part_way("tab", undos), open_part_way("twin", undos))
  miss(tab, news)
  missed = saved_in(tab).layouts
  for it in [tab, twin] { perform(it, deed) }

  expect saved_in(tab).layouts.get(:souffle) == missed.get(:souffle)
  if news is :this_kitchen | :all_cleared {
    expect saved_in(tab).layouts == missed and undo_redo_and_report(tab) == (false, false, false)
  } else {
    expect saved_in(tab).layouts.get(:toast) == saved_in(twin).layouts.get(:toast)
    expect undo_redo_and_report(tab) == undo_redo_and_report(twin)
  }

  // Cooking isn't a move, so it leaves the other tab's dinner as the one to open.
  if deed == :cook and news == :other_dinner { return }
  shown = (dinner_in(tab), kitchen_in(tab))
  tab.reload()
  expect (dinner_in(tab), kitchen_in(tab)) == shown
}

test "after a move, a reload opens this tab's dinner, though another tab has chosen one since" {
  tab = open_tab("/")
  saved = save_of(:toast, each([], [layouts.at(:cupboard, 2, 2)]))
  elsewhere = saved.replace(`"latest":"toast"`, `"latest":"soup"`)
  tab.store(:local, "every-door", elsewhere, is_heard: each(true, false))
  tab.press_in(piece(:fridge), "f")
  shown = kitchen_in(tab)
  tab.reload()
  expect dinner_in(tab) == "Midnight Toast" and kitchen_in(tab) == shown
}

test "a tab that couldn't save keeps its kitchen on the screen, and off a save that it missed" {
  tab = open_tab("/")
  tab.set_storage_full(true)
  fit_first_kitchen(tab)
  tab.set_storage_full(false)
  missed = save_of(:toast, [layouts.at(:cupboard, 2, 2)])
  tab.store(:local, "every-door", missed, is_heard: false)
  tab.press_in(piece(:cupboard), "down")
  expect place_of(tab, :cupboard).starts_with("row 2, column 4")
  expect tab.stored(:local, "every-door") == missed
}

test "a saved unit that doesn't fit goes back to the tray, and damaged text is ignored" {
  overlapping = json.encode(Saved {
    layouts: Map.of([menu.Dish.toast], dish => (dish, [layouts.at(:cupboard, 3, 1)])),
  })

  tab = open_with(each(overlapping, `{"latest":"gruel"}`, "not JSON"))
  expect place_of(tab, :cupboard) == "in the delivery"
}

test "one kitchen that can't be read, or an unknown dinner, costs nothing else" {
  (latest, opened) = each(("souffle", "Cheese Soufflé"), ("gruel", "Midnight Toast"))
  tab = open_with(
    json.fill(
      `{"latest":?,"best_paces":[["toast",12],["souffle",8]],"layouts":[["toast",?],["souffle",[{"kind":"toaster","corner":{"x":2,"y":1}}]]]}`,
      Text(latest),
      [layouts.at(:cupboard, 4, 1)],
    )
  )
  expect dinner_in(tab) == opened
  if opened != "Cheese Soufflé" { choose(tab, 2) }
  expect kitchen_in(tab) == ["in the delivery", "in the delivery", "in the delivery"]
  expect_stars_and_cupboard(tab)

  choose(tab, 2)
  tab.press_in(piece(:oven), "enter")
  tab.reload()
  expect dinner_in(tab) == "Cheese Soufflé" and place_of(tab, :oven).starts_with("row 1, column 2")
  expect_stars_and_cupboard(tab)
}

fn expect_stars_and_cupboard(tab: BrowserTab) {
  expect tab.texts(css(".tally")) == ["2/10"]
  tab.click("Menu")
  expect tab.texts(css("[data-medal=starred] strong")) == ["1. Midnight Toast", "2. Cheese Soufflé"]
  tab.click(css(".menu li:nth-child(1) button"))
  expect place_of(tab, :cupboard).starts_with("row 1, column 4")
}

// The soufflé's entries are in the middle, so that there's something to lose on either side.
fn sound_save() -> Saved {
  dishes = [menu.Dish.toast, :souffle, :pancakes]
  Saved {
    latest: :pancakes,
    layouts: Map.of(dishes, dish => (dish, [layouts.at(:oven, 2, dish.number())])),
    best_paces: Map.of(dishes, dish => (dish, 20 + dish.number())),
  }
}

// Each piece of that save's text, with a ? where it's to be damaged, and the entry that it's in.
type Loss = latest | kitchen | score | all_kitchens | all_scores

fn weak_spots() -> List<(Text, Text, Loss)> {
  sound = sound_save()
  units = json.encode(sound.layouts[:souffle])
  [
    (`"latest":"pancakes"`, `"latest":?`, :latest),
    (json.encode(sound.layouts), "?", :all_kitchens),
    ("[\"souffle\",{units}]", "?", :kitchen),
    (`"souffle",[`, "?,[", :kitchen),
    (units, "?", :kitchen),
    (units, units.replace("]", ",?]"), :kitchen),
    (units, units.replace(`"oven"`, "?"), :kitchen),
    (`"y":2`, `"y":?`, :kitchen),
    (json.encode(sound.best_paces), "?", :all_scores),
    (`["souffle",22]`, "?", :score),
    (`"souffle",22`, "?,22", :score),
    (`"souffle",22`, `"souffle",?`, :score),
  ]
}

test "whatever is put in place of any part of a save, it costs only the entry that it's in" {
  set_time_limit(120s)
  (piece_of_text, damaged, loss) = each(weak_spots())
  junk = each(kinds_of_junk())
  var kept = sound_save()
  tab = open_with(json.encode(kept).replace(piece_of_text, damaged.replace("?", junk)))
  expect dinner_in(tab) == if loss == :latest { "Midnight Toast" } else { "Pancakes" }

  match loss {
    :latest => {}
    :kitchen => _ = kept.layouts.swap_remove(:souffle)
    :score => _ = kept.best_paces.swap_remove(:souffle)
    :all_kitchens => kept.layouts = Map()
    :all_scores => kept.best_paces = Map()
  }

  choose(tab, 4)
  expect saved_in(tab) == Saved { ..kept, latest: :soup }
}

test "a damaged save that comes while the page is open costs no more, and doesn't stop it saving" {
  tab = open_tab("/")
  damaged = `{"layouts":[["gruel",[]]],"best_paces":[["gruel",3],["toast",12]]}`
  tab.store(:local, "every-door", damaged, is_heard: each(true, false))
  fit_first_kitchen(tab)
  tab.reload()
  expect place_of(tab, :cupboard).starts_with("row 1, column 4")
  expect tab.texts(css(".tally")) == ["1/10"]
}

test "text that can't be read at all is set aside" {
  text =
    each("not JSON", `{"latest":"souffle","best_paces":[["toast",12]`, `[["toast",12]]`, "null")
  tab = open_with(text)
  expect dinner_in(tab) == "Midnight Toast" and tab.texts(css(".tally")) == ["0/10"]
  choose(tab, 2)
  expect tab.stored(:local, "every-door.unread") == text
}

test "a wide unit that was saved at the limit of the coordinates goes back to the tray" {
  (x, y) = (each(-1000, 3, 1000), each(-1000, 1000))
  tab = open_kitchen(:cake, [layouts.at(:larder, x, y, facing: each(Direction.all))])
  expect place_of(tab, :larder) == "in the delivery"
}

test "a kitchen that couldn't be saved outlasts another tab's save" {
  tab = open_tab("/")
  tab.set_storage_full(true)
  fit_first_kitchen(tab)
  tab.store(:local, "every-door", `{"latest":"souffle"}`)
  expect place_of(tab, :cupboard).starts_with("row 1, column 4") and tab.is_enabled("Undo")
}

test "the game can be played while the storage is full" {
  tab = open_tab("/")
  tab.set_storage_full(true)
  fit_first_kitchen(tab)
  expect cook_quickly(tab).starts_with("Dinner is served")
}
