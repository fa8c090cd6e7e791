import codec
import json
import test_tabs { BrowserTab, css, open_tab }
import ./helpers {
  choose, cook_quickly, delete_own, dinner_in, fit, kitchen_in, move_step_down, open_draft,
  open_with_hints, own_dinners_in, start_draft,
}
import ./rules/helpers as layouts { at, beans_on_toast }

import ./rules/unit { Kind }

with test_tabs

// Returns the link that's copied, without its site.
fn finish_and_copy(tab: BrowserTab) -> Text {
  for label in ["Finish", "Copy link"] { tab.click(label) }
  shown = tab.value("Link")
  expect tab.copied() == shown and shown.starts_with("http")
  tab.click("Done")
  "/#" + (shown.cut_text("/#").1 else panic("the link has no dinner"))
}

test "a friend plays a linked dinner, and its link later opens it with their progress" {
  set_time_limit(120s)
  address = finish_and_copy(open_draft(beans_on_toast()))
  tab = open_tab(address, browser: "friend")
  expect kitchen_in(tab) == ["in the delivery", "in the delivery", "row 1, column 1, facing south"]
  expect own_dinners_in(tab) == ["Beans on Toast: Not served yet"] and tab.address() == "/"
  fit(tab, at(:cupboard, 3, 3, facing: :west, hinge: :right))
  fit(tab, at(:fridge, 4, 1, facing: :west, hinge: :right))
  expect cook_quickly(tab)
    == "Dinner is served, in 17 paces! / The chef's kitchen takes 15. Match that for a star."
  expect own_dinners_in(tab) == ["Beans on Toast: 17 paces"]
  fit(tab, at(:fridge, 2, 1, hinge: :right))
  expect cook_quickly(tab)
    == "Dinner is served, in 13 paces! / That beats the chef's 15, and earns a star."

  kitchen = kitchen_in(tab)
  choose(tab, 2)
  tab.visit(address)
  expect kitchen_in(tab) == kitchen and own_dinners_in(tab) == ["Beans on Toast: 13 paces, starred"]
  choose(tab, 3)
  tab.reload()
  expect dinner_in(tab) == "Pancakes"
  for label in ["Menu", "Copy link"] { tab.click(label) }
  expect tab.value("Link").ends_with(address)
}

test "a reordered Sunday Roast is sent under an awkward title, and the original is as it was" {
  title = `Rôti & "pud" #2 <b>100%</b> 🍗`
  tab = open_with_hints(7)
  start_draft(tab, "from Sunday Roast")
  tab.click("back door")
  expect tab.is_visible("The back door can't be removed while step 3 uses it.")
  tab.click("Recipe")
  move_step_down(tab, 1, 2)
  expect cook_quickly(tab).starts_with("Dinner is served, in 26 paces!")
  tab.type("Title", title)

  friend = open_tab(finish_and_copy(tab), browser: "friend")
  expect dinner_in(friend) == title
  expect friend.texts(css(".piece.fixed .name")) == ["back door", "sink"]
  choose(tab, 7)
  expect cook_quickly(tab).starts_with("Dinner is served, in 27 paces!")
}

test "deleting the latest dinner opens the first of the ten, and not the one before it" {
  tab = open_tab("/")
  choose(tab, 3)
  tab.visit("/#dinner={code_of(beans_on_toast())}")
  delete_own(tab, 1)
  for _ in 0..2 {
    expect dinner_in(tab) == "Midnight Toast"
    expect tab.stored(:local, "every-door")
      == `{"latest":"toast","layouts":[],"best_paces":[],"own":[]}`
    tab.reload()
  }
}

test "deleting a dinner that isn't the latest leaves the latest open" {
  tab = open_tab("/#dinner={code_of(beans_on_toast())}")
  choose(tab, 3)
  delete_own(tab, 1)
  for _ in 0..2 {
    expect dinner_in(tab) == "Pancakes" and own_dinners_in(tab).is_empty()
    tab.reload()
  }
}

fn bad_codes() -> List<Text> {
  beans = beans_on_toast()
  code = code_of(beans)
  [
    code[..code.size / 2],
    code_of(beans.with_fitted(at(:fridge, 1, 3, facing: :east))),
    code_of(Design {
      ..beans,
      kinds: [Kind.fridge] + beans.kinds,
      fitted: [at(:fridge, 2, 1)] + beans.fitted,
    }),
    code_of(Design {
      ..beans,
      kinds: beans.kinds + [Kind.sink],
      fitted: beans.fitted + [at(:sink, 1000, 1)],
    }),
    codec.base64_url(json.encode(beans).replace(`"width":4`, `"width":8`)),
    code_of(Design { ..beans, title: "" }),
    code_of(Design { ..beans, steps: [] }),
  ]
}

test "a link that's cut off, or holds what Finish would refuse, says so and changes nothing" {
  refusal = "That link doesn't hold a dinner that can be served."
  address = "/#dinner={each(bad_codes())}"
  first = open_tab("/#dinner={code_of(beans_on_toast())}")
  start_draft(first, "blank")
  choose(first, 3)
  saved = first.stored(:local, "every-door")

  var tab = first
  if each(true, false) { tab = open_tab(address) } else { tab.visit(address) }
  expect tab.is_visible(refusal) and dinner_in(tab) == "Pancakes" and tab.address() == "/"
  expect tab.stored(:local, "every-door") == saved
  tab.visit("/#dinner={code_of(beans_on_toast())}")
  expect not tab.is_visible(refusal)
}
