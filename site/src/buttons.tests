// A page test can't see a colour, so test/buttons.py calls `photograph_buttons` and reads the
// pictures.
import json { Json }
import test_tabs { BrowserTab, css, open_blank_tab, wait }
import ./helpers { choose, cook_quickly, fit_first_kitchen, piece, skip_to_the_end, start_draft }
import ./rules/helpers as layouts { beans_on_toast }
import ./save { Saved }

with test_tabs

// An enabled button, or something in one.
data Part { text: Text, box: List<F64> }
Part is Json

data Photo { name: Text, parts: List<Part> }
Photo is Json

type Album { tab: BrowserTab, mode: Text, photos: List<Photo> = [] }

// `scope` selects what's on top, since a dialog dims the buttons behind it.
fn Album.add(edit self, scope: Str) {
  wait(1s)
  name = "buttons-{@mode}-{@photos.size + 1}"
  @tab.screenshot(name)
  target = css("{scope} :is(button:enabled, button:enabled *):not(svg *)")
  texts = @tab.texts(target)
  var parts = List<Part>()
  for index, box in @tab.bounding_boxes(target) {
    parts.push(Part { text: texts[index], box: [box.x, box.y, box.width, box.height] })
  }

  expect parts.size == texts.size
  @photos.push(Photo { name, parts })
}

// One picture as it stands, and one with the pointer on each of these.
fn Album.add_with_hovers(edit self, scope: Str, targets: [Str]) {
  @add(scope)
  for target in targets {
    @tab.hover(target)
    @add(scope)
  }
}

// A step's number changes colour as dinner goes on, and again when it's pressed.
fn Album.add_a_dinner(edit self) {
  fit_first_kitchen(@tab)
  @tab.press("f")
  @tab.click("Step 1")
  @add_with_hovers("main", ["Cook"])
  @tab.click("Cook")
  @add(".page")
  expect skip_to_the_end(@tab).starts_with("Stopped at step 2")
  for number in 1..=2 {
    @tab.click("Step {number}")
    @add(".page")
  }

  @tab.press_in(piece(:fridge), "f")
  expect cook_quickly(@tab).starts_with("Dinner is served")
  @tab.hover("Cook again")
  @add(".page")
}

fn Album.add_the_menu(edit self) {
  for label in ["Menu", "Design a dinner"] { @tab.click(label) }
  @add_with_hovers(".menu", [css(".own .choice")])
  @tab.click("Delete this dinner")
  @add_with_hovers(".confirm", ["Delete"])
  for label in ["Cancel", "Copy link"] { @tab.click(label) }
  @add(".link-dialog")
  for label in ["Done", "Copy to the draft"] { @tab.click(label) }
}

fn Album.add_the_draft(edit self) {
  @add_with_hovers(".page", ["oven"])
  for label in ["Recipe", "Step 1"] { @tab.click(label) }
  @add_with_hovers(".page", [css("#step-1")])
  @tab.click("Edit step 1")
  @add(".step-form")
  @tab.click("Cancel")
  start_draft(@tab, "blank")
  @add_with_hovers(".confirm", ["Cancel"])
  for label in ["Cancel", "Close"] { @tab.click(label) }
}

fn Album.add_the_notices(edit self) {
  @tab.visit("/#dinner=junk")
  @add_with_hovers(".toasts", ["OK"])
  @tab.click("OK")
  choose(@tab, 3)
  @tab.set_storage_full(true)
  @tab.click("Hint")
  @add_with_hovers("#notices", ["Dismiss"])

  // A notice is moved into a dialog that opens, so as to stay on top.
  @tab.click("Menu")
  @add("#notices")
}

fn photograph_buttons(is_dark: Bool) -> Text {
  var saved = Saved {}
  saved.add(beans_on_toast())
  tab = open_blank_tab()
  tab.store(:local, "every-door", json.encode(saved))

  // It's narrow enough to have the steps' numbers, and so tall that no button is scrolled away.
  tab.resize(440, 1200, pixel_ratio: 2.0)
  tab.set_dark_mode(is_dark)
  tab.visit("/")
  var album = Album { tab, mode: if is_dark { "dark" } else { "light" } }
  album.add_a_dinner()
  album.add_the_menu()
  album.add_the_draft()
  album.add_the_notices()
  json.encode(album.photos)
}
