// A page test can't see a colour, so test/buttons.py calls `photograph_buttons` and reads the
// pictures.
import json { Json }
import test_tabs { BrowserTab, css, open_blank_tab, wait }
import ./helpers { choose, start_draft }
import ./rules/helpers as layouts { beans_on_toast }
import ./save { Saved }

with test_tabs

// An enabled button, or something in one.
data Part { text: Text, box: List<F64> }
Part is Json

data Photo { name: Text, parts: List<Part> }
Photo is Json

type Album { tab: BrowserTab, mode: Text, photos: List<Photo> = [] }

// `scope` selects what's on top, since a dialog dims the buttons behind it.
fn Album.add(edit self, scope: Str) {
  wait(1s)
  name = "buttons-{@mode}-{@photos.size + 1}"
  @tab.screenshot(name)
  target = css("{scope} :is(button:enabled, button:enabled *):not(svg *)")
  texts = @tab.texts(target)
  var parts = List<Part>()
  for index, box in @tab.bounding_boxes(target) {
    parts.push(Part { text: texts[index], box: [box.x, box.y, box.width, box.height] })
  }

  expect parts.size == texts.size
  @photos.push(Photo { name, parts })
}

fn photograph_buttons(is_dark: Bool) -> Text {
  var saved = Saved {}
  saved.add(beans_on_toast())
  tab = open_blank_tab()
  tab.store(:local, "every-door", json.encode(saved))
  tab.resize(440, 900, pixel_ratio: 2.0)
  tab.set_dark_mode(is_dark)
  tab.set_reduced_motion(true)
  tab.visit("/")
  var album = Album { tab, mode: if is_dark { "dark" } else { "light" } }

  for _ in 0..2 { start_draft(tab, "blank") }
  album.add(".confirm")
  for label in ["Cancel", "Delete this dinner"] { tab.click(label) }
  album.add(".confirm")
  for label in ["Cancel", "Close"] { tab.click(label) }

  choose(tab, 3)
  tab.set_storage_full(true)
  tab.click("Hint")
  album.add("body > :not(.page)")
  json.encode(album.photos)
}
