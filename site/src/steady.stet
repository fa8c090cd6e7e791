// Keeps the kitchen still under the player's hand.
//
// A report or a line of advice may come or go while a unit is held, and the kitchen would grow or
// shrink to suit. But the player is aiming at the kitchen that they pressed. So from `hold` until
// `let_go`, which hand.stet calls, `Picture` keeps its size and its place on the screen. The change
// comes once they let go, and `keep_selection` stops that from picking another unit.
//
// The styles that this needs are all in site/steady.css.
import browser
import ./rules/unit { Kind }
import ./selection

// The picture's size on the screen, and how far the page is scrolled, in pixels.
data Framing { width: F64, height: F64, scrolled: F64 }

var framing: Framing? = none

// `press` is an event on the picture.
pub fn hold(press: PointerEvent) {
  @framing = Framing { width: press.width, height: press.height, scrolled: window.scroll_y }
}

pub fn let_go() { @framing = none }

// `least_height` is in pixels.
pub view Picture(least_height: F64, children: view(), ...svg) {
  <svg
    class.held={@framing is not none}
    style.min-height="{least_height}px"
    style.width={if @framing is some(framing) { "{framing.width}px" }}
    style.height={if @framing is some(framing) { "{framing.height}px" }}
    ...
  >
    children()
  </svg>

  // A page that gets shorter is scrolled back, which would move the picture. This unseen strut
  // keeps it long enough to stay where it is.
  if @framing is some(framing) {
    <div class="scroll-strut" style.top="{framing.scrolled}px"></div>
  }
}

// Each unit calls this on mousedown. A tap's mousedown comes after the finger has lifted, when the
// kitchen may have changed size. It mustn't give the focus to a unit that has only just come under
// that spot.
pub fn keep_selection(event: PointerEvent, under_pointer: Kind) {
  if selection.kind is some(picked) and picked != under_pointer { event.prevent_default() }
}
