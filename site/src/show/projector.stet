// Plays a film in real time.
import ./film { Film, Frame }

// It's none until a film is played, and then stays at the film's last frame.
pub var frame: Frame? = none

var is_skipping = false

pub fn play(reel: Film) {
  @is_skipping = Window.matches_media("(prefers-reduced-motion: reduce)")
  @frame = reel.frame_at(0.0)
  var seconds = 0.0, last_tick = await Window.next_frame()
  while seconds < reel.seconds() and not @is_skipping {
    @frame = reel.frame_at(seconds)
    tick = await Window.next_frame()

    // A hidden tab gets no frames, so a long gap counts as a short one.
    seconds += min(tick - last_tick, 250.0) / 1000.0
    last_tick = tick
  }

  @frame = reel.last()
}

pub fn skip() { @is_skipping = true }

pub fn clear() { @frame = none }
