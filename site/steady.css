/* Keeps the kitchen still while a unit is held. src/steady.stet explains it, and sets the sizes. */

/* A phone's layout would otherwise squeeze the picture below the height that it's held at. */
#board.held { flex: none; max-height: none }

/* An unseen strut from the top of the window to its foot, as the page was scrolled at the press.
   The page can't get shorter than that, so the browser has no need to scroll it back. */
.scroll-strut { position: absolute; width: 1px; height: 100dvh; visibility: hidden }
