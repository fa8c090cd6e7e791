# Reviews

## 2027-01-09, after "Carry on from the step that went wrong"

I drove the page in Chromium by mouse, keys and emulated touch, on a desktop and on phones, in one window and in two. I tried odd titles, damaged and repeated links, deleting the open dinner, full storage, 200 dinners of one's own, and 1,200 random actions. I also cooked 6,491 random drafts, up to 7 by 7 with all twelve units, and compared them with a separate model of README.md's rules. Every verdict, blocked step, kind of trouble and count of paces agreed, carrying on always gave Cook's report, and none took more than 0.1 s to work out. The model didn't check which things are blamed.

I found no wrong verdict and no lost save. The bugs are all in the page.

### Bugs, worst first

1. **On a phone, a drag that follows a report puts the unit in the wrong cell.**
   - Input: at 360 by 700, take every hint in The Feast, flip the larder and cook. With the report showing, slide the drawers straight to the right, from the middle of row 4, column 2 to the middle of row 4, column 3.
   - Right: they land on row 4, column 3, where they were aimed. They do when there's no report. Mending a failed dinner is the game's main move.
   - Seen: the kitchen jumps in size under the finger as the drag begins, and they land on row 3, column 3. In a draft of The Feast with the oven flipped and Recipe showing, even a tap on the drawers that wobbles by 6 px moves them up a row.

2. **When another tab finishes the draft, this one opens Midnight Toast.**
   - Input: take every hint in Sunday Roast and start a draft from it. Open the draft in a second window too, and press Finish in the first.
   - Right: the second shows the finished dinner. README.md says that it "shows what a reload would".
   - Seen: it shows Midnight Toast, and reloading it shows the finished dinner. It happened six times out of six.

3. **One Undo can take back both the title and the edit before it.**
   - Input: take every hint in Sunday Roast, start a draft from it and flip the oven. Select the title's first S, and type "Super S" over it. Press Undo once.
   - Right: the title goes back, and the oven stays flipped. README.md says that a spell of typing in the title is one edit.
   - Seen: the oven's flip is undone too. Redo brings back both together.

4. **Choosing the dinner that's already open doesn't count as choosing it.**
   - Input: open The Feast in one tab, and choose Pancakes in another. In the first, choose The Feast from the menu, and reload.
   - Right: The Feast opens. README.md says that a reload opens the dinner that was last chosen, in any tab.
   - Seen: Pancakes opens.

5. **On a phone, a draft's step with eight doors can't be read with its arcs.**
   - Input: at 360 by 700, make a 5 by 5 draft with no walls and its doorway below column 4. Along row 1 from column 1, put the fridge, oven, cupboard and freezer, facing south. As (row, column), put the larder at (3, 4) facing west, the back door at (3, 0), the drawers at (4, 1) facing east, and the dishwasher at (5, 2) and hob at (5, 3) facing north. Hinge the cupboard right and the rest left. Both steps are at the hob. Step 1 opens the cupboard. Step 2 is "Serve everything, now", and opens the eight doors in the order given here. Under Recipe, cook and press step 2's number.
   - Right: all of the step shows, with arcs that can be made out, as the ticket and README.md say.
   - Seen: the step's last door is cut off until the card is scrolled, with or without the report. Under the report the whole room is 56 px wide.

6. **Three slight ones.**
   - Undo stops after 1,000 edits, though README.md says that it covers every edit since the draft was opened. Add an oven to a draft, flip the fridge 1,002 times and undo as far as it goes: the oven is still there.
   - The offer outlasts replacing the draft with one that's just the same, though README.md says that it goes. In Beans on Toast, take every hint and send the fridge back. Press "Copy to the draft", cook, and copy it again: "Carry on from step 2" stays.
   - A dinner of one pace is served "in 1 paces!". Try a 3 by 3 draft with its doorway below column 2, the drawers at (2, 1) and the hob at (2, 2), both facing south, and one step that uses them.

### For the owner to decide

- **Should a designed dinner earn a star with units left in the delivery?** Add a worktop that no step uses to Beans on Toast, fit it at row 3, column 1, and finish. A player who never fits it is served in 15 paces with a star, and the worktop is drawn on top of a plate. So a unit that a designer adds to crowd the room does nothing unless it's fixed, though the help says "Fit the whole delivery". In the draft the same kitchen is told "Finish now", and Finish then refuses it. None of the ten has such a unit.
- **Should the kitchen stay on the screen when a phone is on its side?** At 740 by 360 the page scrolls, and The Feast's room and its steps aren't in view together. README.md says "on a phone", and the tickets name only 360 by 700.

## 2027-01-09, a second look at the same code

I looked where the review above didn't, with the release build in Chromium. Its bugs are still open, and aren't repeated here.

- **Blame.** I cooked 5,786 random drafts in the page, and 5,076 of them stopped at a blocked walk. The things that were named, up to eight at once, the ties and the outlined units all agreed with a separate model of README.md's rules.
- **What can be read.** I measured the contrast of the text in each card and dialog, in light mode and in dark, and tried forced colours and screens from 320 by 568 to 1366 by 625.
- **Keys.** I designed and finished a dinner by keys alone. I also tried keys behind a dialog and in the middle of a drag or a dinner, Undo while a step is being dragged, and Japanese typed through an emulated input method.
- **Saves.** I tried storage that's forbidden, or fills up and is then freed, going Back to a page that missed a save, a link that arrives while a dialog is open, and 50 dinners of 7 by 7 with all twelve units.

I found no wrong verdict, no wrong blame, no panic and no lost save.

### Bugs, worst first

1. **In light mode, the buttons that delete a dinner and replace the draft are blank.**
   - Input: in light mode, press Menu, "Design a dinner" and "Start blank", and then all three again. Or press "Delete this dinner" under one of "Your dinners".
   - Right: the question offers "Cancel" and "Replace", or "Cancel" and "Delete", as it does in dark mode. Neither can be undone, so the player has to be able to read which button does it.
   - Seen: "Cancel", and beside it a button that looks empty. Its word is white on cream, at a contrast of 1.03 to 1, on a desktop and on a phone. It still works when it's pressed.

2. **The notice that saving failed covers Cook, and its Dismiss button can't be read.**
   - Input: at 360 by 700, open Pancakes, fill the site's storage, and take a hint. A browser that forbids storage shows the same notice.
   - Right: the player is told, and can see how to put the notice away and go on.
   - Seen: "Your changes couldn't be saved on this device." stays over Cook until its button is pressed. That button is blank in light mode, and black on dark grey in dark mode. At 1280 by 800 the notice covers Hint, Undo and Redo instead.

3. **In the draft, a step's arcs can stick, and then hide those of the blocked step.**
   - Input: take every hint in Sunday Roast, start a draft from it and flip the back door. Click Recipe, rest the mouse on step 1, and press the left arrow key to go to Units. Click Cook.
   - Right: it stops at step 3, and the oven's and the back door's arcs are lit. README.md says that after a failed dinner the floor shows the blocked step's arcs.
   - Seen: it stops at step 3, but step 1's fridge and sink are lit, and the oven's and the back door's arcs are dimmed. That outlasts moves and cooking again, until the mouse next passes over a step.

4. **Two slight ones.**
   - Of two steps that are just alike, the keys lose hold of the one that was moved. Give a draft three steps, with the first and the last the same. On step 1's handle press Space, Down, Down and Space. The order is right, but the focus is on step 2's handle and not step 3's.
   - "The drawers is fixed in place." Take every hint in Sunday Roast, start a draft from it, fix the drawers, finish, and pick them. Elsewhere they're "them" and "themselves".

Bug 5 of the review above is worse on a shorter phone. With its draft and report, the whole picture is 35 px high at 360 by 640, and 11 px at 375 by 553.

### For the owner to decide

- **Should tapping a tile fit a wide unit whichever way there's room?** In a new Birthday Cake, pick the larder and tap row 4, column 3. Just right of the tile's middle, it's fitted on columns 3 and 4. Just left of it, the page says "There's no room for the larder there." That's what a drag to the same spot would do, but the advice says to "choose a tile for it".
