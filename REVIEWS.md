# Reviews

The bugs below have been fixed, and so have the sides after a damaged job. README.md gives the other
points as known limits.

## 2027-01-09, of f9c81c3

I drove the built page in Chromium, and found two bugs. Neither is in the proved rules.

### Bugs, worst first

**1. On a phone, scrolling from the slider erases the offcut and changes the cuts.**

- Input: a fresh page, 390 px wide, with touch. Type an offcut of 300, so that the cuts are 300, 338
  and 134. Put a finger on the slider's track, a quarter of the way along, and swipe 200 px straight
  up, to scroll down to the turn.
- Right answer: the page scrolls, and the job stays as it was. She only scrolled, and the ticket
  empties the field when she moves the slider. On a phone the track spans the cut list, which she has
  to scroll past to reach the drawings, the elbows and the turn.
- What it did: it scrolled, and the cuts became 126, 338 and 308. The field was blank and the mark was
  gone. That was saved, with no message and no Undo. If she fits her 300 and then cuts the last piece
  as listed, the run is 174 mm too long. With no offcut, the same swipe turns 217, 338 and 217 into
  126, 338 and 308.
- This was with Chromium's emulated touch, and not a real phone. A swipe from 40 px higher changes
  nothing. A bare slider on an empty page moves in the same way.

**2. A damaged job can get an example's measurement in place of hers, with no warning.** It takes
damage that leaves the save as valid JSON, so it should be rare.

- Input: on a fresh page, type a room of 900, so that the cuts are 317, 338 and 317. In localStorage,
  under `stet-account/:unsent/pipe-corner.job`, change `"room"` to `"rooM"`. Reload.
- Right answer: a warning, and no cuts until she gives the room. README.md says that if what's saved
  is damaged the page says so, and doesn't put the examples in place of her measurements.
- What it did: it showed the example's room of 700, and cuts of 217, 338 and 217, with no warning. A
  save of `{}` gives the whole example job. Damage to the name `is_left` turned a job to the right
  from 116.6° clockwise to 116.6° counterclockwise, also with no warning.

### For the owner to decide

These are known gaps, or look deliberate, but each could cost her a piece of pipe.

- **A damaged choice changes the cuts without a word.** Choose the 90° elbow and an offcut of 300, for
  300, 216 and 366. Cut the saved choice short, and reload: it's 217, 338 and 217, for 45° elbows.
  That's a right list, but it won't match any piece that she has already cut.
- **The warning of a lost obstacle ends with any change to the obstacles, even one that's undone.** With
  Step (near 400, top 100 up) lost from a damaged save, add another obstacle and press Undo. The
  warning is gone, and the cuts of 217, 338 and 217 go through Step.
- **An overtaken Save of an obstacle loses the other tab's edit,** though that of an elbow doesn't. Open
  Step in two tabs. Save a near face of 350 in one, and then press Save in the other without changing
  anything. It's back at 400 in both, and the first cut goes from 106 to 156, with no warning.
- **The clearance stays at 10 for any pipe, and is all that covers the fittings' width.** A 110 mm pipe
  on the example job is offered 10 mm under a ceiling (bottom 215 up), where a fitting that stands
  out by more won't go. Only the field's hint says so.

### What I tried, and found right

- 500 generated jobs, against a separate model that tries every place, with exact fractions for the
  obstacles. The cuts, the reasons, the offcut's mark, the slider, and the copied list with its turn
  and tape mark all agreed. 265 had a route, and 132 used an offcut. About half of the routes were given
  an offcut within a millimeter of a slider's end or of a blocked stretch's edge.
- Odd digits, signs and spaces in the offcut and the angle, odd and repeated names, lengths of 100 m,
  and 200 obstacles, with which a step of the slider took 0.3 s.
- Dragging and keys across a blocked stretch, removing, restoring and editing the chosen elbow, an
  offcut in two tabs, a save that's cut short, full storage, and a killed browser.
- Arabic at 390 px, and A4 PDFs in both languages, one in dark mode and one with two warnings. The
  cuts and the turn were on the first sheet.

## 2027-01-09, of 3cabfd6

A second look at the same code, in Chromium, where the review above didn't go. I found two more bugs.
Each is near to one above, but is reached another way. Neither is in the proved rules.

### Bugs, worst first

**1. On a phone, a double tap on an obstacle's Save can erase the offcut and change the cuts.**

- Input: a fresh page, 390 by 844 px, with touch. Type an offcut of 100, so that the cuts are 100, 338
  and 334. Scroll 496 px down from the top, which leaves "Add an obstacle" 312 px down the screen. Add
  Step (near 400, top 100 up), and tap Save twice, 0.15 s apart.
- Right answer: what one tap gives, which is Step added, the same cuts and the first piece still
  marked. She only pressed Save, and the ticket empties the field when she moves the slider.
- What it did: the cuts became 156, 338 and 278, the field was blank and the mark was gone. That was
  saved. The only message was "Moved 145 mm toward A to clear Step.", which blames the obstacle, though
  her 100 clears it. If she fits her 100 and cuts the last piece as listed, the run is 56 mm short.
- It takes a scroll that puts the slider behind Save, here 478 to 510 px, and taps 0.3 s apart do it
  too. At the other positions that I tried, the second tap changed nothing. This was with emulated
  touch, and not a real phone.

**2. In a save from an early version, a damaged elbow is dropped with no warning.** It takes both
damage and a stock that she hasn't changed since that version, so it should be very rare.

- Input: on a fresh page, set `pipe-corner.stock` in localStorage, the early versions' key, to the text
  below, in which the first elbow's 30 has become 3. Reload.

      {"elbows":[{"angle":45.00,"socket":22,"center_to_mouth":3},{"angle":90.00,"socket":22,"center_to_mouth":39}]}

- Right answer: "Some of your saved elbows couldn’t be read", as the same text gets under today's key.
  README.md says that if what's saved is damaged, the page says so.
- What it did: the 45° elbow was gone, and the cuts were 333, 216 and 333 for 90° elbows, in place of
  217, 338 and 217, with no warning. With the text cut short, it only said "You have no elbows."

### For the owner to decide

- **After a damaged job, the sides go back to Left and Up, and look as if she had chosen them.** Choose
  Right and Down, for 126.9° clockwise. Cut the saved job short, and reload. The page asks for the
  measurements again and flags each number, but not the sides, and the warning goes at her first
  keystroke. With the same numbers typed in, it says 53.1° counterclockwise, which is half a turn out.
- **Undo for obstacles doesn't say what it took back, and can't itself be taken back.** It stays beside
  "Add an obstacle" while she does other things. Add Step, change the room and change it back, and
  press Undo. Step and its measurements are gone, and the cuts of 217, 338 and 217 go through it.
- **An elbow that's lost from a damaged save is said not to work.** Choose the 90° elbow, damage it in
  the saved stock, and reload. The cut list says that it "doesn’t work here", though it fits. The true
  warning is with the elbows, further down on a phone.

### What I tried, and found right

- 720 random steps through the fields, the slider, the dialogs and the elbows, with angles from 1° to
  90° and lengths from 0 to 100 m. Nothing panicked or drew a NaN, and the slider always matched the
  first cut. After every eighth step, the words, the fields and the drawings were the same as after a
  reload. I didn't check these cuts against a model, which the review above did.
- Changing the job in Arabic and going Back to English, with and without the browser's page cache, and
  waking a frozen tab. Nothing was stale, and Undo couldn't erase the other page's obstacle.
- Plain HTTP under a host's name, storage that's refused, and damage that comes while the page is open.
- Double clicks and double taps on Add, Save and Remove at six screen sizes, apart from bug 1.
- Home, End, Page Up and Page Down across a blocked stretch, typing in the middle of a number, and
  Arabic digits from a keyboard that composes them.
- High-contrast mode, the print layout with a dialog open, and Arabic at 320 px with a 60 m room.
