# Reviews

## 2027-01-09, of f9c81c3

I drove the built page in Chromium, and found two bugs. Neither is in the proved rules.

### Bugs, worst first

**1. On a phone, scrolling from the slider erases the offcut and changes the cuts.**

- Input: a fresh page, 390 px wide, with touch. Type an offcut of 300, so that the cuts are 300, 338
  and 134. Put a finger on the slider's track, a quarter of the way along, and swipe 200 px straight
  up, to scroll down to the turn.
- Right answer: the page scrolls, and the job stays as it was. She only scrolled, and the ticket
  empties the field when she moves the slider. On a phone the track spans the cut list, which she has
  to scroll past to reach the drawings, the elbows and the turn.
- What it did: it scrolled, and the cuts became 126, 338 and 308. The field was blank and the mark was
  gone. That was saved, with no message and no Undo. If she fits her 300 and then cuts the last piece
  as listed, the run is 174 mm too long. With no offcut, the same swipe turns 217, 338 and 217 into
  126, 338 and 308.
- This was with Chromium's emulated touch, and not a real phone. A swipe from 40 px higher changes
  nothing. A bare slider on an empty page moves in the same way.

**2. A damaged job can get an example's measurement in place of hers, with no warning.** It takes
damage that leaves the save as valid JSON, so it should be rare.

- Input: on a fresh page, type a room of 900, so that the cuts are 317, 338 and 317. In localStorage,
  under `stet-account/:unsent/pipe-corner.job`, change `"room"` to `"rooM"`. Reload.
- Right answer: a warning, and no cuts until she gives the room. README.md says that if what's saved
  is damaged the page says so, and doesn't put the examples in place of her measurements.
- What it did: it showed the example's room of 700, and cuts of 217, 338 and 217, with no warning. A
  save of `{}` gives the whole example job. Damage to the name `is_left` turned a job to the right
  from 116.6° clockwise to 116.6° counterclockwise, also with no warning.

### For the owner to decide

These are known gaps, or look deliberate, but each could cost her a piece of pipe.

- **A damaged choice changes the cuts without a word.** Choose the 90° elbow and an offcut of 300, for
  300, 216 and 366. Cut the saved choice short, and reload: it's 217, 338 and 217, for 45° elbows.
  That's a right list, but it won't match any piece that she has already cut.
- **The warning of a lost obstacle ends with any change to the obstacles, even one that's undone.** With
  Step (near 400, top 100 up) lost from a damaged save, add another obstacle and press Undo. The
  warning is gone, and the cuts of 217, 338 and 217 go through Step.
- **An overtaken Save of an obstacle loses the other tab's edit,** though that of an elbow doesn't. Open
  Step in two tabs. Save a near face of 350 in one, and then press Save in the other without changing
  anything. It's back at 400 in both, and the first cut goes from 106 to 156, with no warning.
- **The clearance stays at 10 for any pipe, and is all that covers the fittings' width.** A 110 mm pipe
  on the example job is offered 10 mm under a ceiling (bottom 215 up), where a fitting that stands
  out by more won't go. Only the field's hint says so.

### What I tried, and found right

- 500 generated jobs, against a separate model that tries every place, with exact fractions for the
  obstacles. The cuts, the reasons, the offcut's mark, the slider, and the copied list with its turn
  and tape mark all agreed. 265 had a route, and 132 used an offcut. About half of the routes were given
  an offcut within a millimeter of a slider's end or of a blocked stretch's edge.
- Odd digits, signs and spaces in the offcut and the angle, odd and repeated names, lengths of 100 m,
  and 200 obstacles, with which a step of the slider took 0.3 s.
- Dragging and keys across a blocked stretch, removing, restoring and editing the chosen elbow, an
  offcut in two tabs, a save that's cut short, full storage, and a killed browser.
- Arabic at 390 px, and A4 PDFs in both languages, one in dark mode and one with two warnings. The
  cuts and the turn were on the first sheet.
