# Pipe Around the Corner

This is a calculator for a plumber who has to join two parallel pipes, A and B, that miss each other
both sideways and vertically. That's called a rolling offset, and it takes two elbows and three pieces
of pipe. You give the page your measurements and your elbows, and it tells you how long to cut each
piece and how far to rotate the first elbow.

```
                     ┌─── last piece ─── B
                middle piece
A ─── first piece ───┘
├───────────────── room ─────────────────┤
```

It's a web page with no server, in English and Arabic, and it keeps your work in the browser.

## Starting it

Run `stet run --watch` in this folder, and open http://127.0.0.1:8080. To publish the page, run
`stet release` and copy site/dist to any folder of a static host. It doesn't open from a file.

## Doing a job

All lengths are in whole millimeters. Stand at A, look toward B, and measure these:

- **The two offsets** go from A's center line to B's, one sideways and one up or down.
- **The room** is the distance along the run that the new pipe has to span. If there are couplings at
  A and B, measure to the bottom of their sockets, and enter that depth as the coupling socket.
- **The bare pipe** is the space that your welding or pressing tool needs between fittings.
- **An elbow** has an angle, a socket depth, and a length from its center to its mouth. The center is
  where its two pipes' center lines meet. A pipe stops short of the center by that length less the
  socket's depth, which is called the *allowance*. The five elbows that the page starts with are
  examples, so measure your own.

### An example

B is 300 to the right of A and 400 above it, and there's 1201 of room. Your 45° elbows have sockets
that are 25 deep, and measure 40 from center to mouth. Start from a fresh page.

1. Enter a sideways offset of 300, and press Right.
2. Enter a vertical offset of 400, and leave Up pressed.
3. Enter a room of 1201. Leave the coupling socket at 22, the bare pipe at 0 and the diameter at 32.
4. Press Add an elbow, enter 45, 25 and 40, and press Save. It fits, so it becomes your choice.
5. Read the cut list and the turn, or press Copy the list, which gives this:

```
Right 300 mm, Up 400 mm, in 1201 mm of room
For two 45° elbows (Socket 25 · center to mouth 40)
1. A to the first elbow: 335 mm
2. Between the elbows: 677 mm
3. Second elbow to B: 336 mm
Rotate the first elbow from the top, looking from A: 36.9° clockwise
Tape mark: 10.5 mm around the pipe from its top, for an outside diameter of 32 mm
```

The *true offset*, straight from one center line to the other, is 500. At 45°, the *travel* from one
elbow's center to the other's is 707, and the *advance*, which is how far that goes along the run, is
500. Each allowance is 15, so the middle piece is 707 less two of them. The straight pieces share the
other 701 of room, as 350 and 351, and each loses one allowance.

The page also draws the route from the top, the side and the corner, with the two right triangles that
solve it. You can turn the corner view, add obstacles, slide the offset along the run, use an offcut
as a straight piece, and print the list.

## The rules

### Measurements

- Lengths go up to 100 m, and angles from 1° to 90°.
- Digits can be Western, Arabic or Persian. An angle's decimal mark can be a point or either comma,
  but a length with any of those is refused.
- A fresh page starts with Left and Up, a bare pipe of 0 and a clearance of 10. There's no route until
  both sides are chosen, even for an offset of 0.

### The cuts and the turn

- The true offset, the travel and the advance are each rounded to the nearest millimeter, and the
  other rules are about these rounded lengths.
- Each cut and its allowances add up to its center-to-center distance. The two straight distances and
  the advance add up to the room, and the total is all of the pipe.
- Each piece is long enough to fill the sockets at its ends, including any coupling's, and still show
  the bare pipe. If that's 0, sockets may touch. The room that an elbow needs, the slider's ends and
  the reasons all count the bare pipe, and above 0 the copied list and the printout give it.
- The tape mark is the turn, measured around the pipe, to the nearest half millimeter. The copied list
  gives it with its diameter. The page says how far each millimeter that it's off moves the second
  elbow, and to check against B before you fix the joint. That figure is twice the true offset as
  shown, divided by the diameter, to the nearest millimeter, with a half going up. With no diameter,
  all of this is left out.

### Elbows

- Both elbows of a route are of one kind. Your list has each kind once, and goes by angle, then by
  socket, and then by center to mouth, each from the smallest.
- An elbow *fits* if the pipes are out of line, the route fits the room, and each piece is long
  enough. It *works*, and is offered, if the offset can also be slid clear of the obstacles.
- A rejected elbow gets every reason that's true, once, and no other. If the pipes are in line, that's
  the only reason given.
- An elbow is called blocked only if it fits but doesn't work. The page names each obstacle that alone
  rules out every place, or, if none does, each that rules out any, in the order you added them.
- The page uses the elbow that you chose. Until you choose, or while your choice doesn't work, it uses
  the working elbow that's nearest to 45°, or the one that's listed first of two that are equally near.
- A new elbow becomes your choice as it's added, if it works for the job on the page. Otherwise your
  choice stays.

### Obstacles

- An obstacle is a box that's square to the run, with a name and six faces. Near and far are measured
  from A, and the others from A's center line, each with its side, so nothing takes a minus sign.
  Where a face is blank, the box has no end that way. You can have any number of them.
- A blank or repeated name, six blank faces and faces in the wrong order are refused. Two names are
  the same if they differ only in capitals, or in spaces at their ends.
- Each box is grown on every side by the clearance plus half the pipe's diameter, rounded up. The route
  *hits* it if its center line, by the lengths shown, goes inside. Touching is clear. With any
  obstacle, there's no route until the clearance and the diameter can be read.
- For pipes that are in line, the notice names any obstacle that the straight pipe hits.
- The copied list and the printout give the obstacles and the clearance.
- Undo, above their list, takes back additions, edits and removals one at a time. It lasts until you
  reload, or another tab changes the obstacles.

### The slider

- A *place* is a first cut that the slider allows. The offset is centered to within a millimeter until
  you slide it. Then the first cut is as near to where you slid it as the sockets and the bare pipe
  allow. A slide carries over to new measurements, until you press Center it.
- If the offset would hit something there, it's moved to the nearest clear place, toward A on a tie,
  and the page says how far and to clear what.
- The slider shows its blocked stretches, and only the arrow keys jump over them.

### An offcut

- An offcut is pipe that you already have. Type its length beside the slider, and choose the first
  piece or the last. That piece is exactly that long, and the other straight piece takes up the
  difference. It's marked "Offcut: no cut needed" in the cut list, the copied list and the printout,
  and still counts in the total.
- It's read as the other lengths are, and spaces alone count as blank.
- It isn't used if it can't be read, or would leave a socket unfilled, leave too little bare pipe, or
  put the pipe through an obstacle. Nothing is then marked, and the cuts are as if the field were
  blank. It stays in its field, which says why on the screen alone, and is used as soon as the job
  allows. The page doesn't trim it, or look for another elbow that would take it.
- It stays as the measurements or the elbow change. Moving the slider or pressing Center it empties
  the field. If you empty it yourself, the offset goes back to where it was centered or slid to. The
  choice of first or last piece stays either way.

### The drawings

- The triangle across the run is seen from A, and marks A, B and the turn.
- Obstacles are drawn in the top, side and corner views, behind the pipe, and at their own size without
  the clearance. A side with no end has no outline of its own. More than a fifth of the drawn route
  away from the pipe, an obstacle is cut off or drawn at the edge, and the drawing says so.
- A name of over 24 letters is shortened there, and names that find no room go in rows below.

### On a phone

- The cut list comes straight after the measurements and the obstacles.
- A touch that scrolls the page leaves the job as it was, even if it starts on the slider. A finger
  moves the offset only by dragging sideways, so a tap on the track does nothing. A click of the mouse
  there still moves it.
- Two taps on a button that closes a dialog do just what one does. For half a second, a tap or a click
  where that button was is ignored.

### Saving

- The page saves your measurements, elbows and obstacles, and your choice of elbow, slide and offcut.
- There's one job, which all tabs share, so measuring a second replaces the first. A Save of an elbow
  that another tab has overtaken may keep both versions of it, which loses nothing.
- A sound save from an older version opens with no warning. It gets a bare pipe of 0, a clearance of
  10, no obstacles and no offcut, where it had none of its own.
- Damage is treated alike whichever version saved it, and the examples never take the place of your
  measurements or your elbows.
- **Measurements** are damaged if they can't be read, lack something that every version has saved,
  hold a name that none has, or have a clearance but no bare pipe. The page then says so, blanks the
  fields and leaves both sides unchosen. Each pair says "Choose one." until you do, through typing
  and reloads. A side that's saved as `null` is just unchosen, so it's asked for with no warning.
- **An elbow or an obstacle** that can't be read is dropped, and the others are kept. The page warns
  you until you next change that list, and a Save that changes nothing isn't a change. The warning of a
  lost obstacle is beside the cuts, in the copied list and on the printout.
- **A damaged choice** of elbow, slide or offcut is dropped without a word, since the cuts are right
  without it.

## Known limits

The owner has chosen to leave these.

- Every rule measures along or from the pipe's center line, since the page doesn't know how wide a
  fitting is. Only the clearance allows for that, and it stays at 10 for any pipe until you change it.
- Damage that leaves a possible job, such as 900 turned into 800, can't be noticed.
- After a damaged choice is dropped, the new list may not match a piece that you've already cut.
- If the elbow that you chose is lost from a damaged save, the cut list says that it doesn't work. The
  true warning is with the elbows.
- The warning of a lost obstacle ends with any change to the obstacles, even one that you undo.
- Saving an obstacle that another tab has edited meanwhile loses that tab's edit.
- Undo for obstacles doesn't say what it took back, and has no redo.

The Arabic hasn't been read by a native speaker, and the trade's local words may differ. Stet's pages
are experimental, and this one has only been tried in Chromium.

## What's proved

`stet prove` proves these for every input. The proofs start from a job's numbers, and end at the
figures that the page is to show. Getting those numbers from the right fields or from a save, and
showing the figures, are only tested.

- **The lengths.** The true offset, the travel and the advance are the nearest millimeters to the
  exact answers, given the angle's sine and cosine. The cuts, the room and the total add up. No cut is
  zero or less, and no elbow comes nearer than the bare pipe to the other, to a coupling, or to A or B.
  Given a sine and a cosine, planning a route never overflows or crashes.
- **The sides.** There's no job until the form has both its sides, and the job has those sides.
- **The tape mark.** It's within a quarter of a millimeter of the turn, on every pipe, give or take a
  billionth for the arithmetic. The figure for how far a wrong mark moves the second elbow follows its
  rule.
- **The elbows.** An elbow is offered if, and only if, it works. A rejected one gets just its true
  reasons, with the right numbers, and a blocked one names at least one obstacle, by the rule. There's
  a route exactly when one of your elbows works. It's for your measurements, and has the elbow that you
  chose if that's in stock and works, and otherwise the working one nearest to 45°.
- **The slider.** Unless an offcut is used, the offset is centered, slid and moved by the rules. The
  page finds exactly which obstacles a first cut would hit, the next clear place in either direction,
  and whether a straight pipe would hit one.
- **The obstacles.** No route hits any obstacle in the list, wherever it's slid, and with or without
  an offcut.
- **The offcut.** A marked piece is the one that you chose, and is exactly the length that was read
  from the field. An offcut is used if, and only if, a clear place makes its piece that long. Otherwise
  the reason is true, with the right limit, or with just the obstacles that it would hit. It never
  costs you the route, or changes the elbow or the middle piece, and the elbows' reasons are worked out
  without it. With the field blank none is used, and one that isn't used changes no cut.
- **The lists.** The elbows are in order, with each kind once, and no two obstacles have the same name.
  Adding or removing an elbow leaves the others alone. Adding, editing or removing an obstacle leaves
  the others, in their order.

## What's only tested

`stet test` runs the tests, and needs Chromium.

- **The sines and cosines** are checked to a trillionth for every angle that can be entered. That
  they're in range is also checked on every call.
- **The turn,** and which way it goes, is tested by putting the pipe together from the words alone: the
  cuts, the elbow's sizes, the degrees as shown, and clockwise or counterclockwise. Tests read the
  copied list for generated jobs, and the page for eight. The pipe ends within 1 mm of B along the run.
  Across the run it's within 0.5 mm, plus 0.9 mm for each meter of true offset, since the turn is shown
  to a tenth of a degree. That the turn is from 0° to 180° is also checked on every call.
- **The tape mark as it's written** is tested by running a tape around the pipe, for generated jobs and
  diameters. It ends within a quarter of a millimeter of the point that faces B.
- **The slider's blocked stretches** are compared, for generated jobs, with a slow model that tries
  every place. So are the cuts, the obstacles that are named and the offcut's place.
- **The controls** have tests for reading what's typed, Undo, the arrow keys' jump, what empties the
  offcut's field, that "Step" and "step" are one name, and how the choice follows a new elbow, an edit
  or a removal. A button that's pressed by keyboard leaves something with the focus.
- **Saving** is tested with damaged saves and those of earlier versions, including that damage leaves
  the sides unchosen and that saved elbows are put in order. Generated jobs are read back as each
  version saved them, and with each name changed or lost. One job is read with each of its bytes
  changed in turn.
- **Touch** is tested as Chromium emulates it, and never on a real phone. Tests scroll from every
  control, and from the slider at several slants, and find that nothing saved has changed. They tap
  Save, Cancel and Remove twice in both dialogs, with each control behind that a scroll can put there.
- **What the page shows** is read back and compared with answers that were worked out separately,
  including the example above. In Arabic, tests read the cuts, the reasons, the rotation, the sums, the
  corner view's labels and the copied list, and every line has a translation.
- **The drawings** are tested for generated jobs. No measurement lies on the pipe in the top, side or
  corner view. Each obstacle is in the frame and named, no name lies on the pipe or another label, the
  pipe keeps at least two fifths of its size, and a face keeps its place against the fittings where the
  straight pieces are shortened.
- **The layout** shows every column of the sums from 360 px up, for lengths of up to four digits, as
  cards where the panel is narrow. At the width of A4, tests check what's on the printout and what's
  left off, that the longest numbers fit, and that the cuts and the turn end within one sheet.

Four things have only been tried by hand: where the sheets of paper break, that Print calls on the
browser to print, the message for a browser that refuses to copy, and that your work comes back after
the browser is killed.

## The code

The code is in site/src, and is written in Stet.

- The rules and their claims are in offset, elbow, obstacle, zone, places, offcut, route, stock and
  plan, which have no vars or views. zone works out what one obstacle blocks, with its lemmas in
  proofs/, and places finds what's left.
- entry reads the forms. saves holds what's saved and says when it's damaged, recovery makes what it
  can of a damaged save, and state says what each control does.
- words has the English, which site/catalogs translates, and summary puts a route into words.
- drawing/ turns a route into flat shapes and places their labels, and views/ has the markup.
- Most tests are beside the file that they check, and they share helpers.tests. The spec functions,
  slow_model.tests and the tests' own geometry repeat the code on purpose, so don't merge them with it.

The page uses Stet's look, icons, dialog, toasts, undo and data table. It leaves out extra/zoomable,
because a drag on the corner view turns it, and each drawing is already fitted to its frame. It leaves
out widgets/tabs, so that all the views can be seen and printed together. The slider is the browser's
own, since widgets/range_slider is for two thumbs.
