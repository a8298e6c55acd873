# Pipe Around the Corner

A calculator for a rolling offset: two parallel pipes that miss each other both sideways and
vertically, joined by two elbows and three pieces of pipe. It's a web page with no server, in English
and Arabic, and it keeps your measurements, obstacles and elbows in the browser.

1. Stand at pipe A, look toward pipe B, and enter the two offsets, the room along the run and any
   bare pipe that your tool needs. With obstacles, it needs the clearance and the pipe's diameter too.
2. Add any obstacles that are in the way.
3. Enter your elbows. The five that it starts with are examples, so measure your own.
4. Choose one that fits, and read off the three cuts and how far to rotate the first elbow.

The page draws the route from the top, the side and the corner, and shows the two right triangles
that solve it. You can turn the corner view, slide the offset along the run, use an offcut as a
straight piece, and copy or print the list.

    stet run --watch    # serves it at http://127.0.0.1:8080
    stet prove
    stet test           # the page's tests need Chromium
    stet release        # writes site/dist, which works in any folder of a static host

It's written in Stet, whose pages are experimental, and has only been tried in Chromium.

## What the owner has decided

- **Bare pipe** is the space that your welding or pressing tool needs between fittings. Each of the
  three pieces is at least its sockets plus that long, with or without couplings. The room that an
  elbow needs, the slider's ends and the reasons all count it. It starts at 0, also in older saves.
  Above 0, the copied list and the printout give it.
- **The tape mark** is the turn, measured around the pipe, to the nearest half millimeter. The page
  says how far each millimeter that it's off moves the second elbow, and to check against B before
  you fix the joint. That figure is twice the true offset as shown, divided by the diameter, to the
  nearest millimeter, with a half going up. The copied list gives the mark and its diameter. With no
  diameter, all of this is left out.
- **A new elbow** becomes your choice as it's added, if it works for the job on the page. Otherwise
  your choice stays.
- **An obstacle** is a box square to the run, with a name of its own and six faces, in whole
  millimeters up to 100 m. Near and far are measured from A, and the others from A's center line,
  each with its side, so nothing takes a minus sign. Where a face is blank, the box has no end that
  way. A blank or repeated name, six blank faces and faces in the wrong order are refused.
- **The clearance** starts at 10. Each box is grown on every side by the clearance plus half the
  pipe's diameter, rounded up. The route *hits* it if its center line, by the lengths shown, goes
  inside. Touching is clear. With any obstacle, there's no route until both figures can be read.
- **A blocked elbow** is one that fits, but has no clear *place*, which is a first cut that the slider
  allows. It's rejected, naming each obstacle that alone rules out every place, or, if none does,
  each that rules out any, in the order you added them. An elbow that doesn't fit keeps just those
  reasons. For pipes in line, the notice names any obstacle that the straight pipe hits.
- **The offset is moved** if it would hit something where it's centered or slid to. It goes to the
  nearest clear place, toward A on a tie, and the page says how far and to clear what. The slider
  shows its blocked stretches, and its arrow keys jump over them.
- **Obstacles are shown** in the top, side and corner views, and are given with the clearance in the
  copied list and the printout. They're saved with the job, and older saves have none. If one can't
  be read, the others are kept, and there's a warning beside the cuts, in the copied list and on the
  printout, until you next change the obstacles.
- **An offcut** is typed beside the slider, for the first piece or the last, and is read as the other
  lengths are. That piece is exactly that long, and the other straight piece takes up the difference.
  It's marked "Offcut: no cut needed" in the cut list, the copied list and the printout, and still
  counts in the total. Text that can't be read is pointed out, and the cuts are as if it were blank.
- **The offcut stays** as the measurements or the elbow change. It's saved with the job, and older
  saves have none. Moving the slider or pressing Center it empties the field. If you empty it
  yourself, the offset goes back to where it was centered or slid to.
- **An offcut that won't do isn't used,** if it would leave a socket unfilled, leave too little bare
  pipe, or put the pipe through an obstacle. It stays in its field, which says why, nothing is marked,
  and the cuts are as if the field were blank. The page doesn't trim it, or look for another elbow that
  would take it. It's used as soon as the job allows.
- **A saved job is damaged** if it lacks something that every version has saved, or holds a name that
  none has. The page then says so and blanks the fields, whichever version saved it. A sound older
  save opens with no warning, with a bare pipe of 0 and a clearance of 10 where it had none. Damage
  that leaves a possible job, such as 900 turned into 800, can't be noticed.
- **After a damaged job, no side is chosen,** and each pair says "Choose one." There's no route until
  you've chosen both, even for an offset of 0, and that lasts through typing and reloads. A fresh page
  starts with Left and Up.
- **A damaged elbow** gets the same warning whichever version saved it, until you next change your
  elbows.
- **The triangle across the run** is seen from A, and marks A, B and the turn.
- **On a phone,** the cut list comes straight after the measurements and the obstacles.
- **A touch that scrolls the page** leaves the job as it was, even if it starts on the slider. A finger
  moves the offset only by dragging sideways, so **a tap on the track does nothing.** A click of the
  mouse there still moves it.
- **Two taps on a button that closes a dialog** do just what one does. For half a second, a tap or a
  click where that button was is ignored.
- **There's no limit on obstacles,** the pipe is drawn in front of them, and only the arrow keys jump a
  blocked stretch.
- **There's one job,** which all tabs share, so measuring a second replaces the first. A slide
  carries over, until you press Center it.
- **A Save that another tab has overtaken** may keep both versions of the elbow, which loses nothing.
- **The page needs a static host,** and doesn't open from a file.

## What the brief left open

- **An elbow has a third measurement,** from its center to its mouth, since the socket's depth alone
  doesn't say where the pipe stops. The *allowance* is that length less the socket's depth.
- **The room** is the distance along the run that the new pipe has to span. If there are couplings
  at A and B, it's measured to the bottom of their sockets, and the straight pieces have to fill
  those too.
- **Both elbows are of one kind,** with an angle from 1° to 90°. Lengths go up to 100 m.
- **Sockets may touch,** unless you ask for bare pipe.
- **Digits** can be Western, Arabic or Persian. An angle's decimal mark can be a point or either
  comma, but a length with any of those is refused.
- **Until you choose,** or while your choice doesn't fit, the page uses the working elbow that's
  nearest to 45°. Of two that are equally near, it uses the one that's listed first. The list goes by
  angle, then by socket, and then by center to mouth, each from the smallest.
- **If what's saved is damaged,** the page says so. It keeps each elbow that it can still read, and
  doesn't put the examples in place of the rest, or of your measurements. A damaged choice of elbow,
  slide or offcut is dropped without a word, since the cuts are right without it.
- **A job with a clearance but no bare pipe** is damaged too, since no version has saved one. A side
  that's saved as `null` is one that you have yet to choose, so it's asked for, with no warning.
- **Two names are the same** if they differ only in capitals, or in spaces at their ends.
- **Undo for obstacles** is a button above their list, which takes back additions, edits and removals
  one at a time. It lasts until you reload, or another tab changes the obstacles. A Save that changes
  nothing isn't a change, so it doesn't end the warning of a lost obstacle.
- **Obstacles are drawn at their own size,** without the clearance, and behind the pipe. A side with no
  end has no outline of its own. More than a fifth of the drawn route away from the pipe, an obstacle
  is cut off or drawn at the edge, and the drawing says so. A name of over 24 letters is shortened
  there, and names that find no room go in rows below.
- **The choice of first or last piece stays** when the offcut's field is emptied. Spaces alone count
  as blank. Why an offcut isn't used is only said on the screen, since the cuts are right without it.
- The Arabic hasn't been read by a native speaker, and the trade's local words may differ.

## Known limits

The owner has chosen to leave these, which the reviews in REVIEWS.md found.

- A damaged choice of elbow, slide or offcut changes the cuts without a word. The new list is right,
  but may not match a piece that you've already cut.
- The warning of a lost obstacle ends with any change to the obstacles, even one that you undo.
- Saving an obstacle that another tab has edited meanwhile loses that tab's edit.
- The clearance stays at 10 for any pipe, and is all that covers the fittings' width.
- Undo for obstacles doesn't say what it took back, and has no redo.
- If the elbow that you chose is lost from a damaged save, the cut list says that it doesn't work. The
  true warning is with the elbows.

## The rules

These are proved for every input, in site/src/offset.stet, obstacle.stet, zone.stet, places.stet,
route.stet, stock.stet, plan.stet and entry.stet. The proofs start from a job's numbers, and end at
the figures that the page is to show. Getting those numbers from the right fields or from a save, and
showing the figures, are only tested.

**The lengths**

- The true offset is the straight distance between the two pipes' center lines. The *travel* is from
  one elbow's center to the other's, and the *advance* is how far that goes along the run. Each is the
  nearest millimeter to the exact answer, given the angle's sine and cosine, which are only tested.
  The other rules are about these rounded lengths.
- Each cut and its allowances add up to its center-to-center distance, in whole millimeters. The two
  straight distances and the advance add up to the room, and the total is all of the pipe.
- No cut is zero or less, and no elbow runs into the other, into a coupling, or past A or B. Each
  stays at least the bare pipe away from those.
- There's no job until the form has both its sides, and the job has those sides. That a damaged save
  leaves them unchosen is only tested.
- The tape mark is within a quarter of a millimeter of the turn, on every pipe, give or take a
  billionth for the arithmetic. Working out the turn, and which way it goes, is only tested.
- The figure for how far a wrong tape mark moves the second elbow follows the owner's rule above.
- Given a sine and a cosine, planning a route never overflows or crashes.

**The elbows**

- An elbow is offered if, and only if, the pipes are out of line, the route fits the room, each
  piece is long enough to fill the sockets at both its ends and still show the bare pipe, and the
  offset can be slid to somewhere that's clear of the obstacles.
- A rejected elbow gets every reason that's true, once, with the right numbers, and no other. If the
  pipes are in line, that's the only reason given. It's called blocked only if it would fit but for
  the obstacles, and then names at least one, by the owner's rule above.
- There's a route exactly when one of your elbows works, and it's for your measurements. It has the
  elbow that you chose if that's in stock and works, and otherwise the working one nearest to 45°.
- The stock is in order, with each kind once. Adding or removing an elbow leaves the others alone.

**The slider and the obstacles**

- Unless an offcut is used, the offset is centered to within a millimeter until you slide it. Then the
  first cut is as near to where you slid it as the sockets and the bare pipe allow. If that would hit
  an obstacle, it's at the nearest clear place, toward A on a tie.
- No route hits an obstacle, wherever it's slid, and with or without an offcut: its center line keeps
  the clearance and half the pipe's diameter away from each. Every obstacle in the list counts.
- The page finds exactly which obstacles a first cut would hit, the next clear place in either
  direction, and whether a straight pipe would hit one. The arrow keys' jump is only tested.
- Adding, editing or removing an obstacle leaves the others, in their order. No two have the same
  name. That "Step" and "step" count as the same is only tested.

**The offcut**

- A piece that's marked as your offcut is the piece that you chose, and is exactly the length that was
  read from the field.
- An offcut is used if, and only if, the offset can be slid to a clear place that makes its piece that
  long. Otherwise the reason is true, with the right limit, or with just the obstacles that it would hit.
- An offcut never costs you the route, or changes the elbow or the middle piece. With the field blank,
  none is used, and one that isn't used changes no cut. The elbows' reasons are worked out without it.

All of these rules measure along or from the pipe's center line, since the page doesn't know how wide
a fitting is. Only your clearance allows for that.

### What's only tested

- The sines and cosines are checked to a trillionth for every angle that can be entered. That they're
  in range is also checked on every call.
- The rotation. Tests put the pipe together from the words alone: the cuts, the elbow's sizes, the
  degrees as shown, and clockwise or counterclockwise. They read the copied list for generated jobs,
  and the page for eight. The pipe ends within 1 mm of B along the run. Across the run it's within
  0.5 mm, plus 0.9 mm for each meter of true offset, since the turn is shown to a tenth of a degree.
  That the turn is from 0° to 180° is also checked on every call.
- The tape mark as it's written. Tests run a tape around the pipe from the same words, for generated
  jobs and diameters, and it ends within a quarter of a millimeter of the point that faces B.
- The stretches that the slider shows as blocked. For generated jobs, they're compared with a slow
  model that tries every place, as are the cuts, the obstacles that are named and the offcut's place.
- Reading what's typed, saving, Undo, what empties the offcut's field, and how the choice follows a new
  elbow, an edit or a removal. A saved stock is put in order as it's read. Tests also read damaged
  saves, and those of earlier versions. Generated jobs are read back as each version saved them, and
  with each name changed or lost. One job is read with each of its bytes changed in turn.
- Touch, as Chromium emulates it, and never on a real phone. Tests scroll from every control, and from
  the slider at several slants, and find that nothing saved has changed. They tap Save, Cancel and
  Remove twice in both dialogs, with each control behind that a scroll can put there.
- All that the page shows. Page tests read back the figures, the lists and the drawings, and compare
  them with answers that were worked out separately. In Arabic they read the cuts, the reasons, the
  rotation, the sums, the corner view's labels and the copied list, and every line has a translation.
- The obstacles in the drawings. For generated jobs, each is in the frame and named, no name lies on
  the pipe or another label, the pipe keeps at least two fifths of its size, and a face keeps its
  place against the fittings where the straight pieces are shortened.
- The layout and the keyboard. Every column of the sums shows from 360 px up, for lengths of up to four
  digits, as cards where the panel is narrow. For generated jobs, no measurement lies on the pipe in
  the top, side or corner view. A button that's pressed by keyboard leaves something with the focus.
- The printout, at the width of A4: what's on it, what's left off, that the longest numbers fit, and
  that the cuts and the turn end within the height of one sheet.

Four things have only been tried by hand: where the sheets of paper break, that Print calls on the
browser to print, the message for a browser that refuses to copy, and that your work comes back after
the browser is killed.

## The code

In site/src, the rules are in offset, elbow, obstacle, zone, places, offcut, route, stock and plan, and
have no vars or views. zone works out what one obstacle blocks, with its lemmas in proofs/, and places
finds what's left. entry reads the forms, state holds what's saved, and recovery makes what it can of a
damaged save. words has the English, which site/catalogs translates. drawing/ turns a route into flat
shapes and places their labels, and views/ has the markup.

It uses Stet's look, icons, dialog, toasts, undo and data table. It leaves out extra/zoomable, because
a drag on the corner view turns it, and each drawing is already fitted to its frame. It leaves out
widgets/tabs, so that all the views can be seen and printed together. The slider is the browser's own,
since widgets/range_slider is for two thumbs.
