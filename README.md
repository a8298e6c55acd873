# Pipe Around the Corner

A calculator for a rolling offset: two parallel pipes that miss each other both sideways and
vertically, joined by two elbows and three pieces of pipe. It's a web page with no server, in English
and Arabic, and it keeps your measurements and elbows in the browser.

1. Stand at pipe A, look toward pipe B, and enter the two offsets and the room along the run.
2. Enter your elbows. The five that it starts with are examples, so measure your own.
3. Choose one that fits, and read off the three cuts and how far to rotate the first elbow.

The page draws the route from the top, the side and the corner, and shows the two right triangles
that solve it. You can turn the corner view, slide the offset along the run, and copy or print the
list.

    stet run --watch    # serves it at http://127.0.0.1:8080
    stet prove
    stet test           # the page's tests need Chromium
    stet release        # writes site/dist, which works in any folder of a static host

It's written in Stet, whose pages are experimental, and has only been tried in Chromium.

## What the brief left open

- **An elbow has a third measurement,** from its center to its mouth, since the socket's depth alone
  doesn't say where the pipe stops. The *allowance* is that length less the socket's depth.
- **The room** is the distance along the run that the new pipe has to span. If there are couplings
  at A and B, it's measured to the bottom of their sockets, and the straight pieces have to fill
  those too. Nothing is known about obstacles beside the route.
- **Both elbows are of one kind,** with an angle from 1° to 90°. Lengths go up to 100 m.
- **Sockets may touch.** An elbow is offered even if no pipe shows between two fittings. If your
  welding tool needs a gap, check the bars in the cut list.
- **Until you choose,** or while your choice doesn't fit, the page uses the working elbow that's
  nearest to 45°.
- The Arabic hasn't been read by a native speaker, and the trade's local words may differ.

## The rules

These are proved for every input, in site/src/route.stet, offset.stet and stock.stet.

- Each cut and its allowances add up to its center-to-center distance, in whole millimeters. The two
  straight distances and the advance add up to the room.
- An elbow is offered if, and only if, the pipes are out of line, the route fits the room, and each
  piece is long enough to fill the sockets at both its ends. Sliding the offset keeps that true.
- No cut is zero or less, and no elbow runs into the other, into a coupling, or past A or B.
- A rejected elbow has at least one reason, and each reason is true, with the right numbers.
- The route uses an elbow from your stock, and the one that you chose if it works. There's no route
  only when none of them works.
- The true offset, the travel and the advance are each the nearest millimeter to the exact answer,
  for the sine and cosine that they're given. The rules above are about these rounded lengths.

These are only tested.

- The sines and cosines, which are checked to a trillionth for every angle that can be entered.
- The rotation, and its distance around the pipe. On generated jobs, a test puts the pieces together
  with that rotation, and arrives within a millimeter of B. The page shows it to a tenth of a degree.
- That an elbow which fails in both ways gets both reasons, and which elbow stands in for your choice.
- Reading what's typed, saving, and all that the page shows. Page tests read back the figures, the
  lists and the drawings, and compare them with answers that were worked out separately.

The printed layout has no test.

## The code

In site/src, the rules are in offset, elbow, route and stock, and have no vars or views. entry reads
the forms, state holds what's saved, and words has the English, which site/catalogs translates.
drawing/ turns a route into flat shapes and places their labels, and views/ has the markup.

It uses Stet's look, icons, dialog, toasts and data table. It leaves out extra/zoomable, because a
drag on the corner view turns it, and each drawing is already fitted to its frame. It leaves out
widgets/tabs, so that all the views can be seen and printed together.
