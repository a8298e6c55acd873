// Everything that the page says.
import messages

pub table Say                              | text: Literal? {
  title                                    | `Pipe Around the Corner`
  tagline                                  | `Join two pipes that don’t line up, with two elbows and three cuts.`
  mm                                       | `mm`
  comma                                    | `,`

  measure                                  | `Measure the gap`
  measure_hint                             | `Stand at pipe A and look toward pipe B. Measure from center line to center line.`
  sideways_offset                          | `Sideways offset`
  vertical_offset                          | `Vertical offset`
  which_side                               | `Which side B is on`
  which_level                              | `Whether B is higher or lower`
  left                                     | `Left`
  right                                    | `Right`
  up                                       | `Up`
  down                                     | `Down`
  choose_one                               | `Choose one.`
  room_along_run                           | `Room along the run`
  room_hint                                | `From A to B, measured to the bottom of any sockets`
  coupling_socket                          | `Coupling socket`
  coupling_hint                            | `Its depth at A and at B, or 0 for none`
  bare_pipe                                | `Bare pipe`
  bare_pipe_hint                           | `The space that your tool needs between fittings`
  clearance                                | `Clearance`
  clearance_hint                           | `The gap to keep from obstacles. Allow for the fittings’ extra width.`
  bad_length(most: Int)                    | `Enter whole millimeters, from 0 to {most}.`
  bad_positive_length(most: Int)           | `Enter whole millimeters, from 1 to {most}.`
  unfinished                               | `Finish the measurements to see the route.`
  form_damaged                             | `Your saved measurements couldn’t be read. Enter them again.`

  obstacles                                | `Obstacles`
  no_obstacles                             | `Add anything that’s in the way, and the route will keep clear of it.`
  obstacles_damaged                        | `Some of your saved obstacles couldn’t be read, so the pipe may hit them. Add any that are missing before you cut.`
  add_obstacle                             | `Add an obstacle`
  edit_obstacle(name: Text)                | `Edit {name}`
  obstacle_name                            | `Name`
  obstacle_hint                            | `Measure near and far from A, as you did the room, and the rest from A’s center line, looking toward B. Leave a face blank if there’s no end that way.`
  near_face                                | `Near face`
  far_face                                 | `Far face`
  left_face                                | `Left face`
  right_face                               | `Right face`
  bottom_face                              | `Bottom face`
  top_face                                 | `Top face`
  side_of(face: Text)                      | `{face}: which way from A’s center line`
  no_name                                  | `Give it a name.`
  name_taken                               | `You already have an obstacle with this name.`
  no_faces                                 | `Give at least one face.`
  far_before_near                          | `The far face can’t be nearer than the near face.`
  right_before_left                        | `The right face can’t be to the left of the left face.`
  top_below_bottom                         | `The top face can’t be below the bottom face.`
  near_is(length: Int)                     | `near {length}`
  far_is(length: Int)                      | `far {length}`
  left_face_is(place: Text)                | `left face {place}`
  right_face_is(place: Text)               | `right face {place}`
  bottom_is(place: Text)                   | `bottom {place}`
  top_is(place: Text)                      | `top {place}`
  leftward(length: Int)                    | `{length} left`
  rightward(length: Int)                   | `{length} right`
  downward(length: Int)                    | `{length} down`
  upward(length: Int)                      | `{length} up`

  choose_elbow                             | `Choose an elbow`
  elbow_name(angle: Text)                  | `{angle}° elbow`
  elbow_sizes(socket: Int, mouth: Int)     | `Socket {socket} · center to mouth {mouth}`
  fits(needed: Int, room: Int)             | `Fits: needs {needed} of the {room} mm.`
  too_long(needed: Int, over: Int)         | `Too long: needs {needed} mm of room, {over} more than you have.`
  too_tight(cut: Int, sockets: Int)        | `Too tight: the middle piece would be {cut} mm, and its two sockets need {sockets}.`
  no_pipe(sockets: Int)                    | `Too tight: there would be no pipe between the elbows, and their two sockets need {sockets} mm.`
  too_tight_bare(cut: Int, needed: Int)    | `Too tight: the middle piece would be {cut} mm, and its two sockets and the bare pipe need {needed}.`
  no_pipe_bare(needed: Int)                | `Too tight: there would be no pipe between the elbows, and their two sockets and the bare pipe need {needed} mm.`
  in_line                                  | `Not needed: the pipes are already in line.`
  blocked(names: Text)                     | `Blocked by {names}.`

  cut_list                                 | `Cut list`
  for_elbows(angle: Text)                  | `For two {angle}° elbows`
  fell_back(angle: Text)                   | `The {angle}° elbow that you chose doesn’t work here, so this list is for another.`
  first_piece                              | `A to the first elbow`
  middle_piece                             | `Between the elbows`
  last_piece                               | `Second elbow to B`
  total(length: Int)                       | `{length} mm of pipe in all, before saw cuts`
  slide                                    | `Slide the offset along the run`
  center_it                                | `Center it`
  blocked_cuts(stretches: Text)            | `First cuts that are blocked: {stretches} mm`
  from_to(from: Int, to: Int)              | `{from} to {to}`
  moved_toward_a(length: Int, names: Text) | `Moved {length} mm toward A to clear {names}.`
  moved_toward_b(length: Int, names: Text) | `Moved {length} mm toward B to clear {names}.`
  straight_through(room: Int)              | `The pipes are in line, so they need no elbows. There are {room} mm between them.`
  straight_hits(names: Text)               | `The straight pipe hits {names}.`
  none_works                               | `None of your elbows works here. A sharper one needs less room, and a gentler one leaves more pipe between the sockets.`
  all_blocked                              | `None of your elbows works here, since obstacles block those that fit. Check the obstacles and the clearance, or try an elbow of another angle.`

  offcut                                   | `Offcut`
  offcut_piece                             | `Which piece the offcut is for`
  as_first_piece                           | `First piece`
  as_last_piece                            | `Last piece`
  no_cut_needed                            | `Offcut: no cut needed`
  offcut_too_short(least: Int)             | `Offcut not used: this piece has to be at least {least} mm.`
  offcut_too_long(most: Int)               | `Offcut not used: this piece can be at most {most} mm.`
  offcut_hits(names: Text)                 | `Offcut not used: the pipe would hit {names}.`

  rotate                                   | `Rotate the first elbow`
  clockwise                                | `clockwise`
  counterclockwise                         | `counterclockwise`
  straight_up                              | `straight up`
  straight_down                            | `straight down`
  rotate_hint                              | `Start with its open end pointing up, as you look from A toward B.`
  dial(degrees: Text, way: Text)           | `The first elbow, seen from A: {degrees}° {way}`
  pipe_diameter                            | `Pipe’s outside diameter`
  diameter_is(length: Int)                 | `For an outside diameter of {length} mm`
  mark(length: Text)                       | `With a tape, that’s <b>{length} mm</b> around the pipe from its top.`
  mark_miss(length: Int)                   | `Each millimeter that the mark is off moves the second elbow by {length} mm, so check against B before you fix the joint.`
  mark_hint                                | `Give the diameter, to measure the turn with a tape.`

  from_corner                              | `From the corner`
  from_top                                 | `From the top`
  from_side                                | `From the side`
  shortened                                | `The straight pieces are drawn shorter than they are.`
  far_faces                                | `Far from the pipe, obstacles are cut off, or drawn nearer than they are.`

  sideways_is(length: Int)                 | `sideways {length}`
  up_is(length: Int)                       | `up {length}`
  down_is(length: Int)                     | `down {length}`
  true_offset_is(length: Int)              | `true offset {length}`
  advance_is(length: Int)                  | `advance {length}`
  travel_is(length: Int)                   | `travel {length}`
  to_center_is(length: Int)                | `{length} to center`
  room_is(length: Int)                     | `room {length}`

  turn_drawing                             | `Turn the drawing by dragging, or with the arrow keys`
  drag_hint                                | `Drag to turn it`
  reset_view                               | `Reset the view`

  across_run                               | `The triangle across the run`
  along_run                                | `The triangle along the run`
  true_offset                              | `True offset`
  rotation                                 | `Rotation`
  travel                                   | `Travel`
  advance                                  | `Advance`

  adds_up                                  | `How it adds up`
  piece                                    | `Piece`
  start_allowance                          | `Start allowance`
  cut                                      | `Cut`
  end_allowance                            | `End allowance`
  center_to_center                         | `Center to center`
  allowance_is(mouth: Int, socket: Int, allowance: Int) | `A pipe stops {allowance} mm short of an elbow’s center: that’s {mouth} from the center to the mouth, less {socket} of socket.`
  run_is(first: Int, advance: Int, last: Int, room: Int) | `Along the run, {first} + {advance} of advance + {last} make the {room} mm of room.`

  stock_hint                               | `Sizes vary by maker, so check them against your own fittings.`
  no_elbows                                | `You have no elbows. Add one to plan a route.`
  stock_damaged                            | `Some of your saved elbows couldn’t be read. Add any that are missing.`
  add_elbow                                | `Add an elbow`
  edit_elbow(angle: Text)                  | `Edit the {angle}° elbow`
  angle                                    | `Angle`
  socket_depth                             | `Socket depth`
  center_to_mouth                          | `Center to mouth`
  elbow_hint                               | `The angle is how far the pipe turns from straight ahead. The center is where the two pipes’ center lines meet.`
  bad_angle                                | `Enter an angle from 1 to 90, with up to two decimals.`
  mouth_too_near                           | `This can’t be less than the socket’s depth.`
  duplicate                                | `You already have this elbow.`
  save                                     | `Save`
  cancel                                   | `Cancel`
  remove                                   | `Remove`
  removed(angle: Text)                     | `Removed the {angle}° elbow.`
  undo                                     | `Undo`

  copy_list                                | `Copy the list`
  print                                    | `Print`
  copied                                   | `Copied, ready to paste in a message.`
  not_copied                               | `This browser wouldn’t copy it.`
  job_is(sideways: Int, side: Text, vertical: Int, level: Text, room: Int) | `{side} {sideways} mm, {level} {vertical} mm, in {room} mm of room`
  bare_pipe_is(length: Int)                | `Bare pipe: at least {length} mm on each piece`
  cut_is(number: Int, name: Text, length: Int) | `{number}. {name}: {length} mm`
  rotation_is(degrees: Text, way: Text)    | `Rotate the first elbow from the top, looking from A: {degrees}° {way}`
  mark_is(length: Text, diameter: Int)     | `Tape mark: {length} mm around the pipe from its top, for an outside diameter of {diameter} mm`
  obstacles_are                            | `Obstacles, in mm from A and its center line:`
  obstacle_is(name: Text, faces: Text)     | `{name}: {faces}`
  clearance_is(length: Int)                | `Clearance: {length} mm`
}

pub Say is translated
