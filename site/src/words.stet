// Everything that the page says.
import messages

pub table Say           | text: Literal? {
  title                 | `Pipe Around the Corner`
  tagline               | `Join two pipes that don’t line up, with two elbows and three cuts.`
  mm                    | `mm`

  measure               | `Measure the gap`
  measure_hint          | `Stand at pipe A and look toward pipe B. Measure from center line to center line.`
  sideways_offset       | `Sideways offset`
  vertical_offset       | `Vertical offset`
  which_side            | `Which side B is on`
  which_level           | `Whether B is higher or lower`
  left                  | `Left`
  right                 | `Right`
  up                    | `Up`
  down                  | `Down`
  room_along_run        | `Room along the run`
  room_hint             | `From the end of A to the end of B`
  coupling_socket       | `Coupling socket`
  coupling_hint         | `Its depth at A and at B, or 0 for none`
  bad_length(most: Int) | `Enter whole millimeters, from 0 to {most}.`
  unfinished            | `Finish the measurements to see the route.`
}

pub Say is translated
