import ../angle { angle_text }
import ../route { Route }
import ../state
import ../summary { obstacle_names }
import ../words { say }
import ./obstacle_list { LostObstacles }
import ./offcut_field { OffcutField }
import ./slider { Slider }

pub view CutList(route: Route) {
  (socket, end_socket) = (route.elbow.socket, route.job.end_socket)
  longest = max(route.middle.cut, route.longest_straight())

  <section class="panel cut-list">
    <header>
      <h2>{say(:cut_list)}</h2>
      <span class="badge primary">{say(:for_elbows(angle_text(route.elbow.angle)))}</span>
      // She may have two elbows of this angle.
      <span class="hint sizes">{say(:elbow_sizes(socket, route.elbow.center_to_mouth))}</span>
    </header>
    <LostObstacles/>
    if state.choice.elbow is some(wanted) and wanted != route.elbow {
      <p class="alert warning" role="status">{say(:fell_back(angle_text(wanted.angle)))}</p>
    }
    <ol>
      <Cut
        number={1}
        name={say(:first_piece)}
        length={route.first.cut}
        is_offcut={route.is_offcut(:first)}
      >
        <Bar length={route.first.cut} start={end_socket} end={socket} longest={longest}/>
      </Cut>
      <Cut number={2} name={say(:middle_piece)} length={route.middle.cut}>
        <Bar length={route.middle.cut} start={socket} end={socket} longest={longest}/>
      </Cut>
      <Cut
        number={3}
        name={say(:last_piece)}
        length={route.last.cut}
        is_offcut={route.is_offcut(:last)}
      >
        <Bar length={route.last.cut} start={socket} end={end_socket} longest={longest}/>
      </Cut>
    </ol>
    <p class="hint total">{say(:total(route.total_cut()))}</p>
    <Slider route={route}/>
    <OffcutField route={route}/>
    // It's below the controls, which would otherwise jump from under her finger as this appears.
    <p class="moved" role="status">{moved_text(route)}</p>
  </section>
}

fn moved_text(route: Route) -> Text {
  shift = route.first.cut - route.aim
  if shift == 0 { return "" }
  hit = obstacle_names(route.places.hit_at(route.aim))
  say(if shift < 0 { :moved_toward_a(-shift, hit) } else { :moved_toward_b(shift, hit) })
}

view Cut(number: Int, name: Str, length: Int, is_offcut: Bool = false, children: view()) {
  <li>
    <span class="piece-number">"{number}"</span>
    <span class="name">{name} children()</span>
    <span class="length"><b>"{length}"</b> " {say(:mm)}"</span>
    if is_offcut {
      <span class="badge primary offcut-mark">{say(:no_cut_needed)}</span>
    }
  </li>
}

// A piece to scale, with the ends that go into sockets in a darker color.
view Bar(length: Int, start: Int, end: Int, longest: Int) {
  <svg class="bar" viewBox="0 0 {longest} 1" preserveAspectRatio="none" aria-hidden="true">
    <rect width={length} height="1"/>
    <rect class="socket" width={start} height="1"/>
    <rect class="socket" x={length - end} width={end} height="1"/>
  </svg>
}
