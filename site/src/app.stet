import icons { Icon }
import site
import widgets/toasts
import ./route { Route }
import ./state
import ./summary { obstacle_names }
import ./views/cut_list { CutList }
import ./views/double_tap { DoubleTapGuard }
import ./views/elbow_list { ElbowList }
import ./views/masthead { Masthead }
import ./views/measurements { Measurements }
import ./views/obstacle_list { LostObstacles, ObstacleList, PrintedObstacles }
import ./views/rotation { Rotation }
import ./views/route_views { CornerView, FlatViews }
import ./views/sums { Sums }
import ./views/triangles { Triangles }
import ./words { say }

const config = site.Config { base: "./" }

view Page() {
  <DoubleTapGuard class="page">
    <Masthead/>
    <main class="workbench">
      <div class="inputs screen-only"><Measurements/><ObstacleList/><ElbowList/></div>
      <div class="results">
        if state.route is some(route) { <Results route={route}/> } else { <NoRoute/> }
      </div>
    </main>
    <toasts.ToastList/>
  </DoubleTapGuard>
}

view Results(route: Route) {
  <div class="answer">
    <CornerView route={route}/>
    <CutList route={route}/>
    <Rotation offset={route.job.offset}/>
  </div>
  <PrintedObstacles zones={route.job.zones}/>
  <div class="pair"><FlatViews route={route}/><Triangles route={route}/></div>
  <Sums route={route}/>
}

view NoRoute() {
  <div class="panel sheet notice" role="status">
    <Icon name={icons.ruler}/>
    <p>
      match state.job {
        none => "{say(:unfinished)}"
        some(job) if job.offset.is_zero() => "{say(:straight_through(job.room))}"
        some(_) if state.elbows.is_empty() => "{say(:no_elbows)}"
        some(_) if state.is_any_blocked => "{say(:all_blocked)}"
        some(_) => "{say(:none_works)}"
      }
    </p>
    if state.job is some(job) and job.offset.is_zero() {
      hit = job.zones.filter(zone => zone.blocks_straight(job.room))
      if not hit.is_empty() {
        <p class="alert danger">{say(:straight_hits(obstacle_names(hit)))}</p>
      }
    }
    <LostObstacles/>
  </div>
}
