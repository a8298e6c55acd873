import site
import ./state
import ./views/elbow_list { ElbowList }
import ./views/measurements { Measurements }
import ./words { say }

const config = site.Config { base: "./" }

view Page() {
  <div class="page">
    <header class="masthead">
      <hgroup><h1>{say(:title)}</h1><p>{say(:tagline)}</p></hgroup>
    </header>
    <main class="workbench">
      <div class="inputs"><Measurements/><ElbowList/></div>
      <div class="results">
        if state.job is none {
          <p class="panel notice" role="status">{say(:unfinished)}</p>
        }
      </div>
    </main>
  </div>
}
