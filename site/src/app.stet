import widgets/tooltips
import ./state
import ./views/awards { Awards }
import ./views/candidates { Candidates }
import ./views/gala { Gala }
import ./views/minutes { Minutes }
import ./views/draft { Draft }
import ./views/stage { Stage }

view Page() {
  <div class="club dark">
    <header class="masthead">
      <hgroup>
        <h1>"The Club’s Secret Quotas"</h1>
        <p>"{state.ticket.level.title} · Charter No. {state.ticket.number}"</p>
      </hgroup>
    </header>
    <main>
      <Stage/>
      <div class="desk">
        <Candidates/>
        if state.phase == :inquiry {
          <Draft/>
          <Minutes/>
        } else {
          <Gala/>
          <Awards/>
        }
      </div>
    </main>
    <tooltips.Tooltips/>
  </div>
}
