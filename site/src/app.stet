import site
import widgets/dialog
import widgets/toasts
import widgets/tooltips
import ./state/current
import ./views/awards { Awards }
import ./views/candidates { Candidates }
import ./views/committee { Committee }
import ./views/draft { Draft }
import ./views/gala { Doors, Gala }
import ./views/masthead { Masthead }
import ./views/minutes { Minutes }
import ./views/stage { Stage }
import ./views/warnings { Warnings }

const config = site.Config { base: "./" }

view Page() {
  <div class="club dark">
    <Masthead/>
    <main>
      <Stage/>
      <div class="desk">
        <Candidates/>
        if current.phase == :inquiry {
          <div class="papers"><Draft/><Committee/></div>
          <Minutes/>
        } else {
          <div class="papers"><Gala/><Doors/></div>
          <Awards/>
        }
      </div>
    </main>
    <Warnings/>
    <dialog.ConfirmDialog/>
    <toasts.ToastList/>
    <tooltips.Tooltips/>
  </div>
}
