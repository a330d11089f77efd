import widgets/dialog
import ./game
import ./views/briefing { Briefing }
import ./views/controls { Controls }
import ./views/evidence { Evidence }
import ./views/stage { Stage }
import ./views/suspect { SuspectBar }
import ./views/verdict { VerdictBar }

view Page() {
  <div class="hotel dark">
    <header class="masthead">
      <h1>"Wrong Convention, " <em>"Right Ballroom"</em></h1>
    </header>
    if game.round is some(round) {
      <main class="floor-plan">
        <div class="screening">
          <Stage/>
          <Controls/>
          if game.verdict is some(verdict) {
            <VerdictBar verdict={verdict}/>
          } else {
            <SuspectBar round={round}/>
          }
        </div>
        if game.verdict is some(verdict) {
          <Evidence round={round} verdict={verdict}/>
        } else {
          <Briefing round={round}/>
        }
      </main>
    }
    <dialog.ConfirmDialog/>
  </div>
}
