// A game of people watching, in which one guest in a ballroom wears the wrong convention's badge.
import widgets/dialog
import widgets/toasts
import ./game
import ./links  // Its task opens the shift in the address, before the tasks of the files below.
import ./keys
import ./moves
import ./patience { Patience, UsualPatience }
import ./rules/round { Round }
import ./views/briefing { Briefing }
import ./views/controls { Controls }
import ./views/evidence { Evidence }
import ./views/masthead { Masthead }
import ./views/papers { Papers }
import ./views/report { Canceled, Report }
import ./views/stage { Stage }
import ./views/suspect { SuspectBar }
import ./views/verdict { VerdictBar }

with Patience = UsualPatience {}

// Notes can't be got back, so they're never wiped without a yes.
claim before moves.wipe_notes() { dialog.confirm returned true }

view Page() {
  <div class="hotel dark" on.keydown={keys.press(event)}>
    <Masthead/>
    if game.progress.is_over {
      <Report/>
    } else if game.round is some(dealt) {
      <Party dealt={dealt}/>
    } else {
      <Canceled/>
    }
    <dialog.ConfirmDialog/>
    <toasts.ToastList/>
  </div>
}

view Party(dealt: Frozen<Round>) {
  <main class="floor-plan">
    <div class="screening">
      <div class="projector">
        <Stage/>
        <Controls/>
      </div>
      if game.verdict is some(verdict) {
        <VerdictBar verdict={verdict}/>
      } else {
        <SuspectBar round={dealt}/>
      }
    </div>
    <Papers title={if game.verdict is none { "Cards" } else { "Evidence" }}>
      if game.verdict is some(verdict) {
        <Evidence round={dealt} verdict={verdict}/>
      } else {
        <Briefing round={dealt}/>
      }
    </Papers>
  </main>
}
