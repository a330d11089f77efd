// The title, and how the shift is going.
import ../game
import ../rules/attempt { Attempt }
import ../rules/levels { Level }
import ./help { Help }

table Outcome | mark: Str | words: Str {
  upcoming    | ""        | "to come"
  playing     | "•"       | "under way"
  found       | "✓"       | "found"
  missed      | "✕"       | "missed"
}

fn outcome_of(attempt: Attempt?) -> Outcome {
  begun = attempt else return :upcoming
  verdict = begun.verdict else return :playing
  if verdict.is_right() { :found } else { :missed }
}

pub view Masthead() {
  <header class="masthead">
    <h1>"Wrong Convention, " <em>"Right Ballroom"</em></h1>
    <div class="outcomes">
      for level in Level.all {
        outcome = outcome_of(game.progress.attempts().get(Int(level)))
        <span class="outcome {outcome.name}" role="img" aria-label="{level.title}: {outcome.words}">
          {outcome.mark}
        </span>
      }
    </div>
    <span id="score" class="stars">"★ {game.progress.stars()}"</span>
    <Help/>
  </header>
}
