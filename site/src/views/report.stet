// The report at the end of a shift.
import browser
import fields
import icons { Icon }
import extra/data_table
import widgets/toasts
import ../game
import ../moves
import ../rules/levels { Level }
import ../rules/ranks { rank }
import ../rules/shift { Shift, rosettes_per_shift, stars_per_shift }
import ./stars { Stars }

data Line { round: Text, stray: Text, accused: Text, tips: Int, stars: Int, rosettes: Int }
Line is fields.Fields

fn lines(shift: Shift) -> List<Line> {
  var found = List<Line>()
  for i, attempt in shift.attempts() {
    verdict = attempt.verdict else continue
    found.push(Line {
      round: Level.all[i].title,
      stray: verdict.stray,
      accused: verdict.accused,
      tips: attempt.tips,
      stars: attempt.stars(),
      rosettes: attempt.rosettes(),
    })
  }

  found
}

action copy_challenge() {
  skip if running

  link = "{window.location.origin}/?shift={game.shift_number}"
  boast =
    "I got {game.progress.stars()} of {stars_per_shift} stars in Wrong Convention, Right Ballroom."
  if await Clipboard.write("{boast} Try the same five rooms: {link}") {
    toasts.show("Copied. Paste it to a friend.", kind: :success)
  } else {
    toasts.show("This browser wouldn’t copy it. The link is {link}", kind: :warning, duration: 0s)
  }
}

pub view Report() {
  live columns = [
    data_table.column("round", "Round", sortable: false),
    data_table.column("stray", "Wrong badge", sortable: false),
    data_table.column("accused", "Your pick", sortable: false),
    data_table.column("tips", "Tips", sortable: false, numeric: true),
    data_table.column("stars", "Stars", sortable: false, numeric: true),
    data_table.column("rosettes", "Rosettes", sortable: false, numeric: true),
  ]
  live table = data_table.table(lines(game.progress), line => line.round, @columns, is_paged: false)

  <main class="report">
    <Icon name={icons.concierge_bell}/>
    <p class="eyebrow">"The ballroom is closed. The management names you"</p>
    <h2 tabindex="-1" autofocus>{rank(game.progress.stars())}</h2>
    <p id="total">
      "{game.progress.stars()} of {stars_per_shift} stars. Your best is {game.best_stars}."
    </p>
    <p id="rosettes">
      "{game.progress.rosettes()} of {rosettes_per_shift} rosettes for your hunches."
    </p>
    <data_table.Table table={@table} label="Your rounds" cards={false}>
      view cell(line, field) {
        if field == "stars" {
          <Stars count={line.stars}/>
        } else {
          "{@table.cell_text(line, field)}"
        }
      }
    </data_table.Table>
    <div class="row">
      <button on.click={copy_challenge()}><Icon name={icons.link}/>"Challenge a friend"</button>
      <button class="primary" on.click={moves.start_new_shift()}>"Start a new shift"</button>
    </div>
  </main>
}

// An unfair round is never played, so this is all there is if no fair one could be found.
pub view Canceled() {
  <main class="report">
    <h2>"This party is canceled"</h2>
    <p>"The two crowds were too alike for anyone to tell apart."</p>
    <div class="row">
      <button class="primary" on.click={moves.start_new_shift()}>"Start a new shift"</button>
    </div>
  </main>
}
