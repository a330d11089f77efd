// The guests that the player has tailed.
import ../game
import ../watching
import ./side_by_side { FigureTable, Strips }

pub view Notebook() {
  live has_wiped = not game.progress.current.wiped_tails.is_empty()

  <aside class="sidebar notebook">
    if watching.entries.is_empty() {
      <p class="muted">
        if game.verdict is none {
          "Your notebook is empty. Follow a guest and press “Tail” to note their figures and stops."
        } else if @has_wiped {
          "You tailed nobody after your clean sheet."
        } else {
          "You tailed nobody in this round."
        }
      </p>
    } else {
      <FigureTable entries={watching.entries}/>
      <Strips entries={watching.entries} on.choose={watching.watch_from(value.0, value.1)}/>
    }
    if game.verdict is none {
      <p class="muted">
        "{game.progress.current.tails_left().with_noun("tail", "tails")} left."
        if @has_wiped {
          " A guest from before your clean sheet can be tailed again without one."
        }
      </p>
    }
  </aside>
}
