// The bar in which the player deals with the guest that they're following.
import icons { Icon }
import ../game
import ../moves
import ../rules/round { Round }
import ../watching
import ./badge { Badge }

pub view SuspectBar(round: Frozen<Round>) {
  live guest = if watching.suspect is some(i) { round.guests.get(i) } else { none }
  live is_ruled_out = watching.suspect is some(i) and watching.ruled_out.has(i)

  <section class="action-bar" aria-label="Your suspect">
    <button class="icon ghost" aria-label="Previous guest" on.click={watching.follow_next(-1)}>
      <Icon name={icons.chevron_left}/>
    </button>
    <button class="icon ghost" aria-label="Next guest" on.click={watching.follow_next(1)}>
      <Icon name={icons.chevron_right}/>
    </button>
    <p id="suspect" role="status">
      if @guest is some(guest) {
        <strong>{guest.name}</strong>
        <small><Badge side={guest.badge}/>" {game.conventions.of(guest.badge)} badge"</small>
      } else {
        <strong class="question">"Who has the wrong badge?"</strong>
        <small>"Pick one who mingles like the other crowd."</small>
      }
    </p>
    <div class="buttons">
      <button
        aria-label="Tail"
        aria-describedby="tails-left"
        disabled={not watching.can_tail}
        on.click={watching.tail()}
      >
        "Tail " <small id="tails-left">"{game.progress.current.tails_left()} left"</small>
      </button>
      <button disabled={@guest is none} on.click={watching.toggle_ruled_out()}>
        if @is_ruled_out { "Rule back in" } else { "Rule out" }
      </button>
      <button
        class="primary"
        disabled={@guest is none or @is_ruled_out}
        on.click={moves.accuse(watching.suspect else return)}
      >
        "Accuse"
      </button>
    </div>
  </section>
}
