// What the player is told while they watch.
import icons { Icon }
import ../game
import ../moves
import ../rules/cards { card }
import ../rules/round { Round }
import ../rules/shift { rounds_per_shift }
import ../rules/sides { Side }
import ../watching
import ./badge { Badge }
import ./hunch_pad { HunchPad }
import ./look_alikes { LookAlikeWarning }
import ./stars { Stars }

pub view Briefing(round: Frozen<Round>) {
  <aside class="sidebar briefing">
    <hgroup>
      <p class="eyebrow">
        "Round {Int(game.level) + 1} of {rounds_per_shift} · {round.guests.size} guests"
      </p>
      <h2>{game.level.title}</h2>
    </hgroup>
    <p>
      "The hotel has booked the {game.conventions.gold} and the {game.conventions.blue} into one ballroom. "
      <strong>"One guest has the wrong badge, "</strong>
      "and mingles like the other crowd. Find them."
    </p>
    for side in Side.all { <CrowdCard round={round} side={side}/> }
    if game.progress.left_to_spot() > 0 { <HunchPad/> }
    <div class="stakes">
      <span>"Worth " <Stars count={game.progress.current.stars_at_stake()}/></span>
      if game.progress.can_take_tip() {
        // A double click buys only one.
        <button on.click={if event.click_count < 2 { moves.take_tip() }}>
          <Icon name={icons.concierge_bell}/>"Buy a tip for a star"
        </button>
      }
    </div>
    <button
      class="clean-sheet"
      disabled={not game.progress.current.has_notes()}
      on.click={watching.offer_clean_sheet()}
    >
      <Icon name={icons.eraser}/>"Clean sheet"
    </button>
    <LookAlikeWarning/>
    <p class="muted">
      "Anyone may drop in on the other crowd, so watch for a while. You get one accusation."
    </p>
  </aside>
}

view CrowdCard(round: Frozen<Round>, side: Side) {
  live name = copy game.conventions.of(side)

  <section class="crowd {side.name}">
    <header>
      <h3><Badge side={side}/>" {@name}"</h3>
      <button
        class="small ghost"
        aria-label="Highlight the {@name}"
        aria-pressed={watching.highlighted == side}
        on.click={watching.toggle_highlight(side)}
      >
        <Icon name={icons.eye}/>"Highlight"
      </button>
    </header>
    <ul>
      for i, line in card(round.crowds, side, game.progress.known_differences()) key i {
        if line is some(habit) {
          <li>{habit}</li>
        } else {
          <li class="unknown">"A habit for you to spot"</li>
        }
      }
    </ul>
  </section>
}
