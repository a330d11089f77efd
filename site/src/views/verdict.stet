// The bar that says whether the player was right.
import ../game
import ../moves
import ../rules/attempt { Verdict }
import ../watching
import ./stars { Stars }

pub view VerdictBar(verdict: Verdict) {
  <section class="action-bar" aria-label="Verdict">
    <p id="verdict" tabindex="-1" autofocus>
      if verdict.is_right() {
        <strong>
          "Well spotted. It was {verdict.stray}! " <Stars count={game.progress.current.stars()}/>
        </strong>
      } else {
        <strong>"{verdict.accused} is most offended. It was {verdict.stray}."</strong>
      }
      <small>
        "The pink line is {verdict.stray}’s trail, and each circle is a pause."
        if watching.compared is some(name) { " The dashed green one is {name}’s." }
      </small>
    </p>
    <div class="buttons">
      <button class="primary" on.click={moves.move_on()}>
        if game.level == :gala { "Finish the shift" } else { "Next round" }
      </button>
    </div>
  </section>
}
