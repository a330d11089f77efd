import icons { Icon }
import widgets/dialog
import widgets/shortcuts
import ../keys
import ./look_alikes { LookAlikeWarning }

pub view Help() {
  var is_open = false

  <button class="ghost" on.click={@is_open = true}>
    <Icon name={icons.book_open}/>"How to play"
  </button>
  if @is_open {
    <dialog.Dialog aria-label="A people watcher’s guide" on.close={@is_open = false}>
      <div class="guide">
        <h2 tabindex="-1" autofocus>"A people watcher’s guide"</h2>
        <p>
          "Exactly one guest wears one crowd’s badge and has the other’s habits. "
          "Clothes and starting places mean nothing, so watch for these."
        </p>
        <ul>
          <li><strong>"Spacing. "</strong>"Nose to nose, or a step back?"</li>
          <li><strong>"Pauses. "</strong>"A quick hello, or a long chat?"</li>
          <li><strong>"Company. "</strong>"Pairs, rings of three, or big circles?"</li>
          <li><strong>"Route. "</strong>"Round the buffet, along the walls, or straight there?"</li>
          <li><strong>"Pace. "</strong>"An amble, or a bustle?"</li>
        </ul>
        <LookAlikeWarning/>
        <p id="about-tails">
          <strong>"Tails. "</strong>
          "Follow a guest and press “Tail” to put their figures and stops in your notebook. "
          "Choose a stop there to watch it. Each round has three tails, which cost no stars and "
          "can’t be taken back."
        </p>
        <p id="about-hunches">
          <strong>"Hunches. "</strong>
          "For each habit left to spot, you can pencil in a hunch under the cards: a measure, and "
          "a habit for each crowd. If both habits are right it earns a rosette, whoever you accuse. "
          "Rosettes don’t affect your stars. A tip erases a hunch on the measure that it tells, or "
          "your latest if you’re left with too many."
        </p>
        <p id="about-clean-sheet">
          <strong>"Clean sheet. "</strong>
          "Lost in a bad theory? “Clean sheet”, under the cards, rules everyone back in, erases "
          "your hunches, empties your notebook and rewinds the tape, as often as you like and for "
          "no stars. Tips stay told and paid for. Tails aren’t returned, but a guest you’ve "
          "tailed can be tailed again without using one."
        </p>
        <p>
          "The tape loops, and you can take as long as you like. "
          "The right guest earns three stars, less one for each tip that you buy. "
          "After the accusation, choose any guest to see them beside the one with the wrong badge."
        </p>
        <div class="wide-only"><shortcuts.Sheet commands={keys.commands}/></div>
        <button class="primary" on.click={@is_open = false}>"Back to the ballroom"</button>
      </div>
    </dialog.Dialog>
  }
}
