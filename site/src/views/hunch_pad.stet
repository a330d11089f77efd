// Where the player pencils in hunches. It isn't given the round, so it can't hint at the answer.
import icons { Icon }
import ../game
import ../moves
import ../rules/habits { Aspect }
import ../rules/hunches { Habit, Hunch, offered }
import ../rules/sides { Side }
import ../watching
import ./badge { Badge }

pub view HunchPad() {
  live written = game.progress.current.hunches
  live spare = game.progress.left_to_spot() - @written.size

  // The pad appears with its form closed. A half-written hunch is also dropped if a tip or another
  // tab changes what may be written, which a replay of the round needn't.
  task close_form {
    restart on game.which_round, game.told, @written

    watching.set_editing(:nothing)
  }

  <section class="pad" aria-label="Your hunches" tabindex="-1">
    for hunch in @written key hunch.aspect() {
      if watching.editing == :hunch_on(hunch.aspect()) {
        <HunchForm changed={hunch} on.close={watching.set_editing(:nothing)}/>
      } else {
        <Penciled hunch={hunch}>
          <button
            class="small ghost"
            aria-label="Change your hunch on {hunch.aspect().name}"
            on.click={watching.set_editing(:hunch_on(hunch.aspect()))}
          >
            "Change"
          </button>
          <button
            class="small ghost"
            aria-label="Erase your hunch on {hunch.aspect().name}"
            on.click={moves.erase_hunch(hunch.aspect())}
          >
            "Erase"
          </button>
        </Penciled>
      }
    }
    if @spare > 0 and watching.editing == :new_hunch {
      <HunchForm changed={none} on.close={watching.set_editing(:nothing)}/>
    } else if @spare > 0 {
      <div class="offer">
        <small class="muted">"Room for {@spare.with_noun("hunch", "hunches")}"</small>
        <button on.click={watching.set_editing(:new_hunch)}>
          <Icon name={icons.pencil}/>"Pencil in a hunch"
        </button>
      </div>
    }
  </section>
}

// `children` go beside its heading.
pub view Penciled(hunch: Hunch, children: view()) {
  <div class="hunch">
    <header>
      <span class="title"><Icon name={icons.pencil}/>" Hunch on {hunch.aspect().name}"</span>
      children()
    </header>
    <p>
      <span><Badge side={Side.gold}/>" {hunch.gold.words()}? "</span>
      <span><Badge side={Side.blue}/>" {hunch.blue.words()}?"</span>
    </p>
  </div>
}

// The measures that haven't been told, and have no hunch but the one that's being changed.
fn open_aspects(changed: Hunch?) -> List<Aspect> {
  others = game.progress.current.hunches.filter(hunch => hunch != changed)
  Aspect.all.filter(
    aspect => not game.told.has(aspect) and not others.any(hunch => hunch.aspect() == aspect)
  )
}

view HunchForm(changed: Hunch?, on.close) {
  var aspect = changed?.aspect() else open_aspects(changed)[0]
  var gold_words = changed?.gold.words() else ""
  var blue_words = changed?.blue.words() else ""
  live gold = offered(@aspect).first_where(habit => habit.words() == @gold_words)
  live blue = offered(@aspect).first_where(habit => habit.words() == @blue_words)
  live is_same = @gold is not none and @gold == @blue

  fn choose_aspect(chosen: Aspect) {
    @aspect = chosen
    @gold_words = ""
    @blue_words = ""
  }

  fn write() {
    moves.write_hunch(Hunch { gold: @gold else return, blue: @blue else return }, changed?.aspect())
    on.close()
  }

  <form
    id="hunch-form"
    class="hunch"
    on.mount={Window.scroll_into_view("hunch-form")}
    on.submit={write()}
  >
    <label>
      <span>"Measure"</span>
      <select id="measure" autofocus value={@aspect} on.change={choose_aspect(value)}>
        for choice in open_aspects(changed) {
          <option value={choice.name}>{choice.title}</option>
        }
      </select>
    </label>
    <HabitField side={Side.gold} aspect={@aspect} words={edit @gold_words}/>
    <HabitField side={Side.blue} aspect={@aspect} words={edit @blue_words}/>
    if @is_same {
      <small role="alert">"Give each crowd a different habit."</small>
    }
    <footer>
      <button type="button" class="ghost" on.click={on.close()}>"Cancel"</button>
      <button disabled={@gold is none or @blue is none or @is_same}>"Pencil it in"</button>
    </footer>
  </form>
}

view HabitField(side: Side, aspect: Aspect, edit words: Text) {
  <label>
    <span><Badge side={side}/>" {game.conventions.of(side)}"</span>
    <select id="habit-{side.name}" value={edit @words}>
      <option value="">"Choose a habit"</option>
      for habit in offered(aspect) key habit.words() {
        <option value={habit.words()}>{habit.words()}</option>
      }
    </select>
  </label>
}
