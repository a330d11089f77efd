// The reveal's comparison of the stray with both crowds.
import icons { Icon }
import ../game
import ../rules/attempt { Verdict }
import ../rules/comparing { beside_stray }
import ../rules/habits { Aspect, differences_between }
import ../rules/notebook { Entry }
import ../rules/round { Round }
import ../rules/sides { Side }
import ../watching
import ./badge { Badge }
import ./dot_plot { DotPlot }
import ./figures { meaning, reading_text }
import ./hunch_pad { Penciled }
import ./side_by_side { FigureTable, Strips }

pub view Evidence(round: Frozen<Round>, verdict: Verdict) {
  live stray = round.guests[round.stray()]
  live giveaways = differences_between(round.crowds)
  live entries = shown_guests(round.stray(), watching.suspect)
    .map(guest => notebook.entry(round.guests, round.tape, guest))

  <aside class="sidebar">
    <hgroup>
      <p class="eyebrow">"Despite the {game.conventions.of(@stray.badge)} badge"</p>
      <h2>"{@stray.name} belongs with the {game.conventions.of(@stray.badge.other())}"</h2>
      <p class="legend">
        for side in Side.all {
          <span><Badge side={side}/>" {game.conventions.of(side)}"</span>
        }
        <span class="stray">"▼ {@stray.name}"</span>
        if watching.compared is some(name) { <span class="chosen">"◯ {name}"</span> }
      </p>
    </hgroup>
    for hunch in game.progress.current.hunches key hunch.aspect() {
      <Penciled hunch={hunch}>
        if verdict.answers.has(hunch) {
          <strong class="marking right"><Icon name={icons.award}/>"Right, for a rosette"</strong>
        } else {
          <strong class="marking">"Wrong"</strong>
        }
      </Penciled>
    }
    <BesideStray round={round} entries={@entries}/>
    for aspect in Aspect.all.sorted_by(aspect => not @giveaways.has(aspect)) {
      <Comparison round={round} aspect={aspect}/>
    }
    <small class="muted">"Each mark is a guest. A crowd’s figure is its average."</small>
    if watching.suspect is some(chosen) {
      // The stray is always in the spotlight, so their stops leave the chosen guest beside them.
      <div class="both-stops">
        <Strips entries={@entries} on.choose={watching.watch_from(chosen, value.1)}/>
      </div>
    }
  </aside>
}

// The guests whose figures and stops are shown.
fn shown_guests(stray: Int, chosen: Int?) -> List<Int> {
  if chosen is none { return [] }
  if beside_stray(chosen, stray) is some(guest) { [stray, guest] } else { [stray] }
}

view BesideStray(round: Frozen<Round>, entries: List<Entry>) {
  <section class="beside">
    <label>
      <span>"Beside {round.guests[round.stray()].name}"</span>
      <select
        id="chosen"
        value={watching.suspect_name else ""}
        on.change={watching.follow(round.guests.find_where(guest => guest.name == value))}
      >
        <option value="">"Choose any guest"</option>
        for guest in round.guests key guest.name {
          <option value={guest.name}>{guest.name}</option>
        }
      </select>
    </label>
    if not entries.is_empty() { <FigureTable entries={entries}/> }
  </section>
}

view Comparison(round: Frozen<Round>, aspect: Aspect) {
  live is_telling = differences_between(round.crowds).has(aspect)

  // The crowd with the lower reading is on the left, as it is in the plot.
  live lower = if round.findings().average(:gold).of(aspect)
      <= round.findings().average(:blue).of(aspect) {
    Side.gold
  } else {
    Side.blue
  }

  <section class="comparison {aspect.name}" class.shared={not @is_telling}>
    <header>
      <h3>"{aspect.title} " <small>{meaning(aspect)}</small></h3>
      <span class="finding">{round.findings().conclusion(round.crowds, aspect)}</span>
    </header>
    <DotPlot
      round={round}
      aspect={aspect}
      chosen={watching.compared}
      stray_figure={reading_text(aspect, round.findings().stray.profile.of(aspect))}
    />
    <dl>
      <CrowdFigure round={round} aspect={aspect} side={@lower} shows_habit={@is_telling}/>
      <CrowdFigure round={round} aspect={aspect} side={@lower.other()} shows_habit={@is_telling}/>
    </dl>
  </section>
}

view CrowdFigure(round: Frozen<Round>, aspect: Aspect, side: Side, shows_habit: Bool) {
  <div class="{side.name}">
    <dt class="sr-only">{game.conventions.of(side)}</dt>
    <dd class="figure">
      <Badge side={side}/>" {reading_text(aspect, round.findings().average(side).of(aspect))}"
    </dd>
    if shows_habit {
      <dd class="habit">{round.crowds.of(side).words(aspect)}</dd>
    }
  </div>
}
