// The reveal's comparison of the stray with both crowds.
import icons { Icon }
import ../game
import ../rules/habits { Aspect, differences_between }
import ../rules/round { Round }
import ../rules/shift { Verdict }
import ../rules/sides { Side }
import ./badge { Badge }
import ./dot_plot { DotPlot }
import ./figures { meaning, reading_text }
import ./hunch_pad { Penciled }

pub view Evidence(round: Frozen<Round>, verdict: Verdict) {
  live stray = round.guests[round.stray()]

  <aside class="sidebar">
    <hgroup>
      <p class="eyebrow">"Despite the {game.conventions.of(@stray.badge)} badge"</p>
      <h2>"{@stray.name} belongs with the {game.conventions.of(@stray.badge.other())}"</h2>
      <p class="legend">
        for side in Side.all {
          <span><Badge side={side}/>" {game.conventions.of(side)}"</span>
        }
        <span class="stray">"▼ {@stray.name}"</span>
        if not verdict.is_right() { <span>"◯ {verdict.accused}"</span> }
      </p>
    </hgroup>
    for hunch in game.progress.current.hunches key hunch.aspect() {
      <Penciled hunch={hunch}>
        if verdict.answers.has(hunch) {
          <strong class="marking right"><Icon name={icons.award}/>"Right, for a rosette"</strong>
        } else {
          <strong class="marking">"Wrong"</strong>
        }
      </Penciled>
    }
    for aspect in Aspect.all {
      <Comparison round={round} aspect={aspect} verdict={verdict}/>
    }
    <small class="muted">"Each mark is a guest. A crowd’s figure is its average."</small>
  </aside>
}

view Comparison(round: Frozen<Round>, aspect: Aspect, verdict: Verdict) {
  live is_telling = differences_between(round.crowds).has(aspect)

  // The crowd with the lower reading is on the left, as it is in the plot.
  live lower = if round.findings().average(:gold).of(aspect)
      <= round.findings().average(:blue).of(aspect) {
    Side.gold
  } else {
    Side.blue
  }

  <section class="comparison {aspect.name}" class.shared={not @is_telling}>
    <header>
      <h3>"{aspect.title} " <small>{meaning(aspect)}</small></h3>
      <span class="finding">{round.findings().conclusion(round.crowds, aspect)}</span>
    </header>
    <DotPlot
      round={round}
      aspect={aspect}
      accused={verdict.accused}
      stray_figure={reading_text(aspect, round.findings().stray.profile.of(aspect))}
    />
    <dl>
      <CrowdFigure round={round} aspect={aspect} side={@lower} shows_habit={@is_telling}/>
      <CrowdFigure round={round} aspect={aspect} side={@lower.other()} shows_habit={@is_telling}/>
    </dl>
  </section>
}

view CrowdFigure(round: Frozen<Round>, aspect: Aspect, side: Side, shows_habit: Bool) {
  <div class="{side.name}">
    <dt class="sr-only">{game.conventions.of(side)}</dt>
    <dd class="figure">
      <Badge side={side}/>" {reading_text(aspect, round.findings().average(side).of(aspect))}"
    </dd>
    if shows_habit {
      <dd class="habit">{round.crowds.of(side).words(aspect)}</dd>
    }
  </div>
}
