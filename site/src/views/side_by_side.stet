// A few guests' figures and stops, for the player to compare.
import fields
import extra/data_table
import ../game
import ../playback
import ../rules/habits { Aspect }
import ../rules/notebook { Entry, NotedStop }
import ../rules/sides { Side }
import ../rules/tape { frames_per_second, last_frame, tape_seconds }
import ./badge { Badge }
import ./figures { meaning, reading_text }

data Line {
  name: Text,
  badge: Side,
  spacing: Text,
  pauses: Text,
  company: Text,
  route: Text,
  pace: Text,
}

Line is fields.Fields

fn line_for(entry: Entry) -> Line {
  shown = Aspect.all.map(aspect => reading_text(aspect, entry.profile.of(aspect)))
  Line {
    name: entry.name,
    badge: entry.badge,
    spacing: shown[0],
    pauses: shown[1],
    company: shown[2],
    route: shown[3],
    pace: shown[4],
  }
}

pub view FigureTable(entries: List<Entry>) {
  live columns = [data_table.column("name", "Guest", sortable: false)] + Aspect.all.map(
    aspect => data_table.column(aspect.name, aspect.title, sortable: false, numeric: true)
  )
  live table = data_table.table(entries.map(line_for), line => line.name, @columns)

  <div class="side-by-side">
    <data_table.Table table={@table} label="Figures" cards={false}>
      view cell(line, field) {
        if field == "name" {
          <Badge side={line.badge}/>" {line.name}"
        } else {
          "{@table.cell_text(line, field)}"
        }
      }
    </data_table.Table>
    <small class="muted">"Route is {meaning(:route)}."</small>
  </div>
}

// `on.choose` is sent the guest, and the second at which the chosen stop starts.
pub view Strips(entries: List<Entry>, on.choose: (Int, F64)) {
  <div class="side-by-side">
    for entry in entries {
      <Strip entry={entry} on.choose={on.choose((entry.guest, value))}/>
    }
  </div>
}

// A stop may be too short to touch on the tape's scale, so each also has a button below.
view Strip(entry: Entry, on.choose: F64) {
  <section class="strip" aria-label="{entry.name}’s stops">
    <h3>
      "{entry.name} "
      <small><Badge side={entry.badge}/>" {game.conventions.of(entry.badge)} badge"</small>
    </h3>
    <div class="track" aria-hidden="true">
      for noted in entry.stops key noted.stop.arrived {
        <span
          class="bar"
          role="presentation"
          class.alone={noted.people is none}
          class.unfinished={noted.stop.is_cut_off}
          style.left="{percent_of_tape(noted.stop.arrived)}%"
          style.width="{percent_of_tape(noted.stop.frames)}%"
          on.click={on.choose(seconds_in(noted.stop.arrived))}
        ></span>
      }
      <span class="playhead" style.left="{100.0 * playback.seconds / tape_seconds}%"></span>
    </div>
    <div class="stops">
      for noted in entry.stops key noted.stop.arrived {
        <StopButton noted={noted} on.choose={on.choose(value)}/>
      }
    </div>
  </section>
}

view StopButton(noted: NotedStop, on.choose: F64) {
  live start = seconds_in(noted.stop.arrived)
  live length = seconds_in(noted.stop.frames)

  <button
    class="plain stop"
    class.unfinished={noted.stop.is_cut_off}
    class.now={@start <= playback.seconds < @start + @length}
    on.click={on.choose(@start)}
  >
    <strong>"{@length.to_fixed(1)} s "</strong>
    <span>
      if noted.people is some(people) { "chat of {people} " } else { "alone " }
    </span>
    <small>"at {@start.to_fixed(1)} s"</small>
    if noted.stop.is_cut_off { <em>" unfinished"</em> }
  </button>
}

fn seconds_in(frames: Int) -> F64 { F64(frames) / F64(frames_per_second) }
fn percent_of_tape(frames: Int) -> F64 { 100.0 * F64(frames) / F64(last_frame) }
