// Every guest's reading of one aspect, along a line. Gold badges are above it, and blue below.
import ../rules/habits { Aspect }
import ../rules/findings { noticeable_gap }
import ../rules/round { Round }

const width = 360.0
const inset = 10.0

// The scale fits the readings, but isn't stretched so far that a trifling gap looks large.
fn positions(readings: [Int], least_span: Int) -> List<F64> {
  (some(low), some(high)) = (readings.min(), readings.max()) else return []
  scale = (width - 2.0 * inset) / F64(max(high - low, least_span))
  readings.map(reading => width / 2.0 + (F64(reading) - F64(low + high) / 2.0) * scale)
}

expect positions([100, 300, 150], 90) == [10.0, 350.0, 95.0]
expect positions([120, 130], 170) == [170.0, 190.0]
expect positions([200, 200], 150) == [180.0, 180.0]

pub view DotPlot(round: Frozen<Round>, aspect: Aspect, chosen: Text?, stray_figure: Str) {
  live xs =
    positions(round.profiles().map(profile => Int(profile.of(aspect))), 3 * noticeable_gap(aspect))

  <dl class="stray" style.--mark="{100.0 * @xs[round.stray()] / width}cqw">
    <dt class="sr-only">{round.guests[round.stray()].name}</dt>
    <dd class="figure">{stray_figure}</dd>
  </dl>
  <svg viewBox="0 0 {width} 38" role="img" aria-label="{aspect.title} of every guest">
    <line x1="0" x2={width} y1="21" y2="21" stroke="var(--brass-line)"/>
    for i, guest in round.guests key i {
      if i == round.stray() { continue }

      // The marks are staggered, so that equal readings don't hide each other.
      y = (if guest.badge == :gold { 10 } else { 27 }) + 2 * (i % 3)
      <g class="mark-{i}" transform="translate({@xs[i]} {y})">
        if guest.badge == :gold {
          <circle r="3.5" fill="var(--gold)" opacity="0.8"/>
        } else {
          <path d="M0 -4.5 4.5 0 0 4.5 -4.5 0Z" fill="var(--blue)" opacity="0.8"/>
        }
        if guest.name == chosen {
          <circle class="chosen" r="6.5" fill="none" stroke="var(--chosen)" stroke-width="1.5"/>
        }
      </g>
    }
    <path
      class="mark-{round.stray()}"
      transform="translate({@xs[round.stray()]} 0)"
      d="M-6 0H6L1 8V38H-1V8Z"
      fill="var(--stray)"
    />
  </svg>
}
