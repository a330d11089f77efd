import ./levels { Level }
import ./onlooker

expect commonest_chat([]) is none and commonest_chat([1, 1]) is none
expect commonest_chat([1, 1, 1, 2]) == 2
expect commonest_chat([2, 5, 2, 3]) == 2
expect commonest_chat([2, 2, 4, 4, 3, 3, 5]) == 4

test "every guest's entry has the reveal's readings, and the stops that a plain model sees" {
  set_time_limit(2m)
  round = each(Level.all).deal(each(1, 2)) else panic("no fair round was found")
  for i, guest in round.guests {
    noted = entry(round.guests, round.tape, i)
    expect (noted.guest, noted.name, noted.badge) == (i, guest.name, guest.badge)
    expect noted.profile == round.profiles()[i]

    seen = onlooker.stops_seen(round.tape, i)
    expect seen == noted.stops.map(
      at => (at.stop.arrived, at.stop.arrived + at.stop.frames, at.people else 0)
    )
    expect noted.stops.map(at => at.stop.is_cut_off) == seen.map(stop => stop.1 == 900)
  }
}
