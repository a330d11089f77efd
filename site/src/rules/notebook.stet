// What the notebook says of a guest. It's given only the guest list and the tape, so it can't treat
// the stray differently, or tell anything that an onlooker couldn't see.
import ./guests { Guest }
import ./measures { Profile, Stop, partners }
import ./sides { Side }
import ./tape { Tape }

// `people` is the commonest size of the guest's chat, or none if they never talked there.
pub data NotedStop { stop: Stop, people: Int? }

// `guest` is their place in the round's list.
pub data Entry { key guest: Int, name: Text, badge: Side, profile: Profile, stops: List<NotedStop> }

pub fn entry(invited: [Guest], tape: Tape, guest: Int) -> Entry {
  Entry {
    guest,
    name: invited[guest].name,
    badge: invited[guest].badge,
    profile: measures.measure(tape, guest) else panic("a round's guests can all be measured"),
    stops: measures.stops(tape, guest).map(stop => note_stop(tape, guest, stop)),
  }
}

fn note_stop(tape: Tape, guest: Int, stop: Stop) -> NotedStop {
  sizes = List.filled_by(stop.frames, i => 1 + partners(tape, guest, stop.arrived + 1 + i).size)
  NotedStop { stop, people: commonest_chat(sizes) }
}

// Each size is that of the guest's chat in one frame, which is 1 if they're alone.
fn commonest_chat(sizes: [Int]) -> Int? {
  // Time alone is left out, and a tie goes to the larger chat.
  claim (result is none) == every size in sizes { size < 2 }
  claim if result is some(people) { people >= 2 and sizes.has(people) }
  claim if result is some(people) {
    every size in sizes {
      size < 2
        or frames_in(sizes, size) < frames_in(sizes, people)
        or (frames_in(sizes, size) == frames_in(sizes, people) and size <= people)
    }
  }

  sizes.filter(size => size > 1).max_by(size => (sizes.count(other => other == size), size))
}

spec fn frames_in(sizes: [Int], people: Int) -> Int { sizes.count(size => size == people) }
