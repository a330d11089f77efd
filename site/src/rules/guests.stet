// All that can be seen of the guests before they move. Nothing here knows who the stray is.
import math { tau }
import random { Rng }
import ./room
import ./sides { Side }
import ./vector { Vector }

// The coats are muted, so that none can be taken for a badge.
pub table Coat | color: Literal {
  charcoal     | "#33363f"
  wine         | "#7a2e43"
  forest       | "#35573f"
  plum         | "#5c4170"
  ivory        | "#e6ddcb"
  dove         | "#9a9ba3"
  rose         | "#c48b92"
  sage         | "#8a9c78"
}

pub table Skin | color: Literal {
  pale         | "#f3d3b8"
  olive        | "#dcae85"
  brown        | "#b07a50"
  dark         | "#74492e"
}

pub table Hair | color: Literal {
  black        | "#1b1719"
  chestnut     | "#4f3020"
  auburn       | "#8f3f22"
  sandy        | "#b59a6c"
  silver       | "#cfcdd0"
}

pub type Hairdo = cropped | long | bun | curly | bald | hat

pub data Looks { coat: Coat, skin: Skin, hair: Hair, hairdo: Hairdo }
pub data Guest { name: Text, badge: Side, looks: Looks, start: Vector, facing: F64 }

const names: List<Text> = [
  "Ada", "Amir", "Basil", "Bea", "Cleo", "Cyrus", "Dev", "Dot", "Edie", "Emeka", "Faye", "Felix",
  "Greta", "Gus", "Hana", "Hugo", "Ines", "Ivo", "Jun", "Juno", "Kit", "Kofi", "Lars", "Lupe",
  "Mabel", "Milo", "Ned", "Noor", "Olga", "Otis", "Pia", "Quinn", "Ravi", "Rosa", "Sol", "Suki",
  "Theo", "Uma", "Vera", "Walt", "Ximena", "Yusuf", "Zelda", "Zev",
]

// The floor has room for no more than this.
pub type Headcount = Int where 4 <= it <= 30

// The guests are in the order of their names, and half of them wear each badge.
pub fn invite(edit rng: Rng, headcount: Headcount) -> List<Guest> {
  var badges = List.filled_by(headcount, i => if i % 2 == 0 { Side.gold } else { Side.blue })
  rng.shuffle(edit badges)

  var guests = List<Guest>()
  for i, name in rng.sample(names, headcount).sorted() {
    looks = random_looks(edit rng)
    start = free_place(edit rng, guests.map(guest => guest.start))
    guests.push(Guest { name, badge: badges[i], looks, start, facing: rng.float() * tau })
  }

  guests
}

fn random_looks(edit rng: Rng) -> Looks {
  Looks {
    coat: Coat.all[rng.below(Coat.all.size)],
    skin: Skin.all[rng.below(Skin.all.size)],
    hair: Hair.all[rng.below(Hair.all.size)],
    hairdo: Hairdo.all[rng.below(Hairdo.all.size)],
  }
}

fn free_place(edit rng: Rng, taken: [Vector]) -> Vector {
  loop {
    place = room.random_place(edit rng, 1.0)
    if room.elbow_room(place, taken) >= 1.4 { return place }
  }
}
