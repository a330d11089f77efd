// How long the page searches for a fair round. No shift is known to outlast it, so it's a port, by
// which a test can cut the search short.
import ./rules/levels { ShiftNumber }
import ./rules/round

pub port Patience {
  most_tries(shift: ShiftNumber) pure -> Int
}

pub data UsualPatience {}

pub UsualPatience is Patience {
  fn most_tries(self, _shift: ShiftNumber) -> Int { round.usual_tries }
}
