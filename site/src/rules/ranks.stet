// What the report names the player, for the stars of a whole shift.
pub table rank(stars: Int) -> Str {
  15      => "House Detective"
  12..=14 => "Head Concierge"
  8..=11  => "Keen Bellhop"
  4..=7   => "Coat Check Trainee"
  else    => "Potted Palm"
}
