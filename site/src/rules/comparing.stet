// Whom the reveal puts beside the stray, in its words, its figures and its picture.

// It's the chosen guest, unless that's the stray. They may be given by name or by place.
pub fn beside_stray<Who: Equal + Copy>(chosen: Who?, stray: Who?) -> Who? {
  if chosen == stray { none } else { chosen }
}

expect beside_stray<Int>(3, 7) == 3
expect beside_stray<Int>(7, 7) is none and beside_stray<Int>(none, 7) is none
