// Each round's stray, and the meters that all its guests walk.
fn summary(shift: ShiftNumber) -> Text {
  rounds = Level.all.filter_map(level => level.deal(shift))
  rounds
    .map(dealt => {
      walked = dealt.tape.frames[900].sum(pose => pose.walked)
      "{dealt.guests[dealt.stray()].name} {walked.to_fixed(1)}"
    })
    .join(", ")
}

// Saves and links hold only a shift's number, so a change that fails this changes their rounds. If
// that's meant, record the new answers here.
test "a shift's number gives the rounds that it has given before" {
  expect summary(1) == "Mabel 981.7, Gus 1225.8, Olga 1651.9, Edie 1241.5, Dev 1624.6"
  expect summary(999_999) == "Vera 870.3, Ned 1066.0, Ada 1790.2, Kit 2396.2, Theo 1792.4"
}
