// Each round's stray, and the meters that all its guests walk.
fn summary(shift: ShiftNumber) -> Text {
  rounds = Level.all.filter_map(level => level.deal(shift))
  rounds
    .map(dealt => {
      walked = dealt.tape.frames[900].sum(pose => pose.walked)
      "{dealt.guests[dealt.stray()].name} {walked.to_fixed(1)}"
    })
    .join(", ")
}

// Saves and links hold only a shift's number, so a change that fails this changes their rounds. If
// that's meant, record the new answers here.
test "a shift's number gives the rounds that it has given before" {
  expect summary(1) == "Mabel 610.9, Gus 1468.2, Olga 1631.7, Edie 1390.6, Dev 1586.3"
  expect summary(999_999) == "Vera 961.6, Ned 1167.6, Ada 1843.5, Kit 2373.4, Theo 2795.4"
}
