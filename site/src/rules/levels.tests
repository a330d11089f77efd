// Each round's stray, and the meters that all its guests walk.
fn summary(shift: ShiftNumber) -> Text {
  rounds = Level.all.filter_map(level => level.deal(shift))
  rounds
    .map(dealt => {
      walked = dealt.tape.frames[900].sum(pose => pose.walked)
      "{dealt.guests[dealt.stray()].name} {walked.to_fixed(1)}"
    })
    .join(", ")
}

// Saves and links hold only a shift's number, so a change that fails this changes their rounds. If
// that's meant, record the new answers here.
test "a shift's number gives the rounds that it has given before" {
  expect summary(1) == "Mabel 719.5, Gus 969.9, Olga 1666.0, Edie 1414.7, Dev 1565.2"
  expect summary(999_999) == "Vera 837.0, Ned 1041.2, Ada 1819.0, Kit 2438.3, Theo 2435.9"
}
