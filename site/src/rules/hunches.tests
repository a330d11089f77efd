import random

test "the habits that are offered are just those that a card can show" {
  var rng = random.new(1), shown = Set<Text>()
  for i in 0..2000 {
    crowds = habits.generate(edit rng, habits.pick_differences(edit rng, 1 + i % 5))
    for aspect in differences_between(crowds) {
      for crowd in [crowds.gold, crowds.blue] { shown.add("{aspect.name}: {crowd.words(aspect)}") }
    }
  }

  on_offer =
    Aspect.all.flat_map(aspect => offered(aspect).map(habit => "{aspect.name}: {habit.words()}"))
  expect Set.of(on_offer) == shown and on_offer.size == 12
}

test "a saved hunch has to be of two different habits in one measure" {
  expect json.try_decode<Hunch>(`{"gold":{"pace":"slow"},"blue":{"pace":"brisk"}}`) is not none
  expect json.try_decode<Hunch>(`{"gold":{"pace":"slow"},"blue":{"pace":"slow"}}`) is none
  expect json.try_decode<Hunch>(`{"gold":{"pace":"slow"},"blue":{"route":"walls"}}`) is none
}
