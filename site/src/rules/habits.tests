import random

test "two crowds differ in just the aspects that were picked" (seed: u32) {
  var rng = random.new(seed)
  for count in 1..=5 {
    differences = pick_differences(edit rng, count)
    crowds = generate(edit rng, differences)
    differing = Aspect.all.filter(aspect => crowds.gold.words(aspect) != crowds.blue.words(aspect))
    expect differing.size == count and differing.all(aspect => differences.has(aspect))
    expect differences_between(crowds) == differing
    expect crowds.gold.route != :buffet or crowds.blue.route != :buffet
    expect differences[0] is :spacing | :pauses | :company
  }
}
