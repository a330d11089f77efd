import ../rules/attempt { stars_per_round }

pub view Stars(count: Int) {
  <span class="stars" role="img" aria-label={count.with_noun("star", "stars")}>
    "{"★".repeat(count)}{"☆".repeat(stars_per_round - count)}"
  </span>
}
