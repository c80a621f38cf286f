test "the arrow keys can reach every target, wherever the ladder is" (served: HighFlat?) {
  targets = all(served)
  var reached: List<Target> = [:place(:stair(1))], at = 0
  while at < reached.size {
    for key in ["ArrowLeft", "ArrowRight", "ArrowUp", "ArrowDown"] {
      next =
        neighbor(reached[at], direction_of(key) else panic("it's an arrow"), targets) else continue
      if not reached.has(next) { reached.push(next) }
    }

    at += 1
  }

  expect targets.filter(target => not reached.has(target)).is_empty()
}
