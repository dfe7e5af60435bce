// Looks at each of these real times, with the clock that far ahead, and returns what was found.
fn findings(looks: [(Duration, Duration)]) -> List<Finding> {
  start = read_clocks()
  var watch = Watch(start)
  looks.map(((passed, lead)) => {
    watch.look(Reading { real: start.real + passed, clock: start.clock + passed + lead })
  })
}

test "only a step ahead of over a minute starts a doubt" {
  expect findings([(1s, 60s), (2s, 120s), (5h, 120s)]) == [:steady, :steady, :steady]
  expect findings([(1s, 60s + 1us)]) == [:jumped]
}

test "a step that corrects an earlier one back is doubted too" {
  expect findings([(1s, -1h), (2s, 0s), (3s, 0s)]) == [:steady, :jumped, :still_ahead]
}

test "a doubt ends once the clock is at most a minute ahead" {
  lead = each(60s, 0s, -1h)
  expect findings([(1s, 1h), (2s, 60s + 1us), (3s, lead), (4s, lead)])
    == [:jumped, :still_ahead, :came_back, :steady]
}

test "a doubt ends after ten minutes, and the next is measured from the new time" {
  expect findings([(1s, 1h), (601s - 1us, 1h), (601s, 1h), (602s, 2h), (603s, 1h)])
    == [:jumped, :still_ahead, :stayed_ahead, :jumped, :came_back]
}

test "a further step starts the ten minutes again, even as they run out, unless it's small" {
  expect findings([(1s, 1h), (601s, 2h), (1_200s, 1h), (1_201s, 1h)])
    == [:jumped, :still_ahead, :still_ahead, :stayed_ahead]
  expect findings([(1s, 1h), (300s, 61m), (601s, 61m)]) == [:jumped, :still_ahead, :stayed_ahead]
}
