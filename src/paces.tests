// These helpers have just been asked for something, and the others are idle.
fn Paces.ask(edit self, helpers: [blocks.HelperId], now: Duration) {
  @note_idle(Map.of(helpers, helper => (helper, now)), now)
}

test "a helper lags from when one that's over twice as quick is idle, until it's idle or lost" {
  var paces = Paces.new(3)
  for helper, time in [100ms, 200ms, 201ms] { paces.note_answer(helper, time) }
  paces.ask([0, 1, 2], 1s)
  paces.ask([1, 2], 5s)
  if each(true, false) { paces.ask([0, 1, 2], 6s) } else { paces.ask([1, 2], 6s) }
  expect [0, 1, 2].map(helper => paces.has_lagged(helper, 2s, 7s)) == [false, false, true]
  expect not paces.has_lagged(2, 2s, 6999ms)

  if each(true, false) { paces.ask([0, 1], 8s) } else { paces.note_loss(2) }
  expect not paces.has_lagged(2, 2s, 1h)
}

test "a helper that slows down late in a long run is noticed during its first slow answer" {
  var paces = Paces.new(2)
  for answer in 0..10_000 { paces.note_answer(answer % 2, 50ms) }
  paces.note_idle(Map.of_pairs([(1, 0s)]), 1s)
  expect paces.has_lagged(1, 2s, 3s)
}
