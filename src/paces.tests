// These helpers have just been asked for something, and the others are idle.
fn Paces.ask(edit self, helpers: [HelperId], now: Duration) {
  @mark_outpaced(Map.of(helpers, helper => (helper, now)), now)
}

test "a helper lags from when one that's over twice as quick is idle, until it's idle or lost" {
  var paces = Paces.new(3, 2s)
  for helper, time in [100ms, 200ms, 201ms] { paces.note_answer(helper, time) }
  paces.ask([0, 1, 2], 1s)
  paces.ask([1, 2], 5s)
  if each(true, false) { paces.ask([0, 1, 2], 6s) } else { paces.ask([1, 2], 6s) }
  expect [0, 1, 2].map(helper => paces.lags(helper, 7s)) == [false, false, true]
  expect not paces.lags(2, 6999ms)

  if each(true, false) { paces.ask([0, 1], 8s) } else { paces.note_loss(2) }
  expect not paces.lags(2, 1h)
}

test "a helper that slows down late in a long run is noticed during its first slow answer" {
  var paces = Paces.new(2, 2s)
  for answer in 0..10_000 { paces.note_answer(answer % 2, 50ms) }
  paces.mark_outpaced(Map.of_pairs([(1, 0s)]), 1s)
  expect paces.lags(1, 3s)
}

test "a helper that's late is always slow, and one that lags is only slow if there's relief" {
  var paces = Paces.new(3, 2s)
  paces.note_answer(2, 1s)
  paces.ask([1, 2], 0s)
  busy: Busy = Map.of_pairs([(1, 0s), (2, 1s)])
  expect paces.slow_helpers(busy, true, 1999ms) == [false, false, false]
  expect paces.slow_helpers(busy, true, 2s) == [false, true, true]
  expect paces.slow_helpers(busy, false, 2s) == [false, true, false]
}
