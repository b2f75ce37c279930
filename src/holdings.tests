// Returns the requests that lead up to a comparison, and confirms each one.
fn Holdings.steps_for(edit self, low: Block, high: Block) -> List<Step> {
  var steps = List<Step>()
  loop {
    step = @request(Tile { low, high }, [])
    expect @confirm(step)
    if step is :compare(_) { return steps }
    steps.push(step)
  }
}

test "only missing blocks are loaded, and room is made first" {
  var holdings = Holdings.new(2)
  expect holdings.steps_for(0, 0) == [:load(0)]
  expect holdings.steps_for(0, 1) == [:load(1)]
  expect holdings.steps_for(1, 1).is_empty()
  expect holdings.steps_for(1, 2) == [:drop(0), :load(2)]
  expect holdings.steps_for(3, 4) == [:drop(1), :load(3), :drop(2), :load(4)]
}

test "a confirmation of something else loads nothing" {
  var holdings = Holdings.new(2)
  tile = Tile { low: 0, high: 1 }
  expect holdings.request(tile, []) == :load(0)
  expect not holdings.confirm(each(:load(1), :drop(0), :compare(tile)))
  expect holdings.loaded.is_empty()
}
