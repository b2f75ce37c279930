const nobody_slow: [Bool] = [false, false]

fn Backlog.drain(edit self, helper: HelperId, is_slow: [Bool]) -> Text {
  var tiles = List<Text>()
  while @next(helper, is_slow) is some(tile) { tiles.push("{tile.low}{tile.high}") }
  tiles.join(" ")
}

test "one helper goes through the bands, longest first" {
  var backlog = Backlog.new(blocks.all_tiles(4), 1, 3)
  expect backlog.drain(0, [false]) == "00 01 11 03 13 02 12 22 23 33"
  expect backlog.is_empty()
}

test "an idle helper takes the later half of a long route, and the rest only from a slow helper" {
  var backlog = Backlog.new(blocks.all_tiles(4), 2, 3)
  expect backlog.next(0, nobody_slow) == Tile { low: 0, high: 0 }
  expect backlog.drain(1, nobody_slow) == "22 23 33 13 02 12"
  expect backlog.drain(1, [true, false]) == "11 03 01"
  expect backlog.is_empty()
}

test "a released route goes whole to the next helper that needs one" {
  var backlog = Backlog.new(blocks.all_tiles(4), 2, 3)
  tile = backlog.next(0, nobody_slow) else panic("there are tiles")
  backlog.put_back(0, tile)
  backlog.release(0)
  expect backlog.drain(1, nobody_slow) == "00 01 11 03 13 02 12 22 23 33"
}

test "the other tiles keep their order when some are taken out of turn" {
  var backlog = Backlog.new(blocks.all_tiles(3), 1, 2)
  for (low, high) in [(1, 1), (0, 2), (1, 2)] { backlog.remove(Tile { low, high }) }
  expect backlog.drain(0, [false]) == "00 01 22"
}
