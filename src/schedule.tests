import random
import ./blocks { Block }
import ./eligibility { Eligibility }
import ./genotype { Ploidy }
import ./placement { Placement }
import ./teams { Few, Room, expect_nearly_fewest_loads }
import ./trials { ploidies_of }

// A helper as it sees itself, which checks each request against what it really holds.
type FakeHelper {
  is_running: Bool = false,
  held: Set<Block> = Set(),
  owed: Action? = none,
  is_slow: Bool = false,
}

type Team {
  schedule: Schedule,
  tiles: Set<Tile>,
  limit: BlockLimit,
  helpers: List<FakeHelper>,
  loads: Int = 0,
  answers: List<Tile> = [],
  abandoned: Set<Tile> = Set(),  // The tiles that failed while slow helpers were comparing them.
}

fn Team.new(block_count: Size, helper_count: Count, limit: BlockLimit) -> Team {
  Team.for_tiles(blocks.all_tiles(block_count), helper_count, limit)
}

fn Team.for_tiles(tiles: List<Tile>, helper_count: Count, limit: BlockLimit) -> Team {
  schedule = Schedule.new(tiles, helper_count, limit)
  Team { schedule, tiles: Set.of(tiles), limit, helpers: List.filled(helper_count, FakeHelper {}) }
}

fn Team.dispatch(edit self) {
  for helper in 0..@helpers.size {
    action = @schedule.next_action(helper, @helpers.map(other => other.is_slow)) else continue
    edit fake = @helpers[helper]
    expect fake.owed is none and fake.is_running == (action is not :start)
    match action {
      :start => fake.is_running = true
      :send(:load(block)) => {
        expect fake.held.size < @limit and not fake.held.has(block)
        @loads += 1
      }
      :send(:drop(block)) => { expect fake.held.has(block) }
      :send(:compare(tile)) => { expect fake.held.has(tile.low) and fake.held.has(tile.high) }
    }

    fake.owed = action
  }
}

fn Team.answer(edit self, helper: HelperId) {
  edit fake = @helpers[helper]
  action = fake.owed.take() else return
  fake.is_slow = false
  report: Report = match action {
    :start => :ready
    :send(:load(block)) => {
      fake.held.add(block)
      :loaded(block)
    }
    :send(:drop(block)) => {
      fake.held.swap_remove(block)
      :dropped(block)
    }
    :send(:compare(tile)) => {
      @answers.push(tile)
      :compared(tile, @answers.size - 1)
    }
  }

  expect @schedule.accept(helper, report)
}

fn Team.stall(edit self, helper: HelperId) {
  @helpers[helper].is_slow = @helpers[helper].owed is not none
}

fn Team.kill(edit self, helper: HelperId, cause: Failure) {
  if not @helpers[helper].is_running { return }
  @helpers[helper] = FakeHelper {}
  failed_before = @failures()
  @schedule.lose(helper, cause, @helpers.map(other => other.is_slow))
  for fake in @helpers {
    some(:send(:compare(tile))) = fake.owed else continue
    if @failures().has(tile) and not failed_before.has(tile) {
      expect fake.is_slow
      @abandoned.add(tile)
    }
  }
}

fn Team.failures(self) -> Map<Tile, Failure> {
  Map.of_pairs(@schedule.ledger.outcomes.filter_map((tile, outcome) => {
    if outcome is :failed(cause) { (tile, cause) } else { none }
  }))
}

// Runs to the end, with `act` playing each helper that owes an answer.
fn Team.finish_with(edit self, act: fn(edit Team, HelperId)) {
  while not @schedule.is_finished() {
    @dispatch()
    expect @helpers.any(fake => fake.owed is not none)  // Or else the run would hang.
    for helper in 0..@helpers.size {
      if @helpers[helper].owed is not none { act(edit self, helper) }
    }
  }

  expect @schedule.ledger.outcomes.size == @tiles.size
  expect @schedule.attempts.histories.all((_, history) => history.losses <= 6)
  for tile, outcome in @schedule.ledger.outcomes {
    expect @tiles.has(tile)

    // The first answer is the one that counts, and only a slow one can be lost to a failure.
    match outcome {
      :scored(offset) => { expect @answers.find(tile) == offset }
      :failed(_) => { expect not @answers.has(tile) or @abandoned.has(tile) }
    }
  }
}

fn Team.finish(edit self) { @finish_with((edit team, helper) => team.answer(helper)) }

test "healthy helpers compare each tile once" {
  var team = Team.new(each(0..9), each(1..5), each(2..6))
  team.finish()
  expect team.answers.size == team.schedule.ledger.outcomes.size
}

test "a helper with room for everything loads each block once" {
  var team = Team.new(8, 1, each(8, 9, 100))
  team.finish()
  expect team.loads == 8
}

test "loads stay near the fewest that any schedule could need" {
  (block_count, helper_count, limit) = (60, each(1, 4), each(2, 4, 8))
  var team = Team.new(block_count, helper_count, limit)
  team.finish()
  expect_nearly_fewest_loads(team.loads, block_count, limit)
}

// Runs to the end with equally quick helpers, none of which may do much more than its share.
fn Team.finish_evenly(edit self) {
  var answered = List.filled(@helpers.size, 0)
  @finish_with((edit playing, helper) => {
    playing.answer(helper)
    answered[helper] += 1
  })

  expect answered.all(count => count * answered.size <= answered.sum() * 3 / 2)
}

test "equally quick helpers share the work evenly, whatever their limit" {
  var team = Team.new(each(30, 47), each(2..5), each(2, 3, 8, 29, 30, 31, 100, Int.max_value()))
  team.finish_evenly()
}

// The tiles of one block with each of the others.
fn star(block_count: Size) -> List<Tile> {
  List.filled_by(block_count, high => Tile { low: 0, high })
}

test "one block that meets all the others has each loaded once" {
  var team = Team.for_tiles(star(64), 1, each(2, 4, 100))
  team.finish()
  expect team.loads == 64 and team.answers.size == 64
}

test "helpers share one block's tiles evenly, whatever their limit" {
  helper_count = each(2..5)
  var team = Team.for_tiles(star(64), helper_count, each(2, 4, 100))
  team.finish_evenly()
  expect team.loads == 63 + helper_count
}

// Returns one helper's loads for so many plants of ploidies 2, 3 and so on, in any order.
fn loads_for(counts: [Size], list: Str, limit: BlockLimit) -> Int {
  var ploidies = List<Ploidy>(), rng = random.new(1)
  for index, count in counts { ploidies.grow_by(count, Ploidy(2 + index)) }
  rng.shuffle(edit ploidies)
  pairs = Eligibility.new(ploidies, none, ploidies_of(list))
  var team = Team.for_tiles(Placement.new(pairs, 32, limit).tiles(pairs), 1, limit)
  team.finish()
  team.loads
}

test "where few plants meet many, hardly any block is loaded twice" {
  (counts, list, limit, extra): ([Size; 4], Str, Int, Int) = each(
    ([2000, 0, 96, 0], "4x2", 4, 0),
    ([2000, 40, 40, 0], "4x2,2x3,4x4", 4, 0),
    ([1000, 900, 60, 60], "4x2,5x3", 4, 3),
    ([1000, 900, 20, 90], "4x2,5x3", 4, 4),
    ([1000, 900, 20, 20], "4x2,5x3", 2, 2),
  )

  expect loads_for(counts, list, limit) <= counts.sum().ceil_div(32) + extra
}

test "for large groups, loads stay near the fewest that the eligible pairs need" {
  (counts, list, pair_count): ([Size; 3], Str, Int) = each(
    ([2000, 0, 480], "4x2", 2000 * 480),
    ([1000, 0, 1000], "4x2", 1000 * 1000),
    ([1000, 0, 1000], "4x2,2x2", 1000 * 1000 + 1000 * 999 / 2),
    ([1000, 2000, 1000], "4x2,3x3", 1000 * 1000 + 2000 * 1999 / 2),
    ([800, 800, 800], "4x2,4x3,3x2", 3 * 800 * 800),
  )

  // A block that's loaded meets at most limit - 1 others, and a tile has at most 32 * 32 pairs.
  // That bound leaves out loading the bands themselves, which is a tenth more for 1,000 by 1,000.
  limit = each(2, 4)
  fewest = pair_count.ceil_div(32 * 32 * (limit - 1))
  expect loads_for(counts, list, limit) <= fewest * 120 / 100
}

test "an answer that wasn't asked for is refused, and settles nothing" {
  var team = Team.new(2, 1, 2)
  team.dispatch()
  team.answer(0)
  team.dispatch()
  expect not team.schedule.accept(
    0,
    each(:ready, :loaded(1), :compared(Tile { low: 0, high: 0 }, 0)),
  )
  expect team.schedule.ledger.outcomes.is_empty()
}

test "a block that kills every helper fails its own tiles, and no others" {
  var team = Team.new(5, each(1..4), each(2..5))
  team.finish_with((edit playing, helper) => {
    if playing.helpers[helper].owed is some(:send(:load(2))) {
      playing.kill(helper, :died)
    } else {
      playing.answer(helper)
    }
  })

  expect team.failures().size == 5
  expect team.failures().all((tile, cause) => tile.needs(2) and cause is :died)
}

test "one helper does the work of those that can't start" {
  var team = Team.new(5, 3, 3)
  survivor = each(0..3)
  team.finish_with((edit playing, helper) => {
    if helper == survivor { playing.answer(helper) } else { playing.kill(helper, :died) }
  })

  expect team.failures().is_empty()
}

test "if no helper can start, every tile says so" {
  var team = Team.new(4, each(1..4), 2)
  team.finish_with((edit playing, helper) => playing.kill(helper, :died))
  expect team.failures().count((_, cause) => cause is :no_helper) == 10
}

test "the others finish the work of a helper that stalls at any point" {
  var team = Team.new(6, each(2, 3), each(2, 4)), answers_left = each(0..25)
  team.finish_with((edit playing, helper) => {
    if helper == 0 { answers_left -= 1 }
    if helper == 0 and answers_left < 0 { playing.stall(helper) } else { playing.answer(helper) }
  })

  expect team.failures().is_empty()

  // Its answer, or its death, comes too late to change anything.
  settled = team.schedule.ledger.outcomes
  if each(true, false) { team.answer(0) } else { team.kill(0, :timed_out) }
  expect team.schedule.ledger.outcomes == settled
}

test "a tile that hangs every helper is tried three times, and then given up" {
  bad = Tile { low: 0, high: 1 }
  var team = Team.new(3, each(1..6), 2), waited = [0; 5], tries = 0
  team.finish_with((edit playing, helper) => {
    if playing.helpers[helper].owed != Action.send(:compare(bad)) { return playing.answer(helper) }
    playing.stall(helper)
    waited[helper] += 1
    if waited[helper] % 50 == 0 {
      playing.kill(helper, :timed_out)
      tries += 1
    }
  })

  expect tries == 3 and team.failures() == Map.of_pairs([(bad, Failure.timed_out)])
}

type Event = answer(Few, times: Few) | stall(Few) | kill(Few)

// If one helper is named as healthy, it's never killed, and no other finishes a comparison.
fn Team.play(edit self, events: [Event], rounds: Int, healthy: HelperId? = none) {
  for _ in 0..rounds {
    for event in events {
      @dispatch()
      match event {
        :answer(helper, times) => for _ in 0..=times {
          is_comparing = @helpers[helper].owed is some(:send(:compare(_)))
          if healthy is none or helper == healthy or not is_comparing { @answer(helper) }
          @dispatch()
        }
        :stall(helper) => @stall(helper)
        :kill(helper) => if helper != healthy { @kill(helper, :died) }
      }
    }
  }
}

test "whatever the helpers do, and in any order, each tile gets one outcome" (
  extra_blocks: Few,
  room: Room,
  events: List<Event>,
  repeats: Few,
  left_out: List<(Few, Few)>,
) {
  all = blocks.all_tiles(2 + extra_blocks)
  tiles = if each(true, false) {
    all
  } else {
    all.filter(tile => not left_out.any(((low, high)) => tile.low == low and tile.high == high))
  }

  var team = Team.for_tiles(tiles, 4, room)
  team.play(events, 4 * repeats + 1)
  team.finish()
  if not events.any(event => event is :kill(_)) { expect team.failures().is_empty() }
}

test "a tile doesn't fail while a healthy helper auditions on it" {
  var team = Team.for_tiles(blocks.all_tiles(3).filter(tile => tile.low != tile.high), 4, 2)
  team.play([:answer(1, 0), :kill(1), :stall(1), :kill(0), :stall(2), :kill(2)], 9)
  team.finish()
}

test "one healthy helper, however slow, saves every tile from those that can't compare" (
  extra_blocks: Few,
  room: Room,
  choice: Few,
  events: List<Event>,
) {
  var team = Team.new(4 + extra_blocks, 4, room)
  team.dispatch()
  healthy = choice % team.helpers.count(fake => fake.is_running)
  team.play(events, 10, healthy)
  team.finish()
  expect team.failures().is_empty()
}
