import ./blocks { Block }

// A helper as it sees itself, which checks each request against what it really holds.
type FakeHelper { is_running: Bool = false, held: Set<Block> = Set(), owed: Action? = none }

type Team {
  schedule: Schedule,
  block_count: Size,
  limit: BlockLimit,
  helpers: List<FakeHelper>,
  loads: Int = 0,
  answers: List<Tile> = [],
}

fn Team.new(block_count: Size, helper_count: Count, limit: BlockLimit) -> Team {
  schedule = Schedule.new(block_count, helper_count, limit)
  Team { schedule, block_count, limit, helpers: List.filled(helper_count, FakeHelper {}) }
}

fn Team.dispatch(edit self) {
  for helper in 0..@helpers.size {
    action = @schedule.next_action(helper) else continue
    edit fake = @helpers[helper]
    expect fake.owed is none and fake.is_running == (action is not :start)
    match action {
      :start => fake.is_running = true
      :send(:load(block)) => {
        expect fake.held.size < @limit and not fake.held.has(block)
        @loads += 1
      }
      :send(:drop(block)) => { expect fake.held.has(block) }
      :send(:compare(tile)) => { expect fake.held.has(tile.low) and fake.held.has(tile.high) }
    }

    fake.owed = action
  }
}

fn Team.answer(edit self, helper: Helper) {
  edit fake = @helpers[helper]
  action = fake.owed.take() else return
  report: Report = match action {
    :start => :ready
    :send(:load(block)) => {
      fake.held.add(block)
      :loaded(block)
    }
    :send(:drop(block)) => {
      fake.held.swap_remove(block)
      :dropped(block)
    }
    :send(:compare(tile)) => {
      @answers.push(tile)
      :compared(tile, @answers.size - 1)
    }
  }

  expect @schedule.accept(helper, report)
}

// Runs to the end, with `act` playing each helper that owes an answer.
fn Team.finish_with(edit self, act: fn(edit Team, Helper)) {
  while not @schedule.is_finished() {
    @dispatch()
    expect @helpers.any(fake => fake.owed is not none)  // Or else the run would hang.
    for helper in 0..@helpers.size {
      if @helpers[helper].owed is not none { act(edit self, helper) }
    }
  }

  expect @schedule.ledger.outcomes.size == @block_count * (@block_count + 1) / 2
  for tile, outcome in @schedule.ledger.outcomes {
    expect tile.high < @block_count

    // The first answer is the one that counts, and no answer is lost to a failure.
    match outcome {
      :scored(offset) => { expect @answers.find(tile) == offset }
      :failed(_) => { expect not @answers.has(tile) }
    }
  }
}

fn Team.finish(edit self) { @finish_with((edit team, helper) => team.answer(helper)) }

test "healthy helpers compare each tile once" {
  var team = Team.new(each(0..9), each(1..5), each(2..6))
  team.finish()
  expect team.answers.size == team.schedule.ledger.outcomes.size
}

test "a helper with room for everything loads each block once" {
  var team = Team.new(8, 1, each(8, 9, 100))
  team.finish()
  expect team.loads == 8
}

test "loads stay near the fewest that any schedule could need" {
  (block_count, helper_count, limit) = (60, each(1, 4), each(2, 4, 8))
  var team = Team.new(block_count, helper_count, limit)
  team.finish()

  // A block that's loaded meets at most limit - 1 others, and every two blocks have to meet.
  fewest = (block_count * (block_count - 1) / 2).ceil_div(limit - 1)
  expect team.loads <= fewest * 115 / 100
}

test "an answer that wasn't asked for is refused, and settles nothing" {
  var team = Team.new(2, 1, 2)
  team.dispatch()
  team.answer(0)
  team.dispatch()
  expect not team.schedule.accept(
    0,
    each(:ready, :loaded(1), :compared(Tile { low: 0, high: 0 }, 0)),
  )
  expect team.schedule.ledger.outcomes.is_empty()
}
