// Decides what each helper does next. It uses no ports: runner.stet tells it what has happened.
import ./backlog { Backlog }
import ./blocks { Block, BlockLimit, Count, HelperId, Tile }
import ./holdings { Step }
import ./ledger { Failure, Ledger }
import ./seats { Action, Report, Seat }

// A tile may be given up once it has cost this many helpers.
const max_attempts = 3

// No tile costs more helpers than this. Together with the limit on starts, that makes every run
// end.
const max_losses = 6

// After this many auditions, new processes wait for the slow ones, which may have all the memory.
const max_auditions = 6

pub type Schedule {
  pub readonly tiles: ProofOnly<List<Tile>>,
  pub readonly ledger: Ledger,
  backlog: Backlog,
  seats: List<Seat>,
  losses: Map<Tile, Int> = Map(),  // How many helpers were lost while they worked on each tile.
  timeouts: Map<Tile, Int> = Map(),  // How many of those had timed out.
  auditions: Size = 0,  // How many have begun since a process that could do any tile was lost.
  last_block: Block,
}
  // No tile is ever lost: it's settled, or waiting, or in some helper's hands.
  claim every tile in @tiles {
    @ledger.is_settled(tile) or @backlog.has(tile) or any seat in @seats { seat.tile == tile }
  }

  // A tile fails only after it has cost three helpers, or when no helper is left to try it.
  claim every tile, outcome in @ledger.outcomes {
    if outcome is :failed(_) {
      (@losses.get(tile) else 0) >= 3 or every seat in @seats { seat.process is :retired }
    }
  }

  // A tile's outcome never changes, and nor does a helper's limit.
  claim every method {
    every tile, outcome in old @ledger.outcomes { @ledger.outcomes.get(tile) == outcome }
  }
  claim every method {
    @seats.size == old @seats.size and every helper, seat in @seats {
      seat.holdings.limit == (old @seats)[helper].holdings.limit
    }
  }

// Whether the helper has been started or sent a request, and has neither answered nor been lost.
pub spec fn Schedule.is_waiting_for(self, helper: HelperId) -> Bool {
  helper < @seats.size and @seats[helper].owes_answer()
}

pub fn Schedule.new(tiles: List<Tile>, helper_count: Count, limit: BlockLimit) -> Schedule {
  claim result.tiles == tiles
  claim result.ledger.outcomes.is_empty() and result.losses.is_empty()
  claim every helper: HelperId { not result.is_waiting_for(helper) }
  claim every seat in result.seats {
    seat.holdings.limit == limit and seat.holdings.loaded.is_empty()
  }

  Schedule {
    tiles: proof_only(tiles),
    ledger: Ledger.new(),
    backlog: Backlog.new(tiles, helper_count, limit),
    seats: List.filled(helper_count, Seat.new(limit)),
    last_block: tiles.max_by(tile => tile.high)?.high else 0,
  }
}

pub fn Schedule.is_finished(self) -> Bool {
  claim if result { @ledger.is_complete(@tiles) }

  @backlog.is_empty() and @seats.all(seat => seat.unsettled_tile(@ledger) is none)
}

// Returns none if the helper is busy, or there's nothing for it to do at present. `is_slow` says
// which helpers have held the run up for longer than the user is willing to wait.
pub fn Schedule.next_action(edit self, helper: HelperId, is_slow: [Bool]) -> Action? {
  claim identical(@ledger, old @ledger) and identical(@losses, old @losses)

  // Each request is allowed by what this helper has confirmed so far.
  spec held = old @seats[helper].holdings
  claim identical(@seats[helper].holdings.loaded, held.loaded)
  claim if result is some(:send(step)) {
    held.awaiting is none and @seats[helper].holdings.awaiting == step
  }

  claim if result is some(:send(:load(block))) {
    held.loaded.size < held.limit and not held.loaded.has(block)
  }

  claim if result is some(:send(:compare(both))) {
    held.loaded.has(both.low) and held.loaded.has(both.high)
  }

  claim every other: HelperId {
    @is_waiting_for(other)
      == ((old self).is_waiting_for(other) or (other == helper and result is not none))
  }

  if not @seats[helper].can_take_action() { return none }
  tile = try (@seats[helper].current_tile(@ledger) else @assign(helper, is_slow))
  @seats[helper].next_action(tile, @backlog.route_of(helper))
}

// Finds a tile for a helper that has nothing to do.
fn Schedule.assign(edit self, helper: HelperId, is_slow: [Bool]) -> Tile? {
  proved require @seats[helper].unsettled_tile(@ledger) is none

  is_held_back = @backlog.next_unclaimed(helper) is some(first) and not @may_try(helper, first)
  @seats[helper].give(if is_held_back { none } else { @backlog.next(helper, is_slow) })
  if @seats[helper].tile is some(tile) { return tile }

  if @stalled_tile(helper, is_slow) is some(tile) {
    // For a new process, standing in is an audition too.
    if not @seats[helper].can_do_any_tile() { @auditions += 1 }
    @seats[helper].give(tile)
    return tile
  }

  if not @needs_audition(is_slow) { return none }
  tile = try @audition_tile()
  @auditions += 1
  is_repeat = @ledger.is_settled(tile)
  if not is_repeat { @backlog.remove(tile) }
  @seats[helper].give(tile, is_repeat)
  tile
}

// Returns a tile that only slow helpers are working on. They carry on beside the helper that stands
// in for them, and the first answer counts.
fn Schedule.stalled_tile(self, stand_in: HelperId, is_slow: [Bool]) -> Tile? {
  for seat in @seats {
    tile = seat.unsettled_tile(@ledger) else continue
    workers =
      List.filled_by(@seats.size, helper => helper).filter(helper => @seats[helper].tile == tile)
    if workers.all(helper => is_slow[helper]) and @may_try(stand_in, tile) { return tile }
  }

  none
}

// If memory is short, each new process may die while the older ones are well. So a tile's third
// attempt is kept for a process that has finished a tile as large, while there is one or may yet
// be.
fn Schedule.may_try(self, helper: HelperId, tile: Tile) -> Bool {
  workers = @seats.count(seat => seat.tile == tile)
  spare_attempts = @attempts_left(tile) - workers
  if spare_attempts > 1 { return true }
  own = @seats[helper].most_compared
  if own >= tile.block_count() { return @can_add_worker(tile, workers) }
  spare_attempts == 1 and not @seats.any(seat => {
    seat.tile != tile and (seat.most_compared > own or seat.unsettled_tile(@ledger) is not none)
  })
}

// Each of the tile's workers may yet be lost, or time out. Without the limit on timeouts, helpers
// would take long turns on a tile that hangs them all.
fn Schedule.can_add_worker(self, tile: Tile, workers: Int) -> Bool {
  (@losses.get(tile) else 0) + workers < max_losses
    and (@timeouts.get(tile) else 0) + workers < max_attempts
}

// A slow helper that a tile is kept for may be hung, or may be the only one with enough memory. So
// if there's no other to wait for, a new process earns the attempt, by comparing another tile.
fn Schedule.needs_audition(self, is_slow: [Bool]) -> Bool {
  for helper, seat in @seats {
    is_working = seat.current_tile(@ledger) is not none
    if (is_working or seat.can_do_any_tile()) and not is_slow[helper] { return false }
  }

  @auditions < max_auditions
}

// Whether any helper is likely to be able to take work over from another.
pub fn Schedule.has_relief(self) -> Bool {
  @auditions < max_auditions or @seats.any(seat => seat.can_do_any_tile() and seat.is_spare())
}

// An audition needs two full blocks, so it avoids the last one unless there's hardly any choice. A
// tile with scores is known to be harmless. If there's none, auditions are spread over the others.
fn Schedule.audition_tile(self) -> Tile? {
  end = max(@last_block, 3)
  for tile, outcome in @ledger.outcomes {
    if tile.low < tile.high < end and outcome is :scored(_) { return tile }
  }

  spare = @backlog.tiles().filter(tile => tile.low < tile.high < end and @attempts_left(tile) > 1)
  spare.get(spare.size * @auditions / max_auditions)
}

// Returns false, and changes nothing, if the report isn't the answer that the helper owed.
pub fn Schedule.accept(edit self, helper: HelperId, report: Report) -> Bool {
  // Only the helper's own report of a load makes that block count as loaded.
  claim every block in @seats[helper].holdings.loaded {
    (old @seats[helper].holdings.loaded).has(block) or report == :loaded(block)
  }

  // A report says nothing about any other helper.
  claim every other, seat in @seats { other == helper or identical(seat, (old @seats)[other]) }

  // Nothing but the answer to a comparison that was asked for settles a tile.
  claim every tile, outcome in @ledger.outcomes {
    (old @ledger).is_settled(tile)
      or (outcome is :scored(offset)
        and report == :compared(tile, offset)
        and old @seats[helper].holdings.awaiting == Step.compare(tile))
  }

  claim identical(@losses, old @losses)

  // The first answer to a comparison becomes that tile's outcome.
  claim if report is :compared(tile, offset)
      and old @seats[helper].holdings.awaiting == Step.compare(tile) {
    result and @ledger.outcomes.get(tile) == ((old @ledger.outcomes).get(tile) else :scored(offset))
  }

  claim every other: HelperId {
    @is_waiting_for(other)
      == ((old self).is_waiting_for(other) and not (other == helper and result))
  }

  if not @seats[helper].accept(report) { return false }
  if report is :compared(tile, offset) { @ledger.settle(tile, :scored(offset)) }
  true
}

// Records that the helper's process has ended, and offers its unfinished work to every helper,
// including its own replacement.
pub fn Schedule.lose(edit self, helper: HelperId, cause: Failure, is_slow: [Bool]) {
  require @seats[helper].process is :starting | :ready

  // Nothing that the old process loaded is taken to be in the new one.
  claim @seats[helper].holdings.loaded.is_empty()
  claim every other: HelperId {
    @is_waiting_for(other) == ((old self).is_waiting_for(other) and other != helper)
  }

  // A loss counts once, against that helper's own tile, and never gives a tile scores.
  spec own = if old @seats[helper].is_repeat { none } else { old @seats[helper].tile }
  claim every tile, count in @losses {
    count <= ((old @losses).get(tile) else 0) + if own == tile { 1 } else { 0 }
  }

  claim every tile, outcome in @ledger.outcomes {
    (old @ledger).is_settled(tile) or outcome is :failed(_)
  }

  // A helper that ends before it's ready has seen nothing of its tile, which isn't to blame.
  var handed_on: Tile? = none
  if @seats[helper].unsettled_tile(@ledger) is some(tile) {
    if @seats[helper].process is :ready {
      @losses.increment(tile)
      if cause is :timed_out { @timeouts.increment(tile) }
    }

    if @needs_new_process(helper, tile) {
      handed_on = tile
    } else {
      @retry_or_give_up(helper, tile, cause, is_slow)
    }
  }

  if @seats[helper].can_do_any_tile() { @auditions = 0 }
  @seats[helper].vacate(handed_on)
  @backlog.release(helper)
  if @seats.all(seat => seat.process is :retired) {
    @ledger.fail_all(@backlog.take_all(), :no_helper)
  }
}

// A process may die of what it did before, as when it has memory for fewer blocks than its limit.
// So before a tile is given up, it goes to that process's replacement, which has done nothing else.
fn Schedule.needs_new_process(self, helper: HelperId, tile: Tile) -> Bool {
  seat = @seats[helper]
  was_new = seat.process is :ready
    and seat.most_compared == 0
    and seat.holdings.loaded.all(block => tile.needs(block))
  others = @seats.count(worker => worker.tile == tile) - 1
  @attempts_left(tile) <= 0
    and not was_new
    and not seat.is_on_last_start()
    and @can_add_worker(tile, others)
}

fn Schedule.retry_or_give_up(
  edit self,
  helper: HelperId,
  tile: Tile,
  cause: Failure,
  is_slow: [Bool],
) {
  claim identical(@seats, old @seats) and identical(@losses, old @losses)
  claim @ledger.is_settled(tile)
    or @backlog.has(tile)
    or any other, seat in @seats { other != helper and seat.tile == tile }
  claim every other, outcome in @ledger.outcomes {
    (old @ledger).is_settled(other) or outcome == :failed(cause)
  }

  // Another helper may still finish the tile, but after its last attempt a slow one isn't waited
  // for.
  can_retry = @attempts_left(tile) > 0
  for other, seat in @seats {
    if other != helper and seat.tile == tile and (can_retry or not is_slow[other]) { return }
  }

  if can_retry { @backlog.put_back(helper, tile) } else { @ledger.settle(tile, :failed(cause)) }
}

fn Schedule.attempts_left(self, tile: Tile) -> Int { max_attempts - (@losses.get(tile) else 0) }
