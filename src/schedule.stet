// Decides what each helper does next. It uses no ports: runner.stet tells it what has happened.
import ./attempts { Attempts }
import ./backlog { Backlog }
import ./blocks { BlockLimit, Count, HelperId, Tile }
import ./holdings { Step }
import ./ledger { Failure, Ledger }
import ./seats { Action, Report, Seat, workers_on }

pub type Schedule {
  pub readonly tiles: ProofOnly<List<Tile>>,
  pub readonly ledger: Ledger,
  backlog: Backlog,
  seats: List<Seat>,
  attempts: Attempts,
}
  // No tile is ever lost: it's settled, or waiting, or in some helper's hands.
  claim every tile in @tiles {
    @ledger.is_settled(tile) or @backlog.has(tile) or any seat in @seats { seat.tile == tile }
  }

  // A repeat is never work that the run still needs.
  claim every seat in @seats {
    if seat.is_repeat { seat.unsettled_tile(@ledger) is none }
  }

  // A tile fails only after it has cost three helpers, or when no helper is left to try it.
  claim every tile, outcome in @ledger.outcomes {
    if outcome is :failed(_) {
      @attempts.history(tile).losses >= 3 or every seat in @seats { seat.process is :retired }
    }
  }

  // A tile's outcome never changes, and nor does a helper's limit.
  claim every method {
    every tile, outcome in old @ledger.outcomes { @ledger.outcomes.get(tile) == outcome }
  }
  claim every method {
    @seats.size == old @seats.size and every helper, seat in @seats {
      seat.holdings.limit == (old @seats)[helper].holdings.limit
    }
  }

// Whether the helper has been started or sent a request, and has neither answered nor been lost.
pub spec fn Schedule.is_waiting_for(self, helper: HelperId) -> Bool {
  helper < @seats.size and @seats[helper].owes_answer()
}

pub fn Schedule.new(tiles: List<Tile>, helper_count: Count, limit: BlockLimit) -> Schedule {
  claim result.tiles == tiles
  claim result.ledger.outcomes.is_empty() and result.attempts.histories.is_empty()
  claim every helper: HelperId { not result.is_waiting_for(helper) }
  claim every seat in result.seats {
    seat.holdings.limit == limit and seat.holdings.loaded.is_empty()
  }

  Schedule {
    tiles: proof_only(tiles),
    ledger: Ledger.new(),
    backlog: Backlog.new(tiles, helper_count, limit),
    seats: List.filled(helper_count, Seat.new(limit)),
    attempts: Attempts.new(tiles),
  }
}

pub fn Schedule.is_finished(self) -> Bool {
  claim if result { @ledger.is_complete(@tiles) }

  @backlog.is_empty() and @seats.all(seat => seat.unsettled_tile(@ledger) is none)
}

// Returns none if the helper is busy, or there's nothing for it to do at present. `is_slow` says
// which helpers have held the run up for longer than the user is willing to wait.
pub fn Schedule.next_action(edit self, helper: HelperId, is_slow: [Bool]) -> Action? {
  claim identical(@ledger, old @ledger) and identical(@attempts.histories, old @attempts.histories)

  // Each request is allowed by what this helper has confirmed so far.
  spec held = old @seats[helper].holdings
  claim identical(@seats[helper].holdings.loaded, held.loaded)
  claim if result is some(:send(step)) {
    held.awaiting is none and @seats[helper].holdings.awaiting == step
  }

  claim if result is some(:send(:load(block))) {
    held.loaded.size < held.limit and not held.loaded.has(block)
  }

  claim if result is some(:send(:compare(both))) {
    held.loaded.has(both.low) and held.loaded.has(both.high)
  }

  claim every other: HelperId {
    @is_waiting_for(other)
      == ((old self).is_waiting_for(other) or (other == helper and result is not none))
  }

  if not @seats[helper].can_take_action() { return none }
  tile = try (@seats[helper].current_tile(@ledger) else @assign(helper, is_slow))
  @seats[helper].next_action(tile, @backlog.route_of(helper))
}

// Finds a tile for a helper that has nothing to do.
fn Schedule.assign(edit self, helper: HelperId, is_slow: [Bool]) -> Tile? {
  proved require @seats[helper].unsettled_tile(@ledger) is none

  is_held_back = @backlog.next_unclaimed(helper) is some(first)
    and not @attempts.may_try(helper, first, @seats, @ledger)
  @seats[helper].give(if is_held_back { none } else { @backlog.next(helper, is_slow) })
  if @seats[helper].tile is some(tile) { return tile }

  if @stalled_tile(helper, is_slow) is some(tile) {
    @attempts.note_stand_in(@seats[helper])
    @seats[helper].give(tile)
    return tile
  }

  tile = try @attempts.audition(@seats, is_slow, @ledger, @backlog)
  @attempts.note_audition()
  is_repeat = @ledger.is_settled(tile)
  if not is_repeat { @backlog.remove(tile) }
  @seats[helper].give(tile, is_repeat)
  tile
}

// Returns a tile that only slow helpers are working on. They carry on beside the helper that stands
// in for them, and the first answer counts.
fn Schedule.stalled_tile(self, stand_in: HelperId, is_slow: [Bool]) -> Tile? {
  for seat in @seats {
    tile = seat.unsettled_tile(@ledger) else continue
    is_stalled = workers_on(tile, @seats).all(worker => is_slow[worker])
    if is_stalled and @attempts.may_try(stand_in, tile, @seats, @ledger) { return tile }
  }

  none
}

// Whether any helper is likely to survive taking work over from another.
pub fn Schedule.has_relief(self) -> Bool { @attempts.has_relief(@seats) }

// Returns false, and changes nothing, if the report isn't the answer that the helper owed.
pub fn Schedule.accept(edit self, helper: HelperId, report: Report) -> Bool {
  // Only the helper's own report of a load makes that block count as loaded.
  claim every block in @seats[helper].holdings.loaded {
    (old @seats[helper].holdings.loaded).has(block) or report == :loaded(block)
  }

  // A report says nothing about any other helper.
  claim every other, seat in @seats { other == helper or identical(seat, (old @seats)[other]) }

  // Nothing but the answer to a comparison that was asked for settles a tile.
  claim every tile, outcome in @ledger.outcomes {
    (old @ledger).is_settled(tile)
      or (outcome is :scored(offset)
        and report == :compared(tile, offset)
        and old @seats[helper].holdings.awaiting == Step.compare(tile))
  }

  claim identical(@attempts.histories, old @attempts.histories)

  // The first answer to a comparison becomes that tile's outcome.
  claim if report is :compared(tile, offset)
      and old @seats[helper].holdings.awaiting == Step.compare(tile) {
    result and @ledger.outcomes.get(tile) == ((old @ledger.outcomes).get(tile) else :scored(offset))
  }

  claim every other: HelperId {
    @is_waiting_for(other)
      == ((old self).is_waiting_for(other) and not (other == helper and result))
  }

  if not @seats[helper].accept(report) { return false }
  if report is :compared(tile, offset) { @ledger.settle(tile, :scored(offset)) }
  true
}

// Records that the helper's process has ended, and offers its unfinished work to every helper,
// including its own replacement.
pub fn Schedule.lose(edit self, helper: HelperId, cause: Failure, is_slow: [Bool]) {
  require @seats[helper].process is :starting | :ready

  // Nothing that the old process loaded is taken to be in the new one.
  claim @seats[helper].holdings.loaded.is_empty()
  claim every other: HelperId {
    @is_waiting_for(other) == ((old self).is_waiting_for(other) and other != helper)
  }

  // A loss counts once, against that helper's own tile, and never gives a tile scores.
  spec own = if old @seats[helper].is_repeat { none } else { old @seats[helper].tile }
  claim every tile, history in @attempts.histories {
    history.losses <= (old @attempts).history(tile).losses + if own == tile { 1 } else { 0 }
  }

  claim every tile, outcome in @ledger.outcomes {
    (old @ledger).is_settled(tile)
      or outcome == :failed(cause)
      or (outcome == :failed(:no_helper) and every seat in @seats { seat.process is :retired })
  }

  @attempts.note_loss(@seats[helper], cause, @ledger)
  var handed_on: Tile? = none
  if @seats[helper].unsettled_tile(@ledger) is some(tile) {
    match @attempts.after_loss(helper, tile, @seats, is_slow) {
      :put_back => @backlog.put_back(helper, tile)
      :leave_to_others => {}
      :hand_to_replacement => handed_on = tile
      :give_up => @ledger.settle(tile, :failed(cause))
    }
  }

  @seats[helper].vacate(handed_on)
  @backlog.release(helper)
  if @seats.all(seat => seat.process is :retired) {
    @ledger.fail_all(@backlog.take_all(), :no_helper)
  }
}
