// Who may try a tile, and when it's given up.
//
// When a helper is lost, its tile may be to blame, or memory may be short. To tell which:
// 1. Any process may make a tile's first two attempts.
// 2. The third is kept for one that has finished a tile as large (`may_try`).
// 3. If all of those are slow, a new process can become one, by an audition (`audition`).
// 4. If the third is lost too, the tile fails once a new process has tried it (`after_loss`).
import ./backlog { Backlog }
import ./blocks { HelperId, Tile }
import ./ledger { Failure, Ledger }
import ./seats { Seat, workers_on }

// A tile may be given up once it has cost this many helpers.
const losses_to_give_up = 3

// No tile costs more helpers than this. Together with the limit on starts, that makes every run
// end.
const max_losses = 6

// Without this limit, helpers would take long turns on a tile that hangs them all.
const max_timeouts = 3

// After this many tryouts, new processes wait for the slow ones, which may have all the memory.
const max_tryouts = 6

// If one of three blocks kills helpers, the other two still make a tile for an audition.
const min_audition_blocks = 3

// How many helpers were lost while they worked on a tile, and how many of those had timed out.
pub data History { losses: Int = 0, timeouts: Int = 0 }

fn History.attempts_left(self) -> Int { losses_to_give_up - @losses }

// Each of the tile's workers may yet be lost, or time out.
fn History.can_add_worker(self, worker_count: Size) -> Bool {
  @losses + worker_count < max_losses and @timeouts + worker_count < max_timeouts
}

pub type Attempts {
  pub readonly histories: Map<Tile, History> = Map(),
  // A tryout is a chance for a process to show that it can do any tile, by an audition or by
  // standing in for a slow helper. The count starts again when one that has shown it is lost, since
  // its memory is then free.
  tryouts: Size = 0,
  // Auditions use this many blocks, from the first. The last may be short, which would show little,
  // so it's left out if there are enough without it.
  audition_blocks: Size,
}

pub fn Attempts.new(tiles: [Tile]) -> Attempts {
  full_blocks = tiles.max_by(tile => tile.high)?.high else 0
  Attempts { audition_blocks: max(full_blocks, min_audition_blocks) }
}

pub fn Attempts.history(self, tile: Tile) -> History {
  // The schedule's claims count losses by this, so it mustn't invent any.
  claim result.losses == (@histories.get(tile)?.losses else 0)

  @histories.get(tile) else History {}
}

// If memory is short, each new process may die while the older ones are well. So a tile's third
// attempt is kept for a process that has finished a tile as large, while there is one or may yet
// be.
pub fn Attempts.may_try(self, helper: HelperId, tile: Tile, team: [Seat], ledger: Ledger) -> Bool {
  (history, worker_count) = (@history(tile), workers_on(tile, team).size)
  spare_attempts = history.attempts_left() - worker_count
  if spare_attempts > 1 { return true }
  own = team[helper].most_compared
  if own >= tile.block_count() { return history.can_add_worker(worker_count) }
  spare_attempts == 1 and not team.any(seat => {
    seat.tile != tile and (seat.most_compared > own or seat.unsettled_tile(ledger) is not none)
  })
}

// A slow helper that a tile is kept for may be hung, or may be the only one with enough memory. So
// if there's no other to wait for, this returns a tile by which a new process can earn the attempt.
pub fn Attempts.audition(
  self,
  team: [Seat],
  is_slow: [Bool],
  ledger: Ledger,
  backlog: Backlog,
) -> Tile? {
  if not @has_tryouts_left() { return none }
  for helper, seat in team {
    is_worth_waiting_for = seat.current_tile(ledger) is not none or seat.can_do_any_tile()
    if is_worth_waiting_for and not is_slow[helper] { return none }
  }

  // A tile with scores is known to be harmless.
  for tile, outcome in ledger.outcomes {
    if @suits_audition(tile) and outcome is :scored(_) { return tile }
  }

  // Any of the others may have a bad block, so the auditions are spread over them.
  spare =
    backlog.tiles().filter(tile => @suits_audition(tile) and @history(tile).attempts_left() > 1)
  spare.get(spare.size * @tryouts / max_tryouts)
}

fn Attempts.suits_audition(self, tile: Tile) -> Bool { tile.low < tile.high < @audition_blocks }

fn Attempts.has_tryouts_left(self) -> Bool { @tryouts < max_tryouts }

// Whether any helper is likely to survive taking work over from another. A new process is presumed
// to, until the tryouts are used up, which suggests that there's no memory for one. After that, it
// takes a spare process that has shown that it can.
pub fn Attempts.has_relief(self, team: [Seat]) -> Bool {
  @has_tryouts_left() or team.any(seat => seat.can_do_any_tile() and seat.is_spare())
}

pub fn Attempts.note_audition(edit self) { @tryouts += 1 }

pub fn Attempts.note_stand_in(edit self, stand_in: Seat) {
  if not stand_in.can_do_any_tile() { @tryouts += 1 }
}

pub fn Attempts.note_loss(edit self, lost: Seat, cause: Failure, ledger: Ledger) {
  if lost.can_do_any_tile() { @tryouts = 0 }

  // A helper that ends before it's ready has seen nothing of its tile, which isn't to blame.
  if lost.process is :ready and lost.unsettled_tile(ledger) is some(tile) {
    edit history = @histories.get_or_insert(tile, History {})
    history.losses += 1
    if cause is :timed_out { history.timeouts += 1 }
  }
}

// What to do with the tile of a helper that's lost.
pub type Remedy = put_back | leave_to_others | hand_to_replacement | give_up

// The loss has to be noted first, and the helper's seat not yet vacated.
pub fn Attempts.after_loss(
  self,
  helper: HelperId,
  tile: Tile,
  team: [Seat],
  is_slow: [Bool],
) -> Remedy {
  claim if result is :give_up { @history(tile).losses >= 3 }
  claim if result is :leave_to_others {
    any other, seat in team { other != helper and seat.tile == tile }
  }

  history = @history(tile)
  others = workers_on(tile, team).filter(worker => worker != helper)
  if history.attempts_left() > 0 {
    return if others.is_empty() { :put_back } else { :leave_to_others }
  }

  // A process may die of what it did before, as when it has memory for fewer blocks than its limit.
  // Its replacement will have done nothing else.
  lost = team[helper]
  if not lost.has_tried_only(tile)
      and not lost.is_on_last_start()
      and history.can_add_worker(others.size) {
    return :hand_to_replacement
  }

  // Another helper may still finish the tile, but a slow one is no longer waited for.
  if others.all(other => is_slow[other]) { :give_up } else { :leave_to_others }
}
