// Decides what each helper does next. It uses no ports: runner.stet tells it what has happened.
import ./backlog { Backlog, Helper }
import ./blocks { Block, BlockLimit, Count, Tile }
import ./holdings { Holdings, Step }
import ./ledger { Failure, Ledger }

pub type Action = start | send(Step)

// What a helper says it has done. For a comparison, that includes where its scores were put.
pub type Report = ready | loaded(Block) | dropped(Block) | compared(Tile, offset: Size)

// A helper's process is started only when there's a tile for it.
type ProcessState = absent | starting | ready

type Seat { holdings: Holdings, process: ProcessState = :absent, tile: Tile? = none }

fn Seat.can_take_action(self) -> Bool {
  @process is :absent | :ready and @holdings.awaiting is none
}

pub type Schedule { pub readonly ledger: Ledger, backlog: Backlog, seats: List<Seat> }

pub fn Schedule.new(block_count: Size, helper_count: Count, limit: BlockLimit) -> Schedule {
  Schedule {
    ledger: Ledger.new(),
    backlog: Backlog.new(block_count, helper_count, limit),
    seats: List.filled(helper_count, Seat { holdings: Holdings.new(limit) }),
  }
}

pub fn Schedule.is_finished(self) -> Bool {
  @backlog.is_empty() and @seats.all(seat => @unsettled_tile(seat) is none)
}

fn Schedule.unsettled_tile(self, seat: Seat) -> Tile? {
  tile = try seat.tile
  if @ledger.is_settled(tile) { none } else { tile }
}

// Returns none if the helper is busy, or there's nothing for it to do at present.
pub fn Schedule.next_action(edit self, helper: Helper) -> Action? {
  if not @seats[helper].can_take_action() { return none }
  tile = try (@unsettled_tile(@seats[helper]) else @backlog.next(helper, @seats.map(_ => false)))
  edit seat = @seats[helper]
  seat.tile = tile
  if seat.process is :absent {
    seat.process = :starting
    return :start
  }

  :send(seat.holdings.request(tile, @backlog.route_of(helper)))
}

// Returns false, and changes nothing, if the report isn't the answer that the helper owed.
pub fn Schedule.accept(edit self, helper: Helper, report: Report) -> Bool {
  if not @seats[helper].accept(report) { return false }
  if report is :compared(tile, offset) { @ledger.settle(tile, :scored(offset)) }
  true
}

fn Seat.accept(edit self, report: Report) -> Bool {
  is_expected = match report {
    :ready => @process is :starting
    :loaded(block) => @holdings.confirm(:load(block))
    :dropped(block) => @holdings.confirm(:drop(block))
    :compared(tile, _) => @holdings.confirm(:compare(tile))
  }

  if is_expected { @process = :ready }

  is_expected
}
