// One helper's place in the team, which a series of processes may fill.
import ./blocks { Block, BlockLimit, HelperId, Tile }
import ./holdings { Holdings, Step }
import ./ledger { Ledger }
import ./routes { Route }

pub type Action = start | send(Step)

// What a helper says it has done. For a comparison, that includes where its scores were put.
pub type Report = ready | loaded(Block) | dropped(Block) | compared(Tile, offset: Size)

// A helper's process is started only when there's a tile for it, and never again once it's retired.
pub type ProcessState = absent | starting | ready | retired

// A helper is retired once it has failed to start this many times in a row.
const max_failed_starts = 3

pub type Seat {
  pub readonly holdings: Holdings,
  pub readonly process: ProcessState = :absent,
  // The tile that it was last given, which may have been settled since.
  pub readonly tile: Tile? = none,
  // Whether that tile had scores already, so that it's compared again only as an audition.
  pub readonly is_repeat: Bool = false,
  // The most blocks in any tile that this process has finished.
  pub readonly most_compared: Size = 0,
  failed_starts: Size = 0,
}
  claim @process is :ready or @holdings.awaiting is none

pub fn Seat.new(limit: BlockLimit) -> Seat { Seat { holdings: Holdings.new(limit) } }

pub spec fn Seat.owes_answer(self) -> Bool {
  @process is :starting or @holdings.awaiting is not none
}

pub fn Seat.can_take_action(self) -> Bool {
  @process is :absent | :ready and @holdings.awaiting is none
}

pub fn Seat.can_do_any_tile(self) -> Bool { @most_compared == 2 }

// Whether it was left without any of the run's work when it last needed some.
pub fn Seat.is_spare(self) -> Bool { @tile is none or @is_repeat }

// Whether this process became ready, and has done nothing since but work on this tile.
pub fn Seat.has_tried_only(self, tile: Tile) -> Bool {
  @process is :ready and @most_compared == 0 and @holdings.loaded.all(block => tile.needs(block))
}

pub fn Seat.is_on_last_start(self) -> Bool {
  @process is :starting and @failed_starts + 1 >= max_failed_starts
}

// Returns its tile if the run still needs that.
pub fn Seat.unsettled_tile(self, ledger: Ledger) -> Tile? {
  tile = try @tile
  if ledger.is_settled(tile) { none } else { tile }
}

// Returns the tile that it's working on. It drops one that's been settled, unless that's a repeat.
pub fn Seat.current_tile(self, ledger: Ledger) -> Tile? {
  if @is_repeat { @tile } else { @unsettled_tile(ledger) }
}

pub fn Seat.give(edit self, tile: Tile?, is_repeat: Bool = false) {
  @tile = tile
  @is_repeat = is_repeat
}

// Returns the next action on the way to comparing `tile`. `route` is what will follow that tile.
pub fn Seat.next_action(edit self, tile: Tile, route: Route) -> Action {
  proved require @can_take_action()

  if @process is :absent {
    @process = :starting
    return :start
  }

  :send(@holdings.request(tile, route))
}

// Returns false, and changes nothing, if the report isn't the answer that the process owed.
pub fn Seat.accept(edit self, report: Report) -> Bool {
  is_expected = match report {
    :ready => @process is :starting
    :loaded(block) => @holdings.confirm(:load(block))
    :dropped(block) => @holdings.confirm(:drop(block))
    :compared(tile, _) => @holdings.confirm(:compare(tile))
  }

  if is_expected {
    @process = :ready
    @failed_starts = 0
    if report is :compared(tile, _) {
      @most_compared = max(@most_compared, tile.block_count())
      if @is_repeat { @give(none) }
    }
  }

  is_expected
}

// Forgets the process that has ended, and leaves `tile` for the next one.
pub fn Seat.vacate(edit self, tile: Tile?) {
  failed_starts = if @process is :starting { @failed_starts + 1 } else { 0 }
  process: ProcessState = if @is_on_last_start() { :retired } else { :absent }
  self = Seat { holdings: Holdings.new(@holdings.limit), process, tile, failed_starts }
}

// Returns the helpers that have been given this tile.
pub fn workers_on(tile: Tile, team: [Seat]) -> List<HelperId> {
  claim every helper: HelperId {
    result.has(helper) == (helper < team.size and team[helper].tile == tile)
  }

  var workers = List<HelperId>()
  for helper, seat in team {
    if seat.tile == tile { workers.push(helper) }
  }

  workers
}
