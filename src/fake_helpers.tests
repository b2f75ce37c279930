// Helpers for whole runs, which give every pair the same score, and go wrong in chosen ways.
import io
import tasks
import ./blocks { Block }
import ./genotype { Similarity }
import ./protocol { Reply, Request }

// After `prompt_answers`, a process takes `time` for each answer, of which `ready` is the first.
// Processes are numbered from 0, in the order that they start.
pub data Delay { process: Int, prompt_answers: Int, time: Duration }

pub data Troubles {
  room: Int? = none,         // A process dies if it's sent more blocks than this at once.
  lifetime: Int? = none,     // A process exits after this many comparisons.
  places: Int? = none,       // There's memory for only this many processes,
  spare_room: Int = 0,       // and any other dies if it's sent more blocks than this.
  bad_block: Block? = none,  // Any process dies if it's sent this block.
  delays: List<Delay> = [],
}

// What the helpers of one run share.
pub shared port Shop = Workshop { enter, leave, take_place }

pub type Workshop { started: Int = 0, holders: Set<Int> = Set() }

pub fn Workshop.new() -> Workshop { Workshop {} }

fn Workshop.enter(edit self) -> Int {
  @started += 1
  @started - 1
}

fn Workshop.leave(edit self, process: Int) { @holders.swap_remove(process) }

fn Workshop.take_place(edit self, process: Int, places: Int?) -> Bool {
  if @holders.size != places { @holders.add(process) }
  @holders.has(process)
}

// Plays one process, and returns its exit code.
pub fn play(troubles: Troubles) -> u8 {
  process = Shop.enter()
  serve(troubles, process) catch _ {}  // Its pipes close when it's killed.
  Shop.leave(process)
  1
}

fn serve(troubles: Troubles, process: Int) {
  var input = io.stdin(), held = Map<Block, Int>(), reply = Reply.ready, compared = 0
  var answers = 0
  loop {
    for delay in troubles.delays {
      is_due = delay.process == process and answers >= delay.prompt_answers
      if is_due and tasks.sleep(delay.time) is not :woke { return }
    }

    answers += 1
    io.write_stdout(reply.line())
    if compared == troubles.lifetime { return }
    line = input.read_line() else return
    reply = match Request.parse(line) else panic("that isn't a request") {
      :load(block, plants, record_bytes) => {
        if block == troubles.bad_block or held.size == troubles.room { return }
        needs_place = held.size >= troubles.spare_room
        if needs_place and not Shop.take_place(process, troubles.places) { return }
        if input.fill(plants * record_bytes) < plants * record_bytes { return }
        input.skip(plants * record_bytes)
        held[block] = plants
        :loaded(block)
      }
      :drop(block) => {
        _ = held.swap_remove(block)
        :dropped(block)
      }
      :compare(tile) => {
        compared += 1
        rows = held[tile.low]
        pairs = if tile.low == tile.high { rows * (rows - 1) / 2 } else { rows * held[tile.high] }
        alike: Similarity? = Similarity { score: 1_000_000, shared_markers: 2 }
        :scores(tile, List.filled(pairs, alike))
      }
    }
  }
}
