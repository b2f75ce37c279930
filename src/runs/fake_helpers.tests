// Helpers for whole runs, which give every pair the same score, and go wrong in chosen ways.
import io
import tasks
import server/scenarios { run_command }
import ../blocks { Block }
import ../genotype { Similarity }
import ../main
import ../protocol { Reply, Request }
import ../teams { Few, Shape }
import ./fixtures { plantation }

// After `prompt_answers`, a process takes `time` for each answer, of which `ready` is the first.
// Processes are numbered from 0, in the order that they start.
pub data Delay { process: Int, prompt_answers: Int, time: Duration }

pub data Troubles {
  room: Int? = none,         // A process dies if it's sent more blocks than this at once.
  lifetime: Int? = none,     // A process exits after this many comparisons.
  places: Int? = none,       // There's memory for only this many processes,
  spare_room: Int = 0,       // and any other dies if it's sent more blocks than this.
  bad_block: Block? = none,  // Any process dies if it's sent this block.
  delays: List<Delay> = [],
}

// What the helpers of one run share.
shared port Shop = Workshop { enter, leave, take_place }

type Workshop { started: Int = 0, holders: Set<Int> = Set() }

fn Workshop.enter(edit self) -> Int {
  @started += 1
  @started - 1
}

fn Workshop.leave(edit self, process: Int) { @holders.swap_remove(process) }

fn Workshop.take_place(edit self, process: Int, places: Int?) -> Bool {
  if @holders.size != places { @holders.add(process) }
  @holders.has(process)
}

// Plays one process, and returns its exit code.
fn play(troubles: Troubles) -> u8 {
  process = Shop.enter()
  serve(troubles, process) catch _ {}  // Its pipes close when it's killed.
  Shop.leave(process)
  1
}

fn serve(troubles: Troubles, process: Int) {
  var input = io.stdin(), held = Map<Block, Int>(), reply = Reply.ready, compared = 0
  var answers = 0
  loop {
    for delay in troubles.delays {
      is_due = delay.process == process and answers >= delay.prompt_answers
      if is_due and tasks.sleep(delay.time) is not :woke { return }
    }

    answers += 1
    io.write_stdout(reply.line())
    if compared == troubles.lifetime { return }
    line = input.read_line() else return
    reply = match Request.parse(line) else panic("that isn't a request") {
      :load(block, plants, record_bytes) => {
        if block == troubles.bad_block or held.size == troubles.room { return }
        needs_place = held.size >= troubles.spare_room
        if needs_place and not Shop.take_place(process, troubles.places) { return }
        if input.fill(plants * record_bytes) < plants * record_bytes { return }
        input.skip(plants * record_bytes)
        held[block] = plants
        :loaded(block)
      }
      :drop(block) => {
        _ = held.swap_remove(block)
        :dropped(block)
      }
      :compare(tile) => {
        compared += 1
        rows = held[tile.low]
        pairs = if tile.low == tile.high { rows * (rows - 1) / 2 } else { rows * held[tile.high] }
        alike: Similarity? = Similarity { score: 1_000_000, shared_markers: 2 }
        :scores(tile, List.filled(pairs, alike))
      }
    }
  }
}

pub data TroubledRun { summary: Text = "", loads: Int = 0, losses: Int = 0, time: Duration = 0s }

pub fn run_troubled(plant_count: Int, options: Str, troubles: Troubles) -> TroubledRun {
  var outcome = TroubledRun {}
  with Shop = (Workshop {}) {
    scenarios.run(
      main.main,
      autostart: false,
      files: [("/var/tmp/other", "")],
      other_programs: _ => play(troubles),
      () => {
        start = Clock.monotonic()
        ran = run_command("score - --out out {options}", input: plantation(plant_count))
        [summary, traffic] = ran.stdout.lines() else panic("the run failed: {ran.stderr}")
        loads = traffic.words().list()[2].replace(",", "").to_int() else panic("that's the loads")
        outcome = TroubledRun {
          summary,
          loads,
          losses: ran.stderr.lines().size,
          time: Clock.monotonic() - start,
        }
      },
    )
  }

  outcome
}

// A drawn run of several helpers, on blocks of two plants.
pub data Job { size: Few, team: Shape } where team.helper_count >= 2

pub fn Job.block_count(self) -> Int { [3, 6, 9, 12][@size] }

pub fn Job.run(self, troubles: Troubles) -> TroubledRun {
  run_troubled(2 * @block_count(), "--block-size 2 {@team.options()}", troubles)
}

// The summary's first line, if every pair has a score but those of the bad block.
pub fn Job.summary(self, bad_block: Size?) -> Text {
  plants = 2 * @block_count()
  failed = if bad_block is none { 0 } else { 2 * plants - 3 }
  "{plants * (plants - 1) / 2 - failed} pairs scored, {failed} without a score"
}
