// The event loop. It carries out the schedule's actions, and tells it what the helpers do.
import children { Children }
import cli
import exec
import io
import tasks
import ./blocks { BlockLimit, Count, HelperId, Plant, Tile }
import ./eligibility { Eligibility }
import ./genotype { Similarity }
import ./holdings { Step }
import ./ledger { Failure }
import ./link { InvalidReply, Link }
import ./paces { Paces }
import ./placement { Placement }
import ./plants { Plants }
import ./protocol { Reply }
import ./results { Results, ScoreFile }
import ./schedule { Schedule }
import ./seats { Action, Report }
import ./stopwatch { Stopwatch }

pub data Options {
  helper_count: Count,
  max_blocks: BlockLimit,
  block_size: Count,
  patience: Duration,
  timeout: Duration,
  program: cli.Setting?,
}

// What went through the pipes.
pub data Traffic { loads: Int = 0, bytes: Int = 0 }

unique type Runner {
  options: Options,
  plants: read Plants,
  placement: Placement,
  scores: ScoreFile,
  schedule: Schedule,
  paces: Paces,
  processes: Children<HelperId>,
  links: Map<HelperId, Link> = Map(),         // A helper that's being stopped has none.
  asked_at: Map<HelperId, Duration> = Map(),  // Times are by the run's stopwatch.
  traffic: Traffic = Traffic {},
}
  // A helper is timed if it owes an answer, and only then.
  claim every helper: HelperId { @asked_at.has(helper) == @schedule.is_waiting_for(helper) }

// Has helpers compare every eligible pair, until each has an answer or has been given up.
pub fn run(
  options: Options,
  candidates: Plants,
  pairs: Eligibility,
  take scratch: io.File,
) -> (Results, Traffic) {
  // Every eligible pair is in a tile that has an outcome.
  claim if succeeds {
    every first: Plant {
      every second: Plant {
        if pairs.is_eligible(first, second) {
          result.0.placement.tile_at(first, second) is some(tile)
            and result.0.ledger.is_settled(tile)
        }
      }
    }
  }

  // A plant that needn't be compared is in no block, and so is never sent.
  claim before Runner.send(sender, _, _) { sender.placement.is_for(pairs) }
  claim never uses Link.queue_records except [Runner.send]

  // A helper is sent only what the schedule has just chosen for it.
  claim before Runner.send(_, helper, step) {
    last Schedule.next_action(_, helper, _) returned action and action == Action.send(step)
  }

  claim never uses Link.queue except [Runner.send]

  // Nothing is confirmed on a helper's behalf.
  claim never uses Schedule.accept except [Runner.receive]

  // A helper has no time limit but the one that's kept by the stopwatch.
  claim never uses Children.set_time_limit except [Runner.end_overdue]
  claim before Children<HelperId>.add(_, _, _, limit, _) { limit == forever }

  placed = Placement.new(pairs, options.block_size, options.max_blocks)
  var runner = Runner {
    options,
    plants: candidates,
    placement: placed,
    scores: ScoreFile { file: scratch },
    schedule: Schedule.new(placed.tiles(pairs), options.helper_count, options.max_blocks),
    paces: Paces.new(options.helper_count, options.patience),
    processes: Children<HelperId>.new(link.piece_bytes),
  }

  var watch = Stopwatch.new()
  while not runner.schedule.is_finished() {
    if tasks.cancel_reason() is some(reason) { fail reason }
    now = watch.elapsed()
    runner.end_overdue(now)
    runner.dispatch(now)
    tasks.limit_waits(stopwatch.tick, () => runner.processes.wait())
    woken_at = watch.elapsed()
    while take runner.processes.next() is some(event) { runner.handle(event, woken_at) }
  }

  runner.processes.stop_all()
  (
    Results { placement: placed, ledger: runner.schedule.ledger, scores: take runner.scores },
    runner.traffic,
  )
}

fn Runner.slow_helpers(self, now: Duration) -> List<Bool> {
  @paces.slow_helpers(@asked_at, @schedule.has_relief(), now)
}

fn Runner.end_overdue(edit self, now: Duration) {
  // A helper is timed out if it has owed an answer for the user's time limit, and only then.
  spec asked_at = old @asked_at
  spec timeout = old @options.timeout
  claim every helper, asked in asked_at {
    if now - asked >= timeout { Children<HelperId>.set_time_limit(_, helper, 0s) called }
  }

  claim before Children<HelperId>.set_time_limit(_, helper, _) {
    asked_at.get(helper) is some(asked) and now - asked >= timeout
  }

  for helper, asked in @asked_at {
    if now - asked >= @options.timeout { @processes.set_time_limit(helper, 0s) }
  }
}

fn Runner.dispatch(edit self, now: Duration) {
  // Whatever a helper is asked to do, its time starts then, and isn't started again.
  claim every helper, asked in @asked_at { asked == ((old @asked_at).get(helper) else now) }

  is_slow = @slow_helpers(now)
  for helper in 0..is_slow.size {
    action = @schedule.next_action(helper, is_slow) else continue
    @asked_at[helper] = now
    match action {
      :start => @start(helper)
      :send(step) => @send(helper, step)
    }
  }

  @paces.mark_outpaced(@asked_at, now)
}

fn Options.command(self) -> Command {
  claim if result.words().last() is some(word) { word == "{@max_blocks}" }

  program = @program else return "/proc/self/exe helper --max-blocks {@max_blocks}"
  "{program.setting()} helper --max-blocks {@max_blocks}"
}

fn Runner.start(edit self, helper: HelperId) {
  setup = exec.Start {
    input: :pipe,
    output: :pipe,
    error: :inherit,
    group: :tree(0s),  // Whatever a helper starts ends with it, and gives its memory back.
    input_permit: exec.any_input(),
  }

  started = exec.start(@options.command(), setup)
  if not @processes.add(helper, started) { panic("a helper is only replaced after it has exited") }

  block_size = @placement.layout.size_of(0)
  @links[helper] = Link.new(helper, protocol.max_reply_bytes(block_size * block_size))
}

fn Runner.send(edit self, helper: HelperId, step: Step) {
  // Only a load sends records, and each is that of a plant in its block.
  spec placed = old @placement
  spec size = old @plants.record_bytes
  claim before Link.queue_records(_, offset, count) {
    step is :load(block)
      and count == size
      and any plant in placed.order { offset == plant * size and placed.block_at(plant) == block }
  }

  // If the helper is being stopped, the schedule takes this request back when it exits.
  edit pipes = @links.get(helper) else return
  match step {
    :load(block) => {
      (plant_count, record_bytes) = (@placement.layout.size_of(block), @plants.record_bytes)
      pipes.queue(:load(block, plant_count, record_bytes))
      for plant in @placement.plants_in(block) {
        pipes.queue_records(plant * record_bytes, record_bytes)
      }

      @traffic.loads += 1
      @traffic.bytes += plant_count * record_bytes
    }
    :drop(block) => pipes.queue(:drop(block))
    :compare(tile) => pipes.queue(:compare(tile))
  }

  pipes.send_more(edit @processes, @plants.records)
}

fn Runner.handle(edit self, take event: children.Event<HelperId>, now: Duration) {
  match take event {
    :output(helper, arrived) => @receive(helper, arrived, now) catch InvalidReply(_) {
      _ = @links.swap_remove(helper)
      @processes.stop(helper)
    }
    :writable(helper) => if edit @links.get(helper) is some(pipes) {
      pipes.send_more(edit @processes, @plants.records)
    }
    :exited(helper, ending) => {
      (cause, description) = explain(ending.status)
      Log.line("parents: helper {helper + 1} {description}")
      _ = @links.swap_remove(helper)
      @schedule.lose(helper, cause, @slow_helpers(now))
      _ = @asked_at.swap_remove(helper)
      @paces.note_loss(helper)
    }
    :error(_, _) => panic("a helper's standard error isn't piped")
  }
}

fn Runner.receive(edit self, helper: HelperId, take arrived: List<u8>, now: Duration) {
  // The schedule is told only what the reply that was just read says.
  claim before Schedule.accept(_, reporter, report) {
    reporter == helper and last Link.next_reply(_, _) returned some(reply) and match report {
      :loaded(block) => reply == :loaded(block)
      :dropped(block) => reply == :dropped(block)
      :ready => reply is :ready
      :compared(tile, _) => reply is :scores(answered, _) and answered == tile
    }
  }

  if not @links.has(helper) { return }
  while @links[helper].next_reply(edit arrived) is some(reply) {
    if not @schedule.accept(helper, @report_for(reply)) { fail InvalidReply {} }
    if @asked_at.swap_remove(helper) is some(asked) { @paces.note_answer(helper, now - asked) }
  }
}

// Scores are stored at once, but they count only if the schedule then accepts the report.
fn Runner.report_for(self, reply: Reply) -> Report {
  // A tile's offset is that of its own answers, of which there's one for each pair.
  claim if succeeds and result is :compared(tile, offset) {
    reply is :scores(answered, answers)
      and answered == tile
      and answers.size == @placement.layout.pair_count(tile)
      and any ScoreFile.add(_, stored) returned at { stored == answers and at == offset }
  }

  match reply {
    :ready => :ready
    :loaded(block) => :loaded(block)
    :dropped(block) => :dropped(block)
    :scores(tile, answers) => {
      if not @fits(tile, answers) { fail InvalidReply {} }
      :compared(tile, @scores.add(answers))
    }
  }
}

fn Runner.fits(self, tile: Tile, answers: [Similarity?]) -> Bool {
  tile.high < @placement.layout.block_count()
    and answers.size == @placement.layout.pair_count(tile)
    and not answers.any(
      answer => answer is some(found) and found.shared_markers > @plants.marker_count
    )
}

fn explain(status: exec.ExitStatus) -> (Failure, LogLine) {
  match status {
    :exited(code) => (:died, "exited with code {code}")
    :killed(signal) => (:died, "was killed by signal {signal}")
    :needs_terminal => (:died, "needed the terminal")
    :timed_out => (:timed_out, "timed out")
    // A helper is only canceled for an invalid reply.
    :canceled | :too_large => (:bad_reply, "sent an invalid reply")
    :not_runnable => (:no_helper, "couldn't be started")
    :failed(cause) => (:no_helper, "couldn't be started: {cause}")
  }
}
