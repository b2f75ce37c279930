// The event loop. It carries out the schedule's actions, and tells it what the helpers do.
import children { Children }
import cli
import exec
import io
import tasks
import ./backlog { Helper }
import ./blocks { BlockLimit, Count, Layout, Tile }
import ./genotype { Similarity }
import ./holdings { Step }
import ./ledger { Failure }
import ./link { InvalidReply, Link }
import ./plants { Plants }
import ./protocol { Reply }
import ./results { Results, ScoreFile }
import ./schedule { Action, Report, Schedule }

pub data Options {
  helper_count: Count,
  max_blocks: BlockLimit,
  block_size: Count,
  patience: Duration,
  timeout: Duration,
  program: cli.Setting?,
}

// What went through the pipes.
pub data Traffic { loads: Int = 0, bytes: Int = 0 }

unique type Runner {
  options: Options,
  plants: read Plants,
  layout: Layout,
  scores: ScoreFile,
  schedule: Schedule,
  processes: Children<Helper>,
  links: Map<Helper, Link> = Map(),  // A helper that's being stopped has none.
  slow_at: Map<Helper, MonotonicTime> = Map(),
  traffic: Traffic = Traffic {},
}
  // A helper can turn slow if it owes an answer, and only then.
  claim every helper: Helper { @slow_at.has(helper) == @schedule.is_waiting_for(helper) }

// Has helpers compare every pair, until each has an answer or has been given up.
pub fn run(options: Options, candidates: Plants, take scratch: io.File) -> (Results, Traffic) {
  claim if succeeds { result.0.ledger.is_complete(result.0.layout.block_count()) }

  // A helper is sent only what the schedule has just chosen for it.
  claim before Runner.send(_, helper, step) {
    last Schedule.next_action(_, helper, _) returned action and action == Action.send(step)
  }

  claim never uses Link.queue except [Runner.send]

  layout = Layout { plant_count: candidates.names.size, block_size: options.block_size }

  var runner = Runner {
    options,
    plants: candidates,
    layout,
    scores: ScoreFile { file: scratch },
    schedule: Schedule.new(layout.block_count(), options.helper_count, options.max_blocks),
    processes: Children<Helper>.new(link.piece_bytes),
  }

  while not runner.schedule.is_finished() {
    if tasks.cancel_reason() is some(reason) { fail reason }
    now = Clock.monotonic()
    runner.dispatch(now)
    patience = runner.time_until_slow(now)
    tasks.limit_waits(patience, () => runner.processes.wait())
    while take runner.processes.next() is some(event) { runner.handle(event) }
  }

  runner.processes.stop_all()
  (Results { layout, ledger: runner.schedule.ledger, scores: take runner.scores }, runner.traffic)
}

// The loop has to wake when another helper turns slow, since an idle one may then take its work.
fn Runner.time_until_slow(self, now: MonotonicTime) -> Duration {
  soonest = @slow_at.values().filter(time => time > now).min() else return forever
  soonest - now
}

fn Runner.dispatch(edit self, now: MonotonicTime) {
  // Whatever a helper is asked to do, it has the user's time limit for it.
  claim if succeeds {
    after Schedule.next_action(_, helper, _) returned some(_) {
      Children<Helper>.set_time_limit(_, helper, old @options.timeout) called
    }
  }

  is_slow = List.filled_by(
    @options.helper_count,
    helper => @slow_at.get(helper) is some(time) and time <= now,
  )
  for helper in 0..is_slow.size {
    action = @schedule.next_action(helper, is_slow) else continue
    @slow_at[helper] = now + @options.patience
    match action {
      :start => @start(helper)
      :send(step) => @send(helper, step)
    }

    @processes.set_time_limit(helper, @options.timeout)
  }
}

fn Options.command(self) -> Command {
  claim if result.words().last() is some(word) { word == "{@max_blocks}" }

  program = @program else return "/proc/self/exe helper --max-blocks {@max_blocks}"
  "{program.setting()} helper --max-blocks {@max_blocks}"
}

fn Runner.start(edit self, helper: Helper) {
  setup = exec.Start {
    input: :pipe,
    output: :pipe,
    error: :inherit,
    group: :tree(0s),  // Whatever a helper starts ends with it, and gives its memory back.
    input_permit: exec.any_input(),
  }

  started = exec.start(@options.command(), setup)
  if not @processes.add(helper, started) { panic("a helper is only replaced after it has exited") }

  block_size = @layout.size_of(0)
  @links[helper] = Link.new(helper, protocol.max_reply_bytes(block_size * block_size))
}

fn Runner.send(edit self, helper: Helper, step: Step) {
  // If the helper is being stopped, the schedule takes this request back when it exits.
  edit pipes = @links.get(helper) else return
  match step {
    :load(block) => {
      (plant_count, record_bytes) = (@layout.size_of(block), @plants.record_bytes)
      pipes.queue(:load(block, plant_count, record_bytes))
      pipes.queue_records(@layout.first_plant(block) * record_bytes, plant_count * record_bytes)
      @traffic.loads += 1
      @traffic.bytes += plant_count * record_bytes
    }
    :drop(block) => pipes.queue(:drop(block))
    :compare(tile) => pipes.queue(:compare(tile))
  }

  pipes.send_more(edit @processes, @plants.records)
}

fn Runner.handle(edit self, take event: children.Event<Helper>) {
  match take event {
    :output(helper, arrived) => @receive(helper, arrived) catch InvalidReply(_) {
      _ = @links.swap_remove(helper)
      @processes.stop(helper)
    }
    :writable(helper) => if edit @links.get(helper) is some(pipes) {
      pipes.send_more(edit @processes, @plants.records)
    }
    :exited(helper, ending) => {
      (cause, description) = explain(ending.status)
      Log.line("parents: helper {helper + 1} {description}")
      _ = @links.swap_remove(helper)
      _ = @slow_at.swap_remove(helper)
      @schedule.lose(helper, cause)
    }
    :error(_, _) => panic("a helper's standard error isn't piped")
  }
}

fn Runner.receive(edit self, helper: Helper, take arrived: List<u8>) {
  // A helper that has answered can stay idle for any length of time.
  claim after Schedule.accept(_, _, _) returned true {
    Children<Helper>.set_time_limit(_, helper, forever) called
  }

  if not @links.has(helper) { return }
  while @links[helper].next_reply(edit arrived) is some(reply) {
    if not @schedule.accept(helper, @report_for(reply)) { fail InvalidReply {} }
    _ = @slow_at.swap_remove(helper)
    @processes.set_time_limit(helper, forever)
  }
}

// Scores are stored at once, but they count only if the schedule then accepts the report.
fn Runner.report_for(self, reply: Reply) -> Report {
  // A tile's offset is that of its own answers, of which there's one for each pair.
  claim if succeeds and result is :compared(tile, offset) {
    reply is :scores(answered, answers)
      and answered == tile
      and answers.size == @layout.pair_count(tile)
      and any ScoreFile.add(_, stored) returned at { stored == answers and at == offset }
  }

  match reply {
    :ready => :ready
    :loaded(block) => :loaded(block)
    :dropped(block) => :dropped(block)
    :scores(tile, answers) => {
      if not @fits(tile, answers) { fail InvalidReply {} }
      :compared(tile, @scores.add(answers))
    }
  }
}

fn Runner.fits(self, tile: Tile, answers: [Similarity?]) -> Bool {
  tile.high < @layout.block_count()
    and answers.size == @layout.pair_count(tile)
    and not answers.any(
      answer => answer is some(found) and found.shared_markers > @plants.marker_count
    )
}

fn explain(status: exec.ExitStatus) -> (Failure, LogLine) {
  match status {
    :exited(code) => (:died, "exited with code {code}")
    :killed(signal) => (:died, "was killed by signal {signal}")
    :needs_terminal => (:died, "needed the terminal")
    :timed_out => (:timed_out, "timed out")
    // A helper is only canceled for an invalid reply.
    :canceled | :too_large => (:bad_reply, "sent an invalid reply")
    :not_runnable => (:no_helper, "couldn't be started")
    :failed(cause) => (:no_helper, "couldn't be started: {cause}")
  }
}
