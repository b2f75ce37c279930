// Decides which helpers are slow, so that idle ones may take their work. A helper is slow if it's
// late with one answer, or if it lags: it's still busy long after a much quicker one was idle.
import ./blocks { Count, HelperId }

type Pace {
  // A moving average, mostly of the last eight answers. A new process is taken to be quick.
  answer_time: Duration = 0s,
  // When a much quicker helper was first seen idle, if this one has been busy ever since.
  outpaced_at: Duration? = none,
}

fn Pace.average_with(self, time: Duration) -> Duration { (@answer_time * 7 + time) / 8 }

// The helpers that owe an answer, and when each was asked for it. The others are idle.
pub type Busy = Map<HelperId, Duration>

pub type Paces { patience: Duration, paces: List<Pace> }

pub fn Paces.new(helper_count: Count, patience: Duration) -> Paces {
  Paces { patience, paces: List.filled(helper_count, Pace {}) }
}

// Returns whether each helper is slow. One that only lags is getting its work done, so it's left
// alone if there's no relief, which means that the others would probably die taking over.
pub fn Paces.slow_helpers(self, busy: Busy, has_relief: Bool, now: Duration) -> List<Bool> {
  List.filled_by(@paces.size, helper => {
    is_late = busy.get(helper) is some(asked) and now - asked >= @patience
    is_late or (@lags(helper, now) and has_relief)
  })
}

fn Paces.lags(self, helper: HelperId, now: Duration) -> Bool {
  @paces[helper].outpaced_at is some(since) and now - since >= @patience
}

pub fn Paces.note_answer(edit self, helper: HelperId, time: Duration) {
  @paces[helper].answer_time = @paces[helper].average_with(time)
}

pub fn Paces.note_loss(edit self, helper: HelperId) { @paces[helper] = Pace {} }

// Marks each busy helper that an idle one is over twice as quick as, and unmarks the idle ones.
// Those of a like pace don't outpace each other, since the backlog shares their work evenly
// already, and sharing more of it would only cost loads.
pub fn Paces.mark_outpaced(edit self, busy: Busy, now: Duration) {
  if busy.size == @paces.size { return }

  var quickest = forever
  for helper, edit pace in @paces {
    if busy.has(helper) { continue }
    quickest = min(quickest, pace.answer_time)
    pace.outpaced_at = none
  }

  for helper, asked in busy {
    edit pace = @paces[helper]
    answer_time = max(pace.answer_time, pace.average_with(now - asked))
    if pace.outpaced_at is none and answer_time > quickest * 2 { pace.outpaced_at = now }
  }
}
