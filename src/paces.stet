// Finds the helpers that hold a run up, though no one answer of theirs is late.
import ./blocks { Count }

type Pace {
  // A moving average, mostly of the last eight answers. A new process is taken to be quick.
  answer_time: Duration = 0s,
  // When a much quicker helper was first seen idle, if this one has been busy ever since.
  outpaced_at: Duration? = none,
}

fn Pace.average_with(self, time: Duration) -> Duration { (@answer_time * 7 + time) / 8 }

pub type Paces { paces: List<Pace> }

pub fn Paces.new(helper_count: Count) -> Paces {
  Paces { paces: List.filled(helper_count, Pace {}) }
}

pub fn Paces.note_answer(edit self, helper: blocks.HelperId, time: Duration) {
  @paces[helper].answer_time = @paces[helper].average_with(time)
}

pub fn Paces.note_loss(edit self, helper: blocks.HelperId) { @paces[helper] = Pace {} }

// `asked_at` has just the busy helpers. Those of a like pace don't outpace each other, since the
// backlog shares their work evenly already, and sharing more of it would only cost loads.
pub fn Paces.note_idle(edit self, asked_at: Map<blocks.HelperId, Duration>, now: Duration) {
  if asked_at.size == @paces.size { return }

  var quickest = forever
  for helper, edit pace in @paces {
    if asked_at.has(helper) { continue }
    quickest = min(quickest, pace.answer_time)
    pace.outpaced_at = none
  }

  for helper, asked in asked_at {
    edit pace = @paces[helper]
    answer_time = max(pace.answer_time, pace.average_with(now - asked))
    if pace.outpaced_at is none and answer_time > quickest * 2 { pace.outpaced_at = now }
  }
}

pub fn Paces.has_lagged(self, helper: blocks.HelperId, time: Duration, now: Duration) -> Bool {
  @paces[helper].outpaced_at is some(since) and now - since >= time
}
