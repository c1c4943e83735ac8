// One instrument's steps in a timetable, and what any run of them needs and leaves.
import ./bridge { Need }
import ./craft { Status }
import ./model { count_before, Step }
import ./timeline { Summary, Timeline }
import ./times

// The instrument has to have entered the first step's state by `entered_by`. `changed_at` is the
// end of the last step that changes its state.
data Waits { entered_by: Int = times.last_time, changed_at: Int? = none }

fn Waits.of(step: Step) -> Waits {
  Waits {
    entered_by: step.at - step.command.warm_up,
    changed_at: if step.command.changes_state() { step.end() } else { none },
  }
}

Waits is Summary {
  fn then(self, later: Waits) -> Waits {
    entered_by = if @changed_at is none { min(@entered_by, later.entered_by) } else { @entered_by }
    Waits { entered_by, changed_at: later.changed_at else @changed_at }
  }
}

pub type Lane { steps: List<Step>, waits: Timeline<Waits> }

pub fn Lane.new(steps: [Step], instrument: Text) -> Lane {
  own = steps.filter(step => step.command.instrument == instrument)
  Lane { waits: timeline.of(own, Waits {}, step => Waits.of(step)), steps: own }
}

// Returns none if it has no steps from `start` up to, but not including, `end`.
pub fn Lane.need(self, start: Int, end: Int) -> Need? {
  first = try @between(start, end).first()
  Need {
    state: first.command.from,
    since: @waits.between(start, end).entered_by,
    free_at: first.at,
  }
}

// How those steps leave the instrument, if this is how they find it.
pub fn Lane.after(self, status: Status, start: Int, end: Int) -> Status {
  last = @between(start, end).last() else return status
  since = @waits.between(start, end).changed_at else status.since
  Status { state: last.command.to, since, free_at: last.end() }
}

fn Lane.between(self, start: Int, end: Int) -> [Step] {
  later = @steps[count_before(@steps, start)..]
  later[..count_before(later, end)]
}
