// Counts the observations that each switch or detour would strand, without following its combined
// list. What a list leaves on the recorder is the newest space, so it's enough to know how much.
import ./detour { Detour, Span }
import ./flow { Flow }
import ./handover { count_before, Changeover }
import ./losses
import ./model { Step }
import ./timeline { Timeline }
import ./times { Time }

pub data Count { all: Int = 0, protected: Int = 0 }

// What a timetable's first steps add up to. Space that's added up can be too much for an Int.
data Totals {
  stored: Int,
  recorded: i128 = 0,
  at_risk: Count = Count {},  // the observations that are stranded if they stay on the recorder
}

data Interlude { borrowed: Set<Text> = Set(), steps: List<Step> = [], totals: List<Totals> = [] }

// Each list of totals has an item before each step, and one after the last.
pub type Counter {
  lists: read Changeover,
  expected: Set<Step>,
  running: List<Totals>,
  replacement: List<Totals>,
  replacement_flow: Timeline<Flow>,
  interlude: Interlude = Interlude {},  // that of the last detour
}

pub fn Counter.new(lists: Changeover) -> Counter {
  expected = losses.expected_playbacks(lists, lists.replacement.steps)
  Counter {
    lists,
    running: add_up(lists, expected, lists.running.steps, lists.model.used),
    replacement: add_up(lists, expected, lists.replacement.steps, 0),
    replacement_flow: flow.over_time(lists.replacement.steps),
    expected,
  }
}

// Bridging commands neither record nor free, so they make no difference.
pub fn Counter.stranded_at(self, at: Time) -> Count {
  kept = count_before(@lists.running.steps, at)
  skipped = count_before(@lists.replacement.steps, at)
  left = @replacement_flow.onward(at).left(@running[kept].stored)
  on_recorder([@running[..=kept], @replacement[skipped..]], left)
}

pub fn Counter.stranded_in(edit self, span: Span, found: Detour) -> Count {
  if found.borrowed != @interlude.borrowed {
    steps = detour.interlude(@lists, found.borrowed)
    totals = add_up(@lists, @expected, steps, 0)
    @interlude = Interlude { borrowed: found.borrowed, steps, totals }
  }

  steps = @interlude.steps
  before = @running[..=count_before(@lists.running.steps, span.at)]
  during = @interlude.totals[count_before(steps, span.at)..=count_before(steps, span.back)]
  after = @running[count_before(@lists.running.steps, span.back)..]
  on_recorder([before, during, after], found.left)
}

// Counts the observations at risk in a list that's made of these parts, and leaves this much space.
fn on_recorder(parts: [[Totals]], left: i128) -> Count {
  var count = Count {}, space = left
  for totals in reverse parts {
    own = in_newest_space(totals, space)
    count = Count { all: count.all + own.all, protected: count.protected + own.protected }
    space -= totals[totals.size - 1].recorded - totals[0].recorded
  }

  count
}

// Counts the observations at risk that have any part in the last `space` that was recorded.
fn in_newest_space(totals: [Totals], space: i128) -> Count {
  last = totals[totals.size - 1]
  freed = totals[1..].partition_point(it => it.recorded <= last.recorded - space)
  Count {
    all: last.at_risk.all - totals[freed].at_risk.all,
    protected: last.at_risk.protected - totals[freed].at_risk.protected,
  }
}

fn add_up(lists: Changeover, expected: Set<Step>, steps: [Step], used: Int) -> List<Totals> {
  var sum = Totals { stored: used }
  var totals: List<Totals> = [sum]
  for step in steps {
    sum.stored = step.command.effect.applied_to(sum.stored)
    sum.recorded += step.space()
    if step.space() > 0 and expected.has(step) {
      sum.at_risk.all += 1
      if lists.protects(step) { sum.at_risk.protected += 1 }
    }

    totals.push(sum)
  }

  totals
}
