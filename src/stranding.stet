// Counts the observations that each switch or detour would strand, without following its combined
// list. What a list leaves on the recorder is the newest space, so it's enough to know how much,
// and what was still being made at its last playback.
import ./detour { Detour, Span }
import ./flow { Flow }
import ./handover { count_before, Changeover }
import ./losses
import ./model { Step }
import ./timeline { Timeline }
import ./times { end_of_time, Time }

pub data Count { all: Int = 0, protected: Int = 0 }

// What a timetable's first steps add up to. Space that's added up can be too much for an Int.
data Totals {
  stored: Int,
  recorded: i128 = 0,
  at_risk: Count = Count {},  // the observations that are stranded if they stay on the recorder
  last_playback: Time? = none,
}

data Observation { index: Size, end: Int, is_protected: Bool }

data Tally {
  totals: List<Totals> = [],                      // before each step, and after the last
  at_risk: Map<Text, List<Observation>> = Map(),  // by instrument
}

// A timetable's steps from `start` up to, but not including, `end`. It never splits a second.
data Part { tally: read Tally, start: Size, end: Size }

data Interlude { borrowed: Set<Text> = Set(), steps: List<Step> = [], tally: Tally = Tally {} }

pub type Counter {
  lists: read Changeover,
  expected: Set<Step>,
  running: Tally,
  replacement: Tally,
  replacement_flow: Timeline<Flow>,
  interlude: Interlude = Interlude {},  // that of the last detour
}

pub fn Counter.new(lists: Changeover) -> Counter {
  expected = losses.expected_playbacks(lists, lists.replacement.steps)
  Counter {
    lists,
    running: add_up(lists, expected, lists.running.steps, lists.model.used),
    replacement: add_up(lists, expected, lists.replacement.steps, 0),
    replacement_flow: flow.over_time(lists.replacement.steps),
    expected,
  }
}

// Bridging commands neither record nor free, so they make no difference.
pub fn Counter.stranded_at(self, at: Time) -> Count {
  before = part_of(@running, @lists.running.steps, 0, at)
  after = part_of(@replacement, @lists.replacement.steps, at, end_of_time)
  left = @replacement_flow.onward(at).left(@running.totals[before.end].stored)
  count_stranded([before, after], left)
}

pub fn Counter.stranded_in(edit self, span: Span, found: Detour) -> Count {
  if found.borrowed != @interlude.borrowed {
    steps = detour.interlude(@lists, found.borrowed)
    tally = add_up(@lists, @expected, steps, 0)
    @interlude = Interlude { borrowed: found.borrowed, steps, tally }
  }

  before = part_of(@running, @lists.running.steps, 0, span.at)
  during = part_of(@interlude.tally, @interlude.steps, span.at, span.back)
  after = part_of(@running, @lists.running.steps, span.back, end_of_time)
  count_stranded([before, during, after], found.left)
}

fn part_of(tally: Tally, steps: [Step], from: Time, until: Int) -> Part {
  Part { tally, start: count_before(steps, from), end: count_before(steps, until) }
}

// Counts the observations at risk that don't come down, in a list that's made of these parts and
// leaves this much space.
fn count_stranded(parts: [Part], left: i128) -> Count {
  last_playback = parts.filter_map(part => part.last_playback()).last()
  var count = Count {}, space = left
  for part in reverse parts {
    totals = part.tally.totals[part.start..=part.end]
    last = totals[totals.size - 1]
    freed = totals[1..].partition_point(it => it.recorded <= last.recorded - space)
    count.all += last.at_risk.all - totals[freed].at_risk.all
    count.protected += last.at_risk.protected - totals[freed].at_risk.protected
    space -= last.recorded - totals[0].recorded

    if last_playback is some(at) {
      Part { ..part, end: part.start + freed }.add_unfinished(edit count, at)
    }
  }

  count
}

fn Part.last_playback(self) -> Time? {
  by_end = @tally.totals[@end].last_playback
  if by_end == @tally.totals[@start].last_playback { none } else { by_end }
}

// Adds the observations at risk that are still being made at that time. They've all begun by then,
// and an instrument makes one at a time, so only its last can be.
fn Part.add_unfinished(self, edit count: Count, at: Time) {
  for _, own in @tally.at_risk {
    latest = own[..own.partition_point(it => it.index < @end)].last() else continue
    if latest.index >= @start and latest.end > at { count.add(latest) }
  }
}

fn Count.add(edit self, observation: Observation) {
  @all += 1
  if observation.is_protected { @protected += 1 }
}

fn add_up(lists: Changeover, expected: Set<Step>, steps: [Step], used: Int) -> Tally {
  var sum = Totals { stored: used }
  var tally = Tally { totals: [sum] }
  for index, step in steps {
    sum.stored = step.command.effect.applied_to(sum.stored)
    sum.recorded += step.space()
    if step.is_playback() { sum.last_playback = step.at }
    if step.space() > 0 and expected.has(step) {
      observation = Observation { index, end: step.end(), is_protected: lists.protects(step) }
      sum.at_risk.add(observation)
      tally.at_risk.get_or_insert(step.command.instrument, []).push(observation)
    }

    tally.totals.push(sum)
  }

  tally
}
