// Counts the observations that each switch or detour would strand, without following its combined
// list. What a list leaves on the recorder is the newest space, so it's enough to know how much,
// and what was still being made at its last playback.
//
// An observation is "strandable" if it takes space, and is stranded unless it's played back.
import ./changeover { Changeover }
import ./detour { Interlude, Span }
import ./losses
import ./model { count_before, Step }
import ./times { end_of_time, Time }

pub data Count { all: Int = 0, protected: Int = 0 }

// What a timetable's first steps add up to. Space that's added up can be too much for an Int.
data Totals { recorded: i128 = 0, strandable: Count = Count {}, last_playback: Time? = none }

data Observation { index: Size, end: Int, is_protected: Bool }

data Tally {
  totals: List<Totals> = [],                         // before each step, and after the last
  strandable: Map<Text, List<Observation>> = Map(),  // by instrument
}

// A timetable's steps from `start` up to, but not including, `end`. It never splits a second.
data Part { tally: read Tally, start: Size, end: Size }

pub type Counter {
  changeover: read Changeover,
  strandable: Set<Step>,
  running: Tally,
  replacement: Tally,

  // The tally of the last detour's interlude, and the instruments that it borrowed.
  interlude: Tally = Tally {},
  borrowed: Set<Text> = Set(),
}

pub fn Counter.new(changeover: Changeover) -> Counter {
  strandable = losses.strandable_observations(changeover, changeover.replacement.steps)
  Counter {
    changeover,
    running: add_up(changeover, strandable, changeover.running.steps),
    replacement: add_up(changeover, strandable, changeover.replacement.steps),
    strandable,
  }
}

// The switch leaves that much on the recorder. Bridging commands neither record nor free, so they
// make no difference.
pub fn Counter.stranded_at(self, at: Time, left: i128) -> Count {
  before = part_of(@running, @changeover.running.steps, 0, at)
  after = part_of(@replacement, @changeover.replacement.steps, at, end_of_time)
  count_stranded([before, after], left)
}

// The detour has that interlude, and leaves that much on the recorder.
pub fn Counter.stranded_in(edit self, span: Span, interlude: Interlude, left: i128) -> Count {
  if interlude.borrowed != @borrowed {
    @interlude = add_up(@changeover, @strandable, interlude.steps)
    @borrowed = interlude.borrowed
  }

  before = part_of(@running, @changeover.running.steps, 0, span.at)
  during = part_of(@interlude, interlude.steps, span.at, span.back)
  after = part_of(@running, @changeover.running.steps, span.back, end_of_time)
  count_stranded([before, during, after], left)
}

fn part_of(tally: Tally, steps: [Step], from: Time, until: Int) -> Part {
  Part { tally, start: count_before(steps, from), end: count_before(steps, until) }
}

// Counts the strandable observations that don't come down, in a list that's made of these parts and
// leaves this much on the recorder.
//
// The oldest space is freed first, so what's left is the last that the list recorded. Going back
// from the end, each part accounts for as much of it as that part recorded.
fn count_stranded(parts: [Part], left: i128) -> Count {
  last_playback = parts.filter_map(part => part.last_playback()).last()
  var count = Count {}, unaccounted = left
  for part in reverse parts {
    first_left = part.first_step_left(unaccounted)
    Part { ..part, start: first_left }.add_strandable(edit count)
    unaccounted -= part.recorded()

    // The earlier steps' space is freed, but that doesn't bring down one that hadn't ended.
    if last_playback is some(at) {
      Part { ..part, end: first_left }.add_unfinished(edit count, at)
    }
  }

  count
}

fn Part.recorded(self) -> i128 {
  @tally.totals[@end].recorded - @tally.totals[@start].recorded
}

// Returns the position of its first step that isn't wholly freed, if this much of the newest space
// that it records is left. That's its end if `left` is 0 or less.
fn Part.first_step_left(self, left: i128) -> Size {
  freed_up_to = @tally.totals[@end].recorded - left
  after_each_step = @tally.totals[@start + 1..=@end]
  @start + after_each_step.partition_point(it => it.recorded <= freed_up_to)
}

fn Part.add_strandable(self, edit count: Count) {
  before = @tally.totals[@start].strandable
  after = @tally.totals[@end].strandable
  count.all += after.all - before.all
  count.protected += after.protected - before.protected
}

fn Part.last_playback(self) -> Time? {
  by_end = @tally.totals[@end].last_playback
  if by_end == @tally.totals[@start].last_playback { none } else { by_end }
}

// Adds the strandable observations that are still being made at that time. They've all begun by
// then, and an instrument makes one at a time, so only its last can be.
fn Part.add_unfinished(self, edit count: Count, at: Time) {
  for _, own in @tally.strandable {
    latest = own[..own.partition_point(it => it.index < @end)].last() else continue
    if latest.index >= @start and latest.end > at { count.add(latest) }
  }
}

fn Count.add(edit self, observation: Observation) {
  @all += 1
  if observation.is_protected { @protected += 1 }
}

fn add_up(changeover: Changeover, strandable: Set<Step>, steps: [Step]) -> Tally {
  var sum = Totals {}
  var tally = Tally { totals: [sum] }
  for index, step in steps {
    sum.recorded += step.space()
    if step.is_playback() { sum.last_playback = step.at }
    if step.space() > 0 and strandable.has(step) {
      observation = Observation { index, end: step.end(), is_protected: changeover.protects(step) }
      sum.strandable.add(observation)
      tally.strandable.get_or_insert(step.command.instrument, []).push(observation)
    }

    tally.totals.push(sum)
  }

  tally
}
