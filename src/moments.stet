// Lists the moments at which the replacement can take over or hand back, and what each would cost.
import ./changeover { Changeover, Obstacle }
import ./detour { Detour, Search, Span }
import ./losses
import ./model { count_before, Step }
import ./stranding { Count }
import ./switch { Sweep }
import ./times { Time }

// The times for a switch, or for one end of a detour whose other end is given.
pub type Listing = switches | starts(back: Time) | returns(at: Time)

pub data Cost { bridging: Size, slots: Int, lost: Int, protected: Int }

fn Cost.new(bridging: Size, slots: Int, unmade: Count, stranded: Count) -> Cost {
  Cost {
    bridging,
    slots,
    lost: unmade.all + stranded.all,
    protected: unmade.protected + stranded.protected,
  }
}

pub type Outcome = possible(Cost) | blocked(Obstacle)
pub data Candidate { at: Time, outcome: Outcome }

// A second is left out if the replacement would have no command to take over with.
pub fn survey(changeover: Changeover, listing: Listing = :switches) -> List<Candidate> {
  match listing {
    :switches => try_switches(changeover)
    :starts(back) => try_detours(changeover, times_to_try(changeover), at => Span { at, back })
    :returns(at) =>
      try_detours(changeover, seconds_after(command_times(changeover)), back => Span { at, back })
  }
}

fn try_switches(changeover: Changeover) -> List<Candidate> {
  last = changeover.replacement.steps.last() else return []
  seconds = times_to_try(changeover).filter(at => at <= last.at)
  (all, protected) = unshared(changeover)
  counter = stranding.Counter(changeover)
  var sweep = Sweep(changeover)
  try_each(seconds, at => {
    found = sweep.switch_at(at)
    unmade = Count { all: all.lost_at(at), protected: protected.lost_at(at) }
    Cost(found.bridging.size, found.slots, unmade, counter.stranded_at(at, found.left))
  })
}

fn try_detours(changeover: Changeover, ends: [Time], span_of: fn(Time) -> Span) -> List<Candidate> {
  seconds = ends.filter(at => span_of(at).count(changeover.replacement.steps) > 0)
  (all, protected) = unshared(changeover)
  var counter = stranding.Counter(changeover), search = Search(changeover)
  try_each(seconds, at => {
    span = span_of(at)
    Detour { borrowed, bridging, slots, left } = search.detour_in(span)
    unmade = Count {
      all: all.lost_in(span, borrowed),
      protected: protected.lost_in(span, borrowed),
    }

    Cost(bridging.size, slots, unmade, counter.stranded_in(span, search.interlude, left))
  })
}

// A run of moments that have the same obstacle is listed only by its first.
fn try_each(seconds: [Time], cost_at: fn(Time) -> Cost fails Obstacle) -> List<Candidate> {
  var found = List<Candidate>()
  for at in seconds {
    outcome = Outcome.possible(cost_at(at)) catch obstacle { Outcome.blocked(obstacle) }
    is_repeat = outcome is :blocked(_) and found.last()?.outcome == outcome
    if not is_repeat { found.push(Candidate { at, outcome }) }
  }

  found
}

// The second after the contact, and after each later command. Any other moment has the same
// commands on each side as the one of these before it, and less time for bridging.
fn times_to_try(changeover: Changeover) -> List<Time> {
  seconds_after(
    [changeover.contact.end] + command_times(changeover).filter(at => at > changeover.contact.end)
  )
}

fn command_times(changeover: Changeover) -> List<Time> {
  changeover.running.steps.map(step => step.at) + changeover.replacement.steps.map(step => step.at)
}

// Returns them in order, and each only once.
fn seconds_after(take seconds: List<Time>) -> List<Time> {
  seconds.sort()
  seconds.dedup()
  seconds.filter_map(at => Time.of(at + 1))
}

// The observations that can be dropped or missed, since the other timetable doesn't have them.
data Unshared {
  only_running: Map<Text, List<Step>>,  // by instrument
  only_replacement: List<Step>,
}

// Returns all of them, and then the protected ones.
fn unshared(changeover: Changeover) -> (Unshared, Unshared) {
  only_running = losses.find(changeover, changeover.replacement.steps).map(loss => loss.step)
  only_replacement = losses.find(changeover, changeover.running.steps).map(loss => loss.step)
  protected = Unshared(
    only_running.filter(step => changeover.protects(step)),
    only_replacement.filter(step => changeover.protects(step)),
  )

  (Unshared(only_running, only_replacement), protected)
}

fn Unshared.new(only_running: [Step], take only_replacement: List<Step>) -> Unshared {
  Unshared {
    only_running: only_running.group_by(step => step.command.instrument),
    only_replacement,
  }
}

fn Unshared.lost_at(self, at: Time) -> Int {
  var dropped = 0
  for _, steps in @only_running { dropped += steps.size - count_before(steps, at) }

  dropped + count_before(@only_replacement, at)
}

fn Unshared.lost_in(self, span: Span, borrowed: Set<Text>) -> Int {
  var dropped = 0
  for instrument, steps in @only_running {
    if borrowed.has(instrument) { dropped += span.count(steps) }
  }

  dropped + @only_replacement.size - span.count(@only_replacement)
}
