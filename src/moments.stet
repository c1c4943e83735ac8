// Lists the moments at which the replacement can take over or hand back, and what each would cost.
import ./changeover { Changeover, Obstacle }
import ./detour { Search, Span }
import ./losses
import ./model { count_before, Step }
import ./stranding
import ./switch { Sweep }
import ./times { Time }

// The times for a switch, or for one end of a detour whose other end is given.
pub type Listing = switches | starts(back: Time) | returns(at: Time)

pub data Cost { bridging: Size, slots: Int, lost: Int, protected: Int }
pub type Outcome = possible(Cost) | blocked(Obstacle)
pub data Candidate { at: Time, outcome: Outcome }

pub fn survey(changeover: Changeover, listing: Listing = :switches) -> List<Candidate> {
  match listing {
    :switches => try_switches(changeover)
    :starts(back) => try_detours(changeover, times_to_try(changeover), at => Span { at, back })
    :returns(at) =>
      try_detours(changeover, seconds_after(command_times(changeover)), back => Span { at, back })
  }
}

fn try_switches(changeover: Changeover) -> List<Candidate> {
  (all, protected) = unshared(changeover)
  counter = stranding.Counter(changeover)
  var sweep = Sweep(changeover), found = List<Candidate>()
  for at in times_to_try(changeover) {
    found_switch = sweep.switch_at(at) catch obstacle {
      if obstacle is :after_replacement { break }
      add_blocked(edit found, at, obstacle)
      continue
    }

    stranded = counter.stranded_at(at, found_switch.left)
    cost = Cost {
      bridging: found_switch.bridging.size,
      slots: found_switch.slots,
      lost: all.lost_at(at) + stranded.all,
      protected: protected.lost_at(at) + stranded.protected,
    }

    found.push(Candidate { at, outcome: :possible(cost) })
  }

  found
}

fn try_detours(
  changeover: Changeover,
  seconds: [Time],
  span_of: fn(Time) -> Span,
) -> List<Candidate> {
  (all, protected) = unshared(changeover)
  var search = Search(changeover)
  var counter = stranding.Counter(changeover)
  var found = List<Candidate>()
  for at in seconds {
    span = span_of(at)
    if span.count(changeover.replacement.steps) == 0 { continue }

    taken = search.detour_in(span) catch obstacle {
      add_blocked(edit found, at, obstacle)
      continue
    }

    stranded = counter.stranded_in(span, search.interlude, taken.left)
    cost = Cost {
      bridging: taken.bridging.size,
      slots: taken.slots,
      lost: all.lost_in(span, taken.borrowed) + stranded.all,
      protected: protected.lost_in(span, taken.borrowed) + stranded.protected,
    }

    found.push(Candidate { at, outcome: :possible(cost) })
  }

  found
}

// A run of moments that have the same obstacle is listed only by its first.
fn add_blocked(edit found: List<Candidate>, at: Time, obstacle: Obstacle) {
  outcome = Outcome.blocked(obstacle)
  if found.last()?.outcome != outcome { found.push(Candidate { at, outcome }) }
}

// The second after the contact, and after each later command. Any other moment has the same
// commands on each side as the one of these before it, and less time for bridging.
fn times_to_try(changeover: Changeover) -> List<Time> {
  seconds_after(
    [changeover.contact.end] + command_times(changeover).filter(at => at > changeover.contact.end)
  )
}

fn command_times(changeover: Changeover) -> List<Time> {
  changeover.running.steps.map(step => step.at) + changeover.replacement.steps.map(step => step.at)
}

// Returns them in order, and each only once.
fn seconds_after(take seconds: List<Time>) -> List<Time> {
  seconds.sort()
  seconds.dedup()
  seconds.filter_map(at => Time.of(at + 1))
}

// The observations that can be dropped or missed, since the other timetable doesn't have them.
data Unshared {
  only_running: Map<Text, List<Step>>,  // by instrument
  only_replacement: List<Step>,
}

// Returns all of them, and then the protected ones.
fn unshared(changeover: Changeover) -> (Unshared, Unshared) {
  only_running = losses.find(changeover, changeover.replacement.steps).map(loss => loss.step)
  only_replacement = losses.find(changeover, changeover.running.steps).map(loss => loss.step)
  protected = Unshared(
    only_running.filter(step => changeover.protects(step)),
    only_replacement.filter(step => changeover.protects(step)),
  )

  (Unshared(only_running, only_replacement), protected)
}

fn Unshared.new(only_running: [Step], take only_replacement: List<Step>) -> Unshared {
  Unshared {
    only_running: only_running.group_by(step => step.command.instrument),
    only_replacement,
  }
}

fn Unshared.lost_at(self, at: Time) -> Int {
  var dropped = 0
  for _, steps in @only_running { dropped += steps.size - count_before(steps, at) }

  dropped + count_before(@only_replacement, at)
}

fn Unshared.lost_in(self, span: Span, borrowed: Set<Text>) -> Int {
  var dropped = 0
  for instrument, steps in @only_running {
    if borrowed.has(instrument) { dropped += span.count(steps) }
  }

  dropped + @only_replacement.size - span.count(@only_replacement)
}
