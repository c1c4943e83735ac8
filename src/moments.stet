// Lists the moments at which the replacement can take over, and what each would cost.
import ./handover { count_before, Changeover, Obstacle, Sweep }
import ./losses
import ./model { Step }
import ./stranding
import ./times { Time }

pub data Cost { bridging: Size, slots: Int, lost: Int, protected: Int }
pub type Outcome = possible(Cost) | blocked(Obstacle)
pub data Candidate { at: Time, outcome: Outcome }

// A run of moments that have the same obstacle is listed only by its first.
pub fn survey(lists: Changeover) -> List<Candidate> {
  // These are the observations that a switch can drop or miss, since the other timetable doesn't
  // have them.
  only_running = losses.find(lists, lists.replacement.steps).map(loss => loss.step)
  only_replacement = losses.find(lists, lists.running.steps).map(loss => loss.step)
  all = AtRisk { only_running, only_replacement }
  protected = AtRisk {
    only_running: only_running.filter(step => lists.protects(step)),
    only_replacement: only_replacement.filter(step => lists.protects(step)),
  }

  counter = stranding.Counter(lists)
  var sweep = Sweep(lists), found = List<Candidate>()
  for at in times_to_try(lists) {
    handover = sweep.switch_at(at) catch obstacle {
      if obstacle is :after_replacement { break }
      outcome = Outcome.blocked(obstacle)
      if found.last()?.outcome != outcome { found.push(Candidate { at, outcome }) }
      continue
    }

    stranded = counter.stranded_at(at)
    cost = Cost {
      bridging: handover.bridging.size,
      slots: handover.slots,
      lost: all.lost_at(at) + stranded.all,
      protected: protected.lost_at(at) + stranded.protected,
    }

    found.push(Candidate { at, outcome: :possible(cost) })
  }

  found
}

// The second after the contact, and after each later command. Any other moment has the same
// commands on each side as the one of these before it, and less time for bridging.
fn times_to_try(lists: Changeover) -> List<Time> {
  var seconds: List<Time> = [lists.contact.end]
  for step in lists.running.steps { seconds.push(step.at) }
  for step in lists.replacement.steps { seconds.push(step.at) }

  seconds.retain(at => at >= lists.contact.end)
  seconds.sort()
  seconds.dedup()
  seconds.filter_map(at => Time.of(at + 1))
}

data AtRisk { only_running: List<Step>, only_replacement: List<Step> }

fn AtRisk.lost_at(self, at: Time) -> Int {
  dropped = @only_running.size - count_before(@only_running, at)
  dropped + count_before(@only_replacement, at)
}
