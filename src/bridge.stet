// Finds the commands that take one instrument from the state that it's in to the one that the
// replacement needs.
import ./craft { Status }
import ./model { Command, Model, Step }
import ./times { Time }

// What the rest of a timetable needs of one instrument: to have entered this state by `since`, and
// to have finished its last command by `free_at`.
pub data Need { state: Text, since: Int = times.last_time, free_at: Time = times.last_time }

// What's needed before a step, if this is what's needed after it. A step that keeps the state
// passes the later warm-ups on, since they may be longer than its own.
pub fn Need.before(self, step: Step) -> Need {
  own = step.at - step.command.warm_up
  since = if step.command.changes_state() { own } else { min(own, @since) }
  Need { state: step.command.from, since, free_at: step.at }
}

fn Need.has_time_after(self, status: Status) -> Bool {
  status.since <= @since and status.free_at <= @free_at
}

// The model's bridging commands, by their instrument and the state that they leave.
pub type Bridges { leaving: Map<(Text, Text), List<Command>> }

pub fn Bridges.new(model: Model) -> Bridges {
  var leaving = Map<(Text, Text), List<Command>>()
  for command in model.commands {
    if command.is_bridge {
      leaving.get_or_insert((command.instrument, command.from), []).push(command)
    }
  }

  Bridges { leaving }
}

// A way to reach a state. It continues the route at index `previous`, or else begins with its step.
data Route { step: Step, status: Status, previous: Size? }

// Returns the fewest commands that meet the need, each as early as it can be and none before
// `start`. Returns none if there are no such commands.
pub fn Bridges.find(
  self,
  instrument: Text,
  status: Status,
  need: Need,
  start: Time,
) -> List<Step>? {
  if not need.has_time_after(status) { return none }
  if status.state == need.state { return [] }

  // Each round adds one command to the routes that the last round found. A longer route to a state
  // is only worth keeping if it gets there sooner.
  var routes = List<Route>(), frontier: List<Size?> = [none]
  var soonest = Map.of_pairs([(status.state, status.free_at)])
  while not frontier.is_empty() {
    var reached = Map<Text, Size?>()
    for previous in frontier {
      before = if previous is some(index) { routes[index].status } else { status }
      commands = @leaving.get((instrument, before.state)) else continue
      for command in commands {
        at = Time.of(max(start, before.ready_for(command))) else continue
        step = Step { at, command }
        after = before.after(step)
        if not need.has_time_after(after) { continue }
        if soonest.get(after.state) is some(time) and time <= after.free_at { continue }

        soonest[after.state] = after.free_at
        reached[after.state] = routes.size
        routes.push(Route { step, status: after, previous })
      }
    }

    if reached.get(need.state) is some(last) { return steps_of(routes, last) }
    frontier = reached.values()
  }

  none
}

fn steps_of(routes: [Route], last: Size?) -> List<Step> {
  var steps = List<Step>(), next = last
  while next is some(index) {
    steps.push(routes[index].step)
    next = routes[index].previous
  }

  steps.reverse()
  steps
}
