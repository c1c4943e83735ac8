// Finds the commands that take one instrument from the state that it's in to the one that a
// timetable needs. That's the replacement for a switch or a detour's way out, and the running
// timetable for the way back.
import ./craft { Status }
import ./model { Model, Seconds, Step }
import ./times { Time }

// What the rest of a timetable needs of one instrument: to have entered this state by `since`, and
// to have finished its last command by `free_at`.
pub data Need { state: Text, since: Int = times.last_time, free_at: Time = times.last_time }

// What's needed before a step, if this is what's needed after it. A step that keeps the state
// passes the later warm-ups on, since they may be longer than its own.
pub fn Need.before(self, step: Step) -> Need {
  own = step.at - step.command.warm_up
  since = if step.command.changes_state() { own } else { min(own, @since) }
  Need { state: step.command.from, since, free_at: step.at }
}

fn Need.has_time_after(self, status: Status) -> Bool {
  status.since <= @since and status.free_at <= @free_at
}

// A listing runs the search for tens of thousands of moments, so it works on numbers and copies no
// names. A command's number is its position in the model, and a state's is its position in
// `leaving`.
data Edge { command: Size, to: Size, warm_up: Seconds, lasts: Seconds }

// One instrument's bridging commands, by the state that they leave.
data Graph { numbers: Map<Text, Size> = Map(), leaving: List<List<Edge>> = [] }

fn Graph.add_state(edit self, state: Text) -> Size {
  if @numbers.get(state) is some(number) { return number }
  @numbers[state] = @leaving.size
  @leaving.push([])
  @leaving.size - 1
}

pub type Bridges { graphs: Map<Text, Graph> }  // by instrument

pub fn Bridges.new(model: Model) -> Bridges {
  var graphs = Map<Text, Graph>()
  for index, command in model.commands {
    if not (command.is_bridge and command.changes_state()) { continue }

    edit graph = graphs.get_or_insert(command.instrument, Graph {})
    from = graph.add_state(command.from)
    to = graph.add_state(command.to)
    graph.leaving[from].push(Edge {
      command: index,
      to,
      warm_up: command.warm_up,
      lasts: command.lasts,
    })
  }

  Bridges { graphs }
}

// A bridging command, and when it's issued.
pub type Move { at: Time, command: Size }

pub fn Move.step(self, model: Model) -> Step { Step { at: @at, command: model.commands[@command] } }

// A way to reach a state. It continues the route at index `previous`, or else has no commands.
data Route { state: Size, since: Int, free_at: Int, previous: (Size, Move)? = none }

// Returns the fewest commands that meet the need, each as early as it can be and none before
// `start`. Returns none if there are no such commands.
pub fn Bridges.find(
  self,
  instrument: Text,
  status: Status,
  need: Need,
  start: Time,
) -> List<Move>? {
  if not need.has_time_after(status) { return none }
  if status.state == need.state { return [] }

  graph = try @graphs.get(instrument)
  first = try graph.numbers.get(status.state)
  goal = try graph.numbers.get(need.state)
  deadline = min(need.since, need.free_at)

  // Each round adds one command to the routes that the last round found. A longer route to a state
  // is only worth keeping if it gets there sooner.
  var routes: List<Route> = [Route { state: first, since: status.since, free_at: status.free_at }]
  var soonest = List.filled<Size?>(graph.leaving.size, none), extended = 0
  soonest[first] = 0
  while extended < routes.size {
    round = routes.size
    for index in extended..round {
      before = routes[index]
      for edge in graph.leaving[before.state] {
        at = max(start, max(before.free_at, before.since + edge.warm_up))
        end = at + edge.lasts
        rival = soonest[edge.to]
        if end > deadline or (rival is some(it) and routes[it].free_at <= end) { continue }

        move = Move { at, command: edge.command }
        route = Route { state: edge.to, since: end, free_at: end, previous: (index, move) }
        if rival is some(it) and it >= round {
          routes[it] = route
        } else {
          soonest[edge.to] = routes.size
          routes.push(route)
        }
      }
    }

    if soonest[goal] is some(last) { return moves_of(routes, last) }
    extended = round
  }

  none
}

fn moves_of(routes: [Route], last: Size) -> List<Move> {
  var moves = List<Move>(), index = last
  while routes[index].previous is some((previous, move)) {
    moves.push(move)
    index = previous
  }

  moves.reverse()
  moves
}
