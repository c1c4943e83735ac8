// Works out whether the replacement can borrow its instruments for a span and hand them back, and
// with which bridging commands.
import ./bridge { Bridges, Move, Need }
import ./changeover { Changeover, Obstacle }
import ./craft { Status }
import ./flow { Flow }
import ./lane { Lane }
import ./model { count_before, Step }
import ./timeline { Timeline }
import ./times { end_of_time, Time }

// It runs from `at` up to, but not including, `back`.
pub data Span { at: Time, back: Time }

pub fn Span.has(self, step: Step) -> Bool { @at <= step.at < @back }

// The steps have to be in order of time.
pub fn Span.count(self, steps: [Step]) -> Size {
  count_before(steps[count_before(steps, @at)..], @back)
}

pub data Detour {
  borrowed: Set<Text>,
  bridging: List<Move>,  // the ways out, and then the ways back
  slots: Int,
  left: i128,  // on the recorder, at the end of the combined list
}

// `status` is as the upload ends, and the running lane has the steps after that.
data Instrument { name: Text, status: Status, running: Lane, replacement: Lane }

// A detour that borrows these instruments has these steps in its span, and otherwise only bridges.
pub data Interlude { borrowed: Set<Text>, steps: List<Step>, flow: Timeline<Flow> }

fn Interlude.new(changeover: Changeover, borrowed: Set<Text>) -> Interlude {
  running =
    changeover.running.steps[count_before(changeover.running.steps, changeover.contact.end + 1)..]
  kept = running.filter(step => not borrowed.has(step.command.instrument))
  steps = (kept + changeover.replacement.steps).sorted_by(step => step.at)
  Interlude { borrowed, flow: flow.over_time(steps), steps }
}

// Tries spans without following the timetables again for each.
pub type Search {
  changeover: read Changeover,
  bridges: Bridges,
  instruments: List<Instrument>,
  stored: Int,                   // as the upload ends
  running_flow: Timeline<Flow>,  // after that

  // That of the last detour. While one end moves, it changes once for each instrument.
  pub readonly interlude: Interlude = Interlude {
    borrowed: Set(),
    steps: [],
    flow: flow.over_time([]),
  },
}

pub fn Search.new(changeover: Changeover) -> Search {
  model = changeover.model
  fixed = count_before(changeover.running.steps, changeover.contact.end + 1)
  uploaded = craft.follow(model, changeover.running.steps[..fixed]) catch _ {
    panic("the running timetable is safe")
  }

  running = changeover.running.steps[fixed..]
  instruments = model.first_states.map((name, _) => Instrument {
    name,
    status: uploaded.status(model, name) else panic("it's one of the model's"),
    running: Lane(running, name),
    replacement: Lane(changeover.replacement.steps, name),
  })

  Search {
    changeover,
    bridges: Bridges(model),
    instruments,
    stored: uploaded.stored,
    running_flow: flow.over_time(running),
  }
}

pub fn Search.detour_in(edit self, span: Span) -> Detour fails Obstacle {
  claim if succeeds { span.at > old @changeover.contact.end }

  if span.at <= @changeover.contact.end { fail Obstacle.before_upload }
  if span.count(@changeover.replacement.steps) == 0 { fail Obstacle.after_replacement }

  (borrowed, bridging) = @bridge_both_ways(span)
  if borrowed != @interlude.borrowed { @interlude = Interlude(@changeover, borrowed) }

  whole = @running_flow.between(0, span.at)
    .then(@interlude.flow.between(span.at, span.back))
    .then(@running_flow.onward(span.back))

  excess = whole.peak(@stored) - @changeover.model.capacity
  if excess > 0 { fail Obstacle.recorder(excess) }

  running = @changeover.running.steps
  outside_span =
    running.size - count_before(running, @changeover.contact.start) - span.count(running)
  slots = outside_span + span.count(@interlude.steps) + bridging.size
  if slots > @changeover.model.slots { fail Obstacle.slots(slots) }

  Detour { borrowed, bridging, slots, left: whole.left(@stored) }
}

// Returns the borrowed instruments, and their bridging commands.
fn Search.bridge_both_ways(self, span: Span) -> (Set<Text>, List<Move>) fails Obstacle {
  var bridging = List<Move>(), handed_back = Map<Text, Status>()
  for it in @instruments {
    need = it.replacement.need(span.at, span.back) else continue
    var status = it.running.after(it.status, 0, span.at)
    way_out = @bridges.find(it.name, status, need, span.at)
      else fail Obstacle.instrument(it.name, status.state, need.state)

    // Every bridging command changes the state, so only the last one matters.
    if way_out.last() is some(move) { status = status.after(move.step(@changeover.model)) }

    handed_back[it.name] = it.replacement.after(status, span.at, span.back)
    bridging.append(way_out)
  }

  for it in @instruments {
    status = handed_back.get(it.name) else continue
    need = it.running.need(span.back, end_of_time)
      else Need { state: it.running.after(it.status, 0, end_of_time).state }
    way_back = @bridges.find(it.name, status, need, span.back)
      else fail Obstacle.way_back(it.name, status.state, need.state)
    bridging.append(way_back)
  }

  (Set.of(handed_back.keys()), bridging)
}
