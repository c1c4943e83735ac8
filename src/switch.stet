// Works out whether the replacement can take over for good at a moment, and with which bridging
// commands.
import ./bridge { Bridges, Need }
import ./changeover { Changeover, Obstacle }
import ./craft { Craft }
import ./flow { Flow }
import ./model { count_before, Step }
import ./times { Time }

pub data Switch {
  bridging: List<Step>,
  slots: Int,
  left: i128,  // on the recorder, at the end of the combined list
}

// Follows both timetables forward in time, so that trying every moment takes only one pass.
pub type Sweep {
  changeover: read Changeover,
  bridges: Bridges,
  craft: Craft,  // as the running timetable has left it
  running_done: Size = 0,
  replacement_done: Size = 0,
  needs: Map<Text, Need>,   // what the rest of the replacement needs of each instrument
  needs_after: List<Need>,  // the same after each of its steps, for that step's instrument
  flows: List<Flow>,        // what it does to the recorder, from each of its steps on
}

pub fn Sweep.new(changeover: Changeover) -> Sweep {
  model = changeover.model
  steps = changeover.replacement.steps

  // In the end, each instrument has to be as the replacement would have left it.
  var needs = Map<Text, Need>()
  for instrument, state in model.first_states { needs[instrument] = Need { state } }
  for step in steps {
    needs[step.command.instrument] = Need { state: step.command.to }
  }

  var needs_after = List<Need>()
  for step in reverse steps {
    after = needs.get(step.command.instrument) else panic("every step's instrument was added")
    needs_after.push(after)
    needs[step.command.instrument] = after.before(step)
  }

  needs_after.reverse()
  Sweep {
    changeover,
    bridges: Bridges(model),
    craft: Craft(model),
    needs,
    needs_after,
    flows: flow.from_each(steps),
  }
}

// Tries a switch in which the running timetable's commands before `at` are followed by the
// replacement's from `at` on. Each call's time has to be later than the last one's.
pub fn Sweep.switch_at(edit self, at: Time) -> Switch fails Obstacle {
  claim if succeeds { at > old @changeover.contact.end }

  contact = @changeover.contact
  if at <= contact.end { fail Obstacle.before_upload }

  @advance_to(at)
  taken_over = @changeover.replacement.steps.size - @replacement_done
  if taken_over == 0 { fail Obstacle.after_replacement }

  bridging = @bridge_at(at)
  onward = @flows[@replacement_done]
  excess = onward.peak(@craft.stored) - @changeover.model.capacity
  if excess > 0 { fail Obstacle.recorder(excess) }

  executed = count_before(@changeover.running.steps, contact.start)
  slots = @running_done - executed + bridging.size + taken_over
  if slots > @changeover.model.slots { fail Obstacle.slots(slots) }

  Switch { bridging, slots, left: onward.left(@craft.stored) }
}

fn Sweep.advance_to(edit self, at: Time) {
  while @changeover.running.steps.get(@running_done) is some(step) and step.at < at {
    @craft.run(@changeover.model, step) catch _ { panic("the running timetable is safe") }
    @running_done += 1
  }

  while @changeover.replacement.steps.get(@replacement_done) is some(step) and step.at < at {
    @needs[step.command.instrument] = @needs_after[@replacement_done]
    @replacement_done += 1
  }
}

fn Sweep.bridge_at(self, at: Time) -> List<Step> fails Obstacle {
  var bridging = List<Step>()
  for instrument, need in @needs {
    status = @craft.status(@changeover.model, instrument) else panic("the replacement is safe")
    moves = @bridges.find(instrument, status, need, at)
      else fail Obstacle.instrument(instrument, status.state, need.state)
    bridging.append(moves.map(move => move.step(@changeover.model)))
  }

  bridging
}
