// Follows a timetable through the model, and finds the first command that the satellite couldn't
// carry out.
import ./model { Command, Effect, Model, Space, Step }
import ./times { Time }

// ## What it means for a timetable to be safe

pub spec fn is_safe(model: Model, steps: [Step]) -> Bool {
  last = steps.last() else return true
  earlier = steps[..steps.size - 1]
  is_safe(model, earlier) and may_follow(model, earlier, last)
}

spec fn may_follow(model: Model, earlier: [Step], step: Step) -> Bool {
  state_after(model, earlier, step.command.instrument) == some(step.command.from)
    and (every other in earlier { has_waited_for(other, step) })
    and stored_after(model, earlier + [step]) <= model.capacity
}

spec fn has_waited_for(other: Step, step: Step) -> Bool {
  if other.command.instrument != step.command.instrument { return other.at <= step.at }
  warm_up = if other.command.from == other.command.to { 0 } else { step.command.warm_up }
  other.at + other.command.lasts + warm_up <= step.at
}

pub spec fn state_after(model: Model, steps: [Step], instrument: Text) -> Text? {
  last = steps.last() else return model.first_states.get(instrument)
  if last.command.instrument == instrument { return last.command.to }
  state_after(model, steps[..steps.size - 1], instrument)
}

pub spec fn stored_after(model: Model, steps: [Step]) -> Int {
  last = steps.last() else return model.used
  before = stored_after(model, steps[..steps.size - 1])
  match last.command.effect {
    :nothing => before
    :records(size) => before + size
    :frees(size) => max(before - size, 0)
  }
}

// ## Following one

// An instrument in its first state has been there for longer than any warm-up.
const long_ago = -model.max_seconds

// `since` is the end of the command that brought the instrument into its state.
pub data Status { state: Text, since: Int = long_ago, free_at: Int = 0 }

// The first time at which the instrument has waited long enough for this command.
pub fn Status.ready_for(self, command: Command) -> Int { max(@free_at, @since + command.warm_up) }

pub fn Status.after(self, step: Step) -> Status {
  since = if step.command.changes_state() { step.end() } else { @since }
  Status { state: step.command.to, since, free_at: step.end() }
}

// The satellite, partway through a timetable.
pub type Craft {
  pub readonly stored: Int,
  now: Time = 0,
  commanded: Map<Text, Status> = Map(),  // the instruments that have had a command
}

pub fn Craft.new(model: Model) -> Craft { Craft { stored: model.used } }

pub fn Craft.status(self, model: Model, instrument: Text) -> Status? {
  if @commanded.get(instrument) is some(status) { return status }
  Status { state: try model.first_states.get(instrument) }
}

pub type Fault =
  | out_of_order
  | no_instrument
  | wrong_state(Text)   // the state that it's in
  | too_soon(Int)       // the number of seconds
  | recorder_full(Int)  // the space that's missing

pub fn Fault.explain(self, step: Step) -> Text {
  problem = match self {
    :out_of_order => "is earlier than the command before it"
    :no_instrument => "is for an instrument that the model doesn't have"
    :wrong_state(state) => "needs the state {step.command.from}, but finds {state}"
    :too_soon(seconds) => "comes {seconds} s too soon"
    :recorder_full(excess) => "overfills the recorder by {excess}"
  }

  "{step.command.instrument} {step.command.name} {problem}"
}

pub fn Craft.run(edit self, model: Model, step: Step) fails Fault {
  command = step.command
  status = @status(model, command.instrument) else fail Fault.no_instrument
  if step.at < @now { fail Fault.out_of_order }
  if status.state != command.from { fail Fault.wrong_state(status.state) }
  if step.at < status.ready_for(command) {
    fail Fault.too_soon(status.ready_for(command) - step.at)
  }

  stored = command.effect.applied_to(@stored)
  if stored > model.capacity { fail Fault.recorder_full(stored - model.capacity) }

  @commanded[command.instrument] = status.after(step)
  @stored = stored
  @now = step.at
}

pub data Unsafe { index: Size, fault: Fault }

// Returns the satellite as the timetable leaves it.
pub fn follow(model: Model, steps: [Step]) -> Craft fails Unsafe {
  // **Safe timetables.** Every safe timetable is accepted, and no other.
  claim succeeds == is_safe(model, steps)
  claim if succeeds {
    every instrument: Text {
      result.status(model, instrument)?.state == state_after(model, steps, instrument)
    }
  }

  var craft = Craft(model)
  for index, step in steps {
    invariant is_safe(model, steps[..index]) and describes(craft, model, steps[..index])

    proof waiting_is_summarized(steps[..index], step)
    proof starts_safely(model, steps, index + 1)
    prove steps[..index + 1] == steps[..index] + [step]

    craft.run(model, step) catch fault { fail Unsafe { index, fault } }
  }

  craft
}

// ## Why a Craft remembers enough

spec fn describes(craft: Craft, model: Model, steps: [Step]) -> Bool {
  craft.stored == stored_after(model, steps)
    and craft.now == latest_time(steps)
    and every instrument: Text {
      match craft.commanded.get(instrument) {
        some(status) => state_after(model, steps, instrument) == some(status.state)
          and status.since == latest_change(steps, instrument)
          and status.free_at == latest_end(steps, instrument)
        none => state_after(model, steps, instrument) == model.first_states.get(instrument)
          and latest_change(steps, instrument) == long_ago
          and latest_end(steps, instrument) == 0
      }
    }
}

spec fn latest_time(steps: [Step]) -> Int {
  last = steps.last() else return 0
  max(latest_time(steps[..steps.size - 1]), last.at)
}

spec fn latest_end(steps: [Step], instrument: Text) -> Int {
  last = steps.last() else return 0
  before = latest_end(steps[..steps.size - 1], instrument)
  if last.command.instrument == instrument { max(before, last.end()) } else { before }
}

spec fn latest_change(steps: [Step], instrument: Text) -> Int {
  claim result <= latest_end(steps, instrument)

  last = steps.last() else return long_ago
  before = latest_change(steps[..steps.size - 1], instrument)
  is_change = last.command.instrument == instrument and last.command.changes_state()
  if is_change { max(before, last.end()) } else { before }
}

proof fn waiting_is_summarized(earlier: [Step], step: Step) {
  claim (every other in earlier { has_waited_for(other, step) })
    == (latest_time(earlier) <= step.at
      and latest_end(earlier, step.command.instrument) <= step.at
      and latest_change(earlier, step.command.instrument) + step.command.warm_up <= step.at)

  if not earlier.is_empty() { waiting_is_summarized(earlier[..earlier.size - 1], step) }
}

proof fn starts_safely(model: Model, steps: [Step], count: Int) {
  require 0 <= count <= steps.size
  claim if is_safe(model, steps) { is_safe(model, steps[..count]) }

  if count < steps.size { starts_safely(model, steps[..steps.size - 1], count) }
}
