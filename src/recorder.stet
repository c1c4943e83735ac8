// Which observations come down from the recorder.
import ./craft { stored_after }
import ./model { Model, Step }

// **Playback.** The recorder frees its oldest space first, beginning with what it held at first. A
// step has been played back once all of its space has been freed.
pub spec fn is_played_back(model: Model, steps: [Step], index: Int) -> Bool {
  0 <= index < steps.size
    and (steps[index].space() == 0
      or model.used + recorded_by(steps[..index + 1]) <= freed_by(model, steps))
}

// The timetable makes this observation, and plays it back.
pub spec fn plays_back(model: Model, steps: [Step], step: Step) -> Bool {
  any index in 0..steps.size { steps[index] == step and is_played_back(model, steps, index) }
}

spec fn recorded_by(steps: [Step]) -> Int { steps.sum(step => step.space()) }

// A playback can't free more than it finds.
spec fn freed_by(model: Model, steps: [Step]) -> Int {
  last = steps.last() else return 0
  earlier = steps[..steps.size - 1]
  freed = if last.command.effect is :frees(size) {
    min(size, stored_after(model, earlier))
  } else {
    0
  }

  freed_by(model, earlier) + freed
}
