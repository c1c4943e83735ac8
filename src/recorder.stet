// Which observations come down from the recorder.
import ./craft { stored_after }
import ./model { Model, Step }

// **Playback.** The recorder frees its oldest space first, beginning with what it held at first. A
// step has been played back if all of its space is freed, and there's a playback once it has ended.
pub spec fn is_played_back(model: Model, steps: [Step], index: Int) -> Bool {
  0 <= index < steps.size
    and (steps[index].space() == 0
      or (model.used + recorded_by(steps[..index + 1]) <= freed_by(model, steps)
        and any later in steps { later.is_playback() and later.at >= steps[index].end() }))
}

// The timetable makes this observation, and plays it back.
pub spec fn plays_back(model: Model, steps: [Step], step: Step) -> Bool {
  any index in 0..steps.size { steps[index] == step and is_played_back(model, steps, index) }
}

spec fn recorded_by(steps: [Step]) -> Int { steps.sum(step => step.space()) }

// A playback can't free more than it finds.
spec fn freed_by(model: Model, steps: [Step]) -> Int {
  last = steps.last() else return 0
  earlier = steps[..steps.size - 1]
  freed = if last.command.effect is :frees(size) {
    min(size, stored_after(model, earlier))
  } else {
    0
  }

  freed_by(model, earlier) + freed
}

// Says of each step whether it's played back. What's left at the end is the newest space.
pub fn played_back(model: Model, steps: [Step]) -> List<Bool> {
  claim result.size == steps.size
  claim every index in 0..steps.size { result[index] == is_played_back(model, steps, index) }

  // Nothing can come down before it has been made.
  claim every index, step in steps {
    if result[index] and step.space() > 0 {
      any later in steps {
        later.command.effect is :frees(size)
          and size > 0
          and later.at >= step.at + step.command.lasts
      }
    }
  }

  last_playback = steps.filter_map(step => if step.is_playback() { step.at } else { none }).max()
  var left = stored_at_end(model, steps), played = List.filled(steps.size, true)
  proof space_adds_up(model, steps)
  for index, step in reverse steps {
    invariant left == max(model.used + recorded_by(steps[..index]) - freed_by(model, steps), 0)

    has_ended = last_playback is some(at) and step.end() <= at
    played[index] = step.space() == 0 or (left == 0 and has_ended)
    left = max(left - step.space(), 0)
  }

  played
}

fn stored_at_end(model: Model, steps: [Step]) -> Int {
  claim result == stored_after(model, steps)

  var stored: Int = model.used
  for step in steps { stored = step.command.effect.applied_to(stored) }

  stored
}

proof fn space_adds_up(model: Model, steps: [Step]) {
  claim stored_after(model, steps) == model.used + recorded_by(steps) - freed_by(model, steps)
  claim stored_after(model, steps) >= 0

  if not steps.is_empty() { space_adds_up(model, steps[..steps.size - 1]) }
}
