import ./model { Command, Effect }
import ./sample { playback }
import ./times { Time }

test "the flow between any two times is what following those steps gives" (
  uses_of_space: List<(Bool, Effect)>,
  found: model.Space,
) {
  var steps = List<Step>(), at: Time = 0
  for (is_later, effect) in uses_of_space {
    if is_later { at += 1 }
    steps.push(Step { at, command: Command { ..playback, effect } })
  }

  for index, onward in from_each(steps) { expect onward == over_time(steps[index..]).onward(0) }

  flows = over_time(steps)
  for start in 0..=at + 1 {
    var stored: Int = found, peak: Int = found
    for end in start..=at + 1 {
      flow = flows.between(start, end)
      expect flow.left(found) == stored and flow.peak(found) == peak

      for step in steps.filter(step => step.at == end) {
        stored = step.command.effect.applied_to(stored)
        peak = max(peak, stored)
      }
    }
  }
}
