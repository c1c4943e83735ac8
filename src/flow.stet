// What a run of steps does to the recorder, whatever it finds there.
import ./model { Step }
import ./timeline { Summary, Timeline }

// A playback can't free more than it finds, so each level has a floor, which is what the steps
// would reach from an empty recorder. Space that's added up can be too much for an Int.
pub type Flow {
  change: i128 = 0,  // by the end
  least_left: i128 = 0,
  rise: i128 = 0,  // at the highest point
  least_peak: i128 = 0,
}

pub fn Flow.of(step: Step) -> Flow {
  match step.command.effect {
    :nothing => Flow {}
    :records(size) => Flow { change: size, least_left: size, rise: size, least_peak: size }
    :frees(size) => Flow { change: -size }
  }
}

// What the recorder holds after the steps, if it held `found` before them.
pub fn Flow.left(self, found: i128) -> i128 { max(found + @change, @least_left) }

// The most that it holds on the way, if it's never too small.
pub fn Flow.peak(self, found: i128) -> i128 { max(found + @rise, @least_peak) }

pub Flow is Summary {
  fn then(self, later: Flow) -> Flow {
    Flow {
      change: @change + later.change,
      least_left: later.left(@least_left),
      rise: max(@rise, @change + later.rise),
      least_peak: max(@least_peak, later.peak(@least_left)),
    }
  }
}

pub fn over_time(steps: [Step]) -> Timeline<Flow> {
  timeline.of(steps, Flow {}, step => Flow.of(step))
}

// The flow from each step through the last. A switch needs only these, which are quicker to get.
pub fn from_each(steps: [Step]) -> List<Flow> {
  var flows = List.filled(steps.size, Flow {}), onward = Flow {}
  for index, step in reverse steps {
    onward = Flow.of(step).then(onward)
    flows[index] = onward
  }

  flows
}
