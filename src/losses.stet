// The observations that a combined list doesn't make, or doesn't play back.
import ./changeover { Changeover }
import ./model { Model, Step }
import ./recorder

// The running timetable's observations are dropped, and the replacement's are missed. One that's
// made and never played back is stranded.
pub type Kind = dropped | missed | stranded

pub data Loss { kind: Kind, step: Step, is_protected: Bool }

// Returns those that are dropped or missed. An observation is made only by a step with the same
// time, command and name.
pub fn find(changeover: Changeover, combined: [Step]) -> List<Loss> {
  // **Losses.** Every observation in either timetable is in the combined list, or is reported.
  claim every step in changeover.running.steps + changeover.replacement.steps {
    step.observation is none or combined.has(step) or result.any(loss => loss.step == step)
  }

  // Nothing else is, and a loss is protected if either timetable says so.
  claim every loss in result { is_lost(changeover, combined, loss) }

  kept = Set.of(combined)
  lost_from(changeover, :dropped, changeover.running.steps, kept)
    + lost_from(changeover, :missed, changeover.replacement.steps, kept)
}

pub spec fn is_lost(changeover: Changeover, combined: [Step], loss: Loss) -> Bool {
  is_of_its_kind = match loss.kind {
    :dropped => changeover.running.steps.has(loss.step) and not combined.has(loss.step)
    :missed => changeover.replacement.steps.has(loss.step) and not combined.has(loss.step)
    :stranded => any index in 0..combined.size {
      combined[index] == loss.step and is_stranded(changeover, combined, index)
    }
  }

  is_of_its_kind
    and loss.step.observation is some(name)
    and loss.is_protected
      == (changeover.running.protected.has(name) or changeover.replacement.protected.has(name))
}

// The combined list makes this observation and never plays it back, though one of the timetables by
// itself would do both, or it's protected and the running timetable doesn't make it.
pub spec fn is_stranded(changeover: Changeover, combined: [Step], index: Int) -> Bool {
  opaque

  claim if result {
    0 <= index < combined.size and combined[index].observation is not none
  }

  combined.get(index) is some(step)
    and step.observation is not none
    and not recorder.is_played_back(changeover.model, combined, index)
    and (recorder.plays_back(changeover.model, changeover.running.steps, step)
      or recorder.plays_back(
        changeover.model.with_empty_recorder(),
        changeover.replacement.steps,
        step,
      )
      or (changeover.protects(step) and not changeover.running.steps.has(step)))
}

fn lost_from(changeover: Changeover, kind: Kind, steps: [Step], kept: Set<Step>) -> List<Loss> {
  steps
    .filter(step => step.observation is not none and not kept.has(step))
    .map(step => Loss { kind, step, is_protected: changeover.protects(step) })
}

// Returns their positions in the combined list.
pub fn find_stranded(changeover: Changeover, combined: [Step]) -> List<Size> {
  claim every index in 0..combined.size {
    if is_stranded(changeover, combined, index) { result.has(index) }
  }

  claim every index in result { is_stranded(changeover, combined, index) }

  strandable = strandable_observations(changeover, combined)
  played = recorder.played_back(changeover.model, combined)
  var stranded = List<Size>()
  for index, step in combined {
    // Each stranded observation so far has been found.
    invariant every i in 0..index {
      if is_stranded(changeover, combined, i) { stranded.has(i) }
    }

    // Nothing else has.
    invariant every i in stranded { is_stranded(changeover, combined, i) }

    if not played[index] and strandable.has(step) { stranded.push(index) }
  }

  stranded
}

// The observations that are stranded if a list makes them and doesn't play them back. They're those
// that either timetable, by itself, makes and plays back, and the protected ones that these steps
// add to the running timetable's.
pub fn strandable_observations(changeover: Changeover, steps: [Step]) -> Set<Step> {
  claim every step: Step {
    result.has(step)
      == (step.observation is not none
        and (recorder.plays_back(changeover.model, changeover.running.steps, step)
          or recorder.plays_back(
            changeover.model.with_empty_recorder(),
            changeover.replacement.steps,
            step,
          )
          or (steps.has(step)
            and changeover.protects(step)
            and not changeover.running.steps.has(step))))
  }

  var found = observations_played_back(changeover.model, changeover.running.steps)
  found.add_all(
    observations_played_back(changeover.model.with_empty_recorder(), changeover.replacement.steps)
  )
  found.add_all(
    protected_in(changeover, steps).difference(protected_in(changeover, changeover.running.steps))
  )
  found
}

fn protected_in(changeover: Changeover, steps: [Step]) -> Set<Step> {
  Set.of(steps.filter(step => changeover.protects(step)))
}

fn observations_played_back(model: Model, steps: [Step]) -> Set<Step> {
  claim every step: Step {
    result.has(step) == (step.observation is not none and recorder.plays_back(model, steps, step))
  }

  played = recorder.played_back(model, steps)
  var found = Set<Step>()
  for index, step in steps {
    invariant every it: Step {
      found.has(it)
        == (it.observation is not none and any i in 0..index { steps[i] == it and played[i] })
    }

    if played[index] and step.observation is not none { found.add(step) }
  }

  found
}
