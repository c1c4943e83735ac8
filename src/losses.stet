// The observations that a combined list doesn't make.
import ./handover { Changeover }
import ./model { Step }
import ./recorder

// The running timetable's observations are dropped, and the replacement's are missed.
pub type Kind = dropped | missed

pub data Loss { kind: Kind, step: Step, is_protected: Bool }

// An observation is kept only by a step with the same time, command and name.
pub fn find(lists: Changeover, combined: [Step]) -> List<Loss> {
  // **Losses.** Every observation in either timetable is in the combined list, or is reported.
  claim every step in lists.running.steps + lists.replacement.steps {
    step.observation is none or combined.has(step) or result.any(loss => loss.step == step)
  }

  // Nothing else is, and a loss is protected if either timetable says so.
  claim every loss in result { is_lost(lists, combined, loss) }

  kept = Set.of(combined)
  lost_from(lists, :dropped, lists.running.steps, kept)
    + lost_from(lists, :missed, lists.replacement.steps, kept)
}

pub spec fn is_lost(lists: Changeover, combined: [Step], loss: Loss) -> Bool {
  source = if loss.kind is :dropped { lists.running } else { lists.replacement }
  loss.step.observation is some(name)
    and source.steps.has(loss.step)
    and not combined.has(loss.step)
    and loss.is_protected
      == (lists.running.protected.has(name) or lists.replacement.protected.has(name))
}

// The combined list makes this observation and never plays it back, though one of the timetables by
// itself would do both.
pub spec fn is_stranded(lists: Changeover, combined: [Step], index: Int) -> Bool {
  combined.get(index) is some(step)
    and step.observation is not none
    and not recorder.is_played_back(lists.model, combined, index)
    and (recorder.plays_back(lists.model, lists.running.steps, step)
      or recorder.plays_back(lists.model.with_empty_recorder(), lists.replacement.steps, step))
}

fn lost_from(lists: Changeover, kind: Kind, steps: [Step], kept: Set<Step>) -> List<Loss> {
  steps
    .filter(step => step.observation is not none and not kept.has(step))
    .map(step => Loss { kind, step, is_protected: lists.protects(step) })
}
