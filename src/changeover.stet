// What a switch or a detour is made from, and what can block either.
import ./contacts { Contact }
import ./model { Model, Step }
import ./timetable { Timetable }

// A replacement that's to be uploaded in a contact. Both timetables have been found safe.
pub data Changeover { model: Model, running: Timetable, replacement: Timetable, contact: Contact }

pub fn Changeover.protects(self, step: Step) -> Bool {
  @running.protects(step) or @replacement.protects(step)
}

pub type Obstacle =
  | before_upload
  | after_replacement  // The replacement has no commands left, or none in a detour's span.
  | instrument(name: Text, state: Text, needed: Text)
  | way_back(name: Text, state: Text, needed: Text)  // The same, as a detour returns.
  | recorder(excess: i128)
  | slots(needed: Int)

pub fn Obstacle.text(self) -> Text {
  match self {
    :before_upload => "the upload hasn't ended"
    :after_replacement => "the replacement has no commands left"
    :instrument(name, state, needed) => no_bridge(name, state, needed)
    :way_back(name, state, needed) => "return: {no_bridge(name, state, needed)}"
    :recorder(excess) => "the recorder would overfill by {excess}"
    :slots(needed) => "the list would need {needed} slots"
  }
}

fn no_bridge(name: Str, state: Str, needed: Str) -> Text {
  if state == needed { return "{name} isn't ready in time" }
  "{name} can't go from {state} to {needed} in time"
}
