// The observations whose protection a LOAD took away, which those who sign a proposal are shown.
import server/store
import ./mission { Mission }
import ./model { Step }
import ./times { Time }
import ./timetable

// `by` is the operator who sent that LOAD.
pub data Unprotected { step: Step, by: Text }

const overhead = 16  // the length of that name, and the framing of its fields

// The store writes no more bytes than this for it, in a proposal or as a line of a report.
pub fn Unprotected.saved_size(self) -> Int {
  overhead + timetable.saved_step_size(@step) + @by.size
}

// The key is the step's text, which outlasts a change of model, and sorts by time and then by
// instrument.
pub type Table = store.Table<Text, Unprotected>

// The table has this step, or another of these that's written the same, in that operator's name.
pub spec fn remembers(table: Table, step: Step, steps: [Step], by: Text) -> Bool {
  table.row(step.text()) is some(it)
    and it.by == by
    and it.step.text() == step.text()
    and steps.has(it.step)
}

pub fn remember(edit table: Table, steps: [Step], by: Text) {
  claim every step in steps { remembers(table, step, steps, by) }
  claim every key: Text {
    table.row(key) == (old table).row(key) or any step in steps { step.text() == key }
  }

  for step in steps { table.put(step.text(), Unprotected { step, by }) }
}

// The mission protects an observation that has this key.
pub spec fn is_protected(mission: Mission, key: Text) -> Bool {
  any step in mission.running.steps {
    step.text() == key and step.observation is some(name) and mission.running.protected.has(name)
  }
}

// Forgets the observations that the mission protects.
pub fn forget(edit table: Table, mission: Mission) {
  claim every key: Text {
    table.row(key) == if is_protected(mission, key) { none } else { (old table).row(key) }
  }

  protected = protected_keys(mission)
  for key in table.all().keys() {
    if protected.has(key) { table.remove(key) }
  }
}

fn protected_keys(mission: Mission) -> Set<Text> {
  claim every key: Text { result.has(key) == is_protected(mission, key) }

  Set.of(mission.protected_steps().map(step => step.text()))
}

pub fn not_ended(table: Table, now: Time) -> List<Unprotected> {
  table.all().values().filter(it => it.step.end() > now)
}
