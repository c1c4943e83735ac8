// The saved data, and the rules that every change to it has to follow.
import server/saved_state
import server/store
import ./contacts { Contact }
import ./mission { Mission }
import ./model { Step }
import ./refusal { Refusal }
import ./staff { Operator }
import ./times { Time }

// The mission is large, and a change copies whatever isn't in a table. So it's a table's only row.
const mission_key = 0

pub type State {
  missions: store.Table<Int, Mission> = store.Table(),
  contacts: store.Table<Int, Contact> = store.Table(),  // by start
}

pub State is store.Tables

pub const database = saved_state.Database<State>.new()

pub State is saved_state.Stored {
  fn rules(_before: State, _after: State, edit _tx: saved_state.Tx) {}
}

pub fn State.next_contact(self, now: Time) -> Contact? {
  contacts.next(@contacts.all().values(), now)
}

pub fn State.set_contacts(edit self, _by: Operator, schedule: [Contact]) {
  @contacts.clear()
  for contact in schedule { @contacts.put(contact.start, contact) }
}

pub fn State.mission(self) -> Mission {
  @missions.get(mission_key) else fail Refusal(:missing, "no timetable has been loaded")
}

// Returns the protected observations that the new mission drops.
pub fn State.load(edit self, _by: Operator, mission: Mission, now: Time) -> List<Step> {
  previous = @missions.get(mission_key)
  @missions.put(mission_key, mission)
  previous?.protections_dropped_by(mission, now) else []
}
