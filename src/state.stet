// The saved data, and the rules that every change to it has to follow.
import server/saved_state
import server/store
import ./contacts { Contact }
import ./staff { Operator }
import ./times { Time }

pub type State {
  contacts: store.Table<Int, Contact> = store.Table(),  // by start
}

pub State is store.Tables

pub const database = saved_state.Database<State>.new()

pub State is saved_state.Stored {
  fn rules(_before: State, _after: State, edit _tx: saved_state.Tx) {}
}

pub fn State.next_contact(self, now: Time) -> Contact? {
  contacts.next(@contacts.all().values(), now)
}

pub fn State.set_contacts(edit self, _by: Operator, schedule: [Contact]) {
  @contacts.clear()
  for contact in schedule { @contacts.put(contact.start, contact) }
}
