// The saved data, and the rules that every change to it has to follow.
import server/saved_state
import server/store
import ./contacts { Contact }
import ./handover { Changeover }
import ./mission { Mission }
import ./model { Step }
import ./refusal { Refusal }
import ./staff { Operator, User }
import ./times { Time }

// The mission is large, and a change copies whatever isn't in a table. So it's a table's only row.
const mission_key = 0

const max_plans_each = 20

// A replacement is kept as text, so that it can be read again after a new model is loaded.
pub data Plan { planner: Text, text: Text }

pub type State {
  missions: store.Table<Int, Mission> = store.Table(),
  contacts: store.Table<Int, Contact> = store.Table(),          // by start
  pub readonly plans: store.Table<Text, Plan> = store.Table(),  // by name
}

pub State is store.Tables

pub const database = saved_state.Database<State>.new()

pub State is saved_state.Stored {
  fn rules(_before: State, _after: State, edit _tx: saved_state.Tx) {}
}

// ## The mission

pub fn State.next_contact(self, now: Time) -> Contact? {
  contacts.next(@contacts.all().values(), now)
}

pub fn State.set_contacts(edit self, _by: Operator, schedule: [Contact]) {
  @contacts.clear()
  for contact in schedule { @contacts.put(contact.start, contact) }
}

pub fn State.mission(self) -> Mission {
  @missions.get(mission_key) else fail Refusal(:missing, "no timetable has been loaded")
}

// Returns the protected observations that the new mission drops.
pub fn State.load(edit self, _by: Operator, mission: Mission, now: Time) -> List<Step> {
  previous = @missions.get(mission_key)
  @missions.put(mission_key, mission)
  previous?.protections_dropped_by(mission, now) else []
}

// ## Plans

pub fn State.plan(self, name: Str) -> Plan {
  @plans.get(name) else fail Refusal(:missing, "there's no plan {name}")
}

// A plan has one author, so whoever else reviews or approves it had no hand in it.
fn Plan.check_planner(self, user: User) {
  if user.name != @planner { fail Refusal(:denied, "that plan is {@planner}'s") }
}

// Adds a plan, or replaces it.
pub fn State.submit(edit self, user: User, name: Str, document: Str) {
  if @plans.get(name) is some(plan) {
    plan.check_planner(user)
  } else if @plans.all().filter(row => row.value().planner == user.name).size >= max_plans_each {
    fail Refusal(:quota, "you have {max_plans_each} plans already")
  }

  replacement = @mission().parse_replacement(document)
  @plans.put(name, Plan { planner: user.name, text: replacement.lines().join("\n") })
}

pub fn State.discard(edit self, user: User, name: Str) {
  plan = @plan(name)
  if not user.is_operator { plan.check_planner(user) }
  @plans.remove(name)
}

// A plan, as it would be uploaded in the next contact.
pub fn State.changeover(self, name: Str, now: Time) -> Changeover {
  plan = @plan(name)
  mission = @mission()
  replacement = mission.parse_replacement(plan.text)
  contact = @next_contact(now) else fail Refusal(:missing, "no contact is still to come")
  Changeover { model: mission.model, running: mission.running, replacement, contact }
}
