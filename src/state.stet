// The saved data, and the ways to change it.
//
// A method that carries out a request claims its own rule first. Its last claims are the ones that
// such methods share, which state_rules.stet explains.
part state_rules

import server/saved_state
import server/store
import ./changeover { Changeover, Obstacle }
import ./contacts { Contact }
import ./mission { Mission }
import ./model { Step }
import ./proposal { Proposal }
import ./refusal { Refusal }
import ./reports
import ./splice { Splice }
import ./staff { Operator, User }
import ./times { Time }
import ./unprotected

// The mission is large, and a change copies whatever isn't in a table. So it's a table's only row.
const mission_key = 0

const max_plans_each = 20

// A replacement is kept as text, so that it can be read again after a new model is loaded.
pub data Plan { planner: Text, text: Text, saved_author: Text? = none }

pub Plan is store.Row { saved_author as "submitter" }

// Whoever last submitted its text. A plan in older data counts as written by its planner.
pub fn Plan.author(self) -> Text { @saved_author else @planner }

fn Plan.assigned_to(self, person: Text) -> Plan {
  Plan { ..self, planner: person, saved_author: @author() }
}

pub data PlanIndexes { planner: store.Index<Text> }

pub PlanIndexes is store.Indexes<Text, Plan> {
  fn add_keys(edit self, _name: Text, plan: Plan) { @planner.add(plan.planner) }
}

// The last report on a proposal that went on board, kept as a record of what was lost and why.
pub data Upload { report: List<Text> }

// Each proposal assumes that the running timetable is on board, so only one can be approved. The
// store enforces that, since they would all have this key.
const approved_key = 0

pub data ProposalIndexes { number: store.Index<Int>, approved: store.Index<Int> }

pub ProposalIndexes is store.Indexes<Text, Proposal> {
  fn add_keys(edit self, _plan: Text, proposal: Proposal) {
    @number.add_unique(proposal.number)
    if proposal.approver is not none { @approved.add_unique(approved_key) }
  }
}

pub type State {
  missions: store.Table<Int, Mission> = store.Table(),
  contacts: store.Table<Int, Contact> = store.Table(),  // by start

  // By name.
  pub readonly plans: store.Table<Text, Plan, store.InMemory, PlanIndexes> = store.Table(),

  // By the name of their plan. A proposal is canceled by removing it.
  pub readonly proposals: store.Table<Text, Proposal, store.InMemory, ProposalIndexes> =
    store.Table(),
  last_number: Int = 0,
  pub readonly uploads: store.Table<Int, Upload> = store.Table(),  // by proposal number
  pub readonly unprotected: unprotected.Table = store.Table(),
  pub readonly is_as_uploaded: Bool = false,  // from UPLOADED until a LOAD is accepted
}

pub State is store.Tables

pub const database = saved_state.Database<State>.new()

// ## The mission

pub fn State.next_contact(self, now: Time) -> Contact? {
  claim if result is some(contact) { @is_next_contact(contact, now) }

  contacts.next(@contacts.all().values(), now)
}

pub fn State.set_contacts(edit self, _by: Operator, schedule: [Contact], now: Time) {
  // No earlier contact is left behind for a list to be planned around.
  claim if succeeds {
    every start: Int {
      if @contacts.row(start) is some(contact) { schedule.has(contact) }
    }
  }

  claim if succeeds {
    every contact in schedule { @contacts.row(contact.start) is not none }
  }

  claim if succeeds { @keeps_plans_but_no_proposals(old self) }
  claim if succeeds { @keeps_held_list(old self, now) }
  claim if succeeds { @keeps_proposals_valid(old self) }

  @cancel_every_proposal(now)
  @contacts.clear()
  for contact in schedule { @contacts.put(contact.start, contact) }
}

pub fn State.mission(self) -> Mission {
  @missions.get(mission_key) else fail Refusal(:missing, "no timetable has been loaded")
}

// Returns the observations whose protection the new mission takes away, and remembers who sent it.
pub fn State.load(
  edit self,
  by: Operator,
  mission: Mission,
  is_anyway: Bool,
  now: Time,
) -> List<Step> {
  claim if succeeds and old @is_as_uploaded and not is_anyway {
    @keeps_commands_to_come(old self, now)
  }

  claim if succeeds and old @remembers_only_unprotected() { @keeps_unprotected(old self) }
  claim if succeeds {
    every step in result {
      unprotected.remembers(@unprotected, step, result, by.name) or @protects_key(step.text())
    }
  }

  claim if succeeds { @keeps_plans_but_no_proposals(old self) }
  claim if succeeds { @keeps_held_list(old self, now) }
  claim if succeeds { @keeps_proposals_valid(old self) }

  @cancel_every_proposal(now)
  if @is_as_uploaded and not is_anyway { @check_keeps_uploaded(mission, now) }

  no_longer_protected = @missions.get(mission_key)?.protections_taken_by(mission, now) else []
  unprotected.remember(edit @unprotected, no_longer_protected, by.name)
  @set_mission(mission)
  @is_as_uploaded = false
  no_longer_protected
}

// A document that was written before the upload would put the old timetable back.
fn State.check_keeps_uploaded(self, loaded: Mission, now: Time) {
  step = @mission().first_left_out_by(loaded, now) else return
  fail Refusal(
    :conflict,
    "this leaves out {step.text()}, which is on board, so keep it or send LOAD ANYWAY",
  )
}

fn State.set_mission(edit self, take mission: Mission) {
  unprotected.forget(edit @unprotected, mission)
  @missions.put(mission_key, mission)
}

// ## Plans

pub fn State.plan(self, name: Str) -> Plan {
  @plans.get(name) else fail Refusal(:missing, "there's no plan {name}")
}

fn Plan.check_planner(self, user: User) {
  if user.name != @planner { fail Refusal(:denied, "that plan is {@planner}'s") }
}

fn State.has_room_for_plan(self, person: Text) -> Bool {
  @plans.count_by(it => it.planner, person) < max_plans_each
}

// Adds a plan, or replaces it.
pub fn State.submit(edit self, user: User, name: Str, document: Str, now: Time) {
  claim if succeeds {
    @plans.differs_only_at(old @plans, name)
      and ((old @plans).row(name)?.planner else user.name) == user.name
  }

  // **Saved plans.** What's saved is every line of the timetable that was read, protections too.
  // That those lines read back as the same timetable is only tested.
  claim if succeeds {
    @missions.row(mission_key) is some(mission)
      and @plans.row(name) is some(plan)
      and plan.planner == user.name
      and plan.author() == user.name
      and plan.text == mission.parse_replacement(document).lines().join("\n")
  }

  claim if succeeds { @keeps_quota(old self) }
  claim if succeeds { @keeps_held_list(old self, now) }
  claim if succeeds { @keeps_proposals_valid(old self) }

  if @plans.get(name) is some(plan) {
    plan.check_planner(user)
  } else if not @has_room_for_plan(user.name) {
    fail Refusal(:quota, "you have {max_plans_each} plans already")
  }

  replacement = @mission().parse_replacement(document)
  @cancel_proposal_for(name, now)
  text = replacement.lines().join("\n")
  @plans.put(name, Plan { planner: user.name, text, saved_author: user.name })
}

pub fn State.discard(edit self, user: User, name: Str, now: Time) {
  claim if succeeds { @keeps_held_list(old self, now) }
  claim if succeeds { @keeps_proposals_valid(old self) }

  plan = @plan(name)
  if not user.is_operator { plan.check_planner(user) }
  @cancel_proposal_for(name, now)
  @plans.remove(name)
}

// Hands a plan, with its proposal, to one of the people who can sign in.
pub fn State.assign(edit self, user: User, name: Str, person: Str, people: [Text], now: Time) {
  claim if succeeds { @has_assigned(old self, name, person) }
  claim if succeeds { @keeps_quota(old self) }
  claim if succeeds { @keeps_held_list(old self, now) }
  claim if succeeds { @keeps_proposals_valid(old self) }

  plan = @plan(name)
  if not user.is_operator { plan.check_planner(user) }

  // The word isn't repeated, since it may be a token or have control characters.
  if not people.has(person) { fail Refusal(:missing, "there's no such person") }
  if person == plan.planner { return }

  if @proposals.get(name) is some(proposal) { proposal.check_not_held(now) }
  if not @has_room_for_plan(person) {
    fail Refusal(:quota, "{person} has {max_plans_each} plans already")
  }

  _ = @proposals.update(name, proposal => proposal.assign(person))
  @plans.put(name, plan.assigned_to(person))
}

// A plan, as it would be uploaded in the next contact.
pub fn State.changeover(self, name: Str, now: Time) -> Changeover {
  @changeover_in(name, @next_contact(now))
}

// A missing or invalid plan is refused before a missing contact is.
fn State.changeover_in(self, name: Str, upload: Contact?) -> Changeover {
  plan = @plan(name)
  mission = @mission()
  replacement = mission.parse_replacement(plan.text)
  contact = upload else fail Refusal(:missing, "no contact is still to come")
  Changeover { model: mission.model, running: mission.running, replacement, contact }
}

// ## Proposals

pub fn State.proposal_numbers(self) -> List<Int> { @proposals.all().map(row => row.value().number) }

pub fn State.was_canceled(self, number: Int) -> Bool {
  1 <= number <= @last_number
    and @proposals.count_by(it => it.number, number) == 0
    and not @uploads.has(number)
}

// Returns it with the name of its plan.
pub fn State.proposal(self, number: Int) -> (Text, Proposal) {
  claim if succeeds {
    result.1.number == number and identical(@proposals.row(result.0), some(result.1))
  }

  if @proposals.find(it => it.number, number) is some(found) { return found }
  if @uploads.has(number) { fail Refusal(:stage, "it has been uploaded") }
  if @was_canceled(number) { fail Refusal(:canceled, "proposal {number} was canceled") }
  fail Refusal(:missing, "there's no proposal {number}")
}

// Returns the new proposal's number.
pub fn State.propose(edit self, user: User, name: Str, at: Time, back: Time?, now: Time) -> Int {
  claim if succeeds { @proposals.differs_only_at(old @proposals, name) }
  claim if succeeds {
    @proposals.row(name) is some(proposal)
      and proposal.number == result
      and proposal.planner == user.name
      and proposal.proposer() == user.name
      and proposal.splice.at == at
      and proposal.splice.back == back
      and (old self).is_fresh(proposal)
      and (old self).is_told_in(proposal, now)
  }

  claim if succeeds { @keeps_held_list(old self, now) }
  claim if succeeds { @keeps_proposals_valid(old self) }

  plan = @plan(name)
  plan.check_planner(user)
  spliced = splice.make(@changeover(name, now), at, back) catch Obstacle(obstacle) {
    fail Refusal(:blocked, obstacle.text())
  }

  // The list is measured alone first, so that each refusal can say what there is too much of.
  if not spliced.combined.fits_size_limit() {
    fail Refusal(:history, "there are too many past commands, so LOAD a timetable without them")
  }

  to_show = unprotected.not_ended(@unprotected, now)
  proposal = Proposal(@last_number + 1, user.name, plan.author(), spliced, to_show)
  if not proposal.fits_size_limit_with_unprotected() {
    fail Refusal(:history, "there are too many unprotected observations to list")
  }

  @cancel_proposal_for(name, now)
  @last_number += 1
  @proposals.put(name, proposal)
  @last_number
}

pub fn State.cancel(edit self, _by: Operator, number: Int) {
  claim if succeeds { @keeps_proposals_valid(old self) }

  (plan, _) = @proposal(number)
  @proposals.remove(plan)
}

fn State.cancel_proposal_for(edit self, plan: Str, now: Time) {
  if @proposals.get(plan) is some(proposal) { proposal.check_not_held(now) }
  @proposals.remove(plan)
}

fn State.cancel_every_proposal(edit self, now: Time) {
  if @approved() is some(proposal) { proposal.check_not_held(now) }
  @proposals.clear()
}

// ## Review and approval

pub fn State.waive(edit self, by: Operator, number: Int, observation: Str, reason: Str, now: Time) {
  claim if succeeds { @keeps_held_list(old self, now) }
  claim if succeeds { @keeps_proposals_valid(old self) }

  (plan, _) = @proposal(number)
  _ = @proposals.update(plan, proposal => proposal.waive(by, observation, reason, now))
}

pub fn State.review(edit self, by: Operator, number: Int, now: Time) {
  claim if succeeds { @keeps_held_list(old self, now) }
  claim if succeeds { @keeps_proposals_valid(old self) }

  (plan, saved) = @proposal(number)
  @check_old_report(plan, saved.splice)
  _ = @proposals.update(plan, proposal => proposal.review(by, now))
}

pub fn State.approve(edit self, by: Operator, number: Int, now: Time) {
  claim if succeeds { @keeps_held_list(old self, now) }
  claim if succeeds { @keeps_proposals_valid(old self) }

  (plan, saved) = @proposal(number)
  @check_old_report(plan, saved.splice)
  if @approved() is some(other) and other.number != number {
    fail Refusal(:conflict, "proposal {other.number} is approved, so upload or cancel it first")
  }

  _ = @proposals.update(plan, proposal => proposal.approve(by, now))
}

// This is only for data that an earlier version saved, whose rule found fewer observations to be
// stranded. A list that's made today is proved to report them all.
fn State.check_old_report(self, plan: Str, splice: Splice) {
  if not splice.is_by_earlier_rule() { return }

  if splice.strands_unlisted(@changeover_in(plan, splice.contact)) {
    fail Refusal(:stage, "it strands observations that it doesn't list, so PROPOSE it again")
  }
}

// ## The upload

// Returns the lines for the uplink, and holds the list from now on.
pub fn State.export(edit self, number: Int, now: Time) -> List<Text> {
  claim if succeeds { result == reports.export((old self).proposal(number).1, now) }
  claim if succeeds {
    reports.lists_losses(result, (old self).proposal(number).1.splice.lost())
  }

  claim if succeeds { @keeps_proposals_valid(old self) }

  (plan, proposal) = @proposal(number)
  lines = reports.export(proposal, now)

  // A repeat writes nothing, so it works even if the disk is full.
  if not proposal.is_exported { _ = @proposals.update(plan, it => it.mark_exported()) }
  lines
}

// Makes an approved list the running timetable, which the other proposals didn't start from.
pub fn State.confirm_upload(edit self, by: Operator, number: Int, now: Time) {
  claim if succeeds { @has_uploaded(old self, number, now) and @is_as_uploaded }
  claim if succeeds and old @remembers_only_unprotected() { @keeps_unprotected(old self) }
  claim if succeeds { @keeps_proposals_valid(old self) }

  (plan, proposal) = @proposal(number)
  if proposal.stage(now) is not :uplinking {
    fail Refusal(:stage, "only an approved list whose contact has begun can have been uploaded")
  }

  model = @mission().model
  report = reports.proposal(plan, proposal, "uploaded", model) + ["uploader {by.name}"]
  @uploads.insert(number, Upload { report })
  @set_mission(Mission { model, running: proposal.splice.combined })
  @is_as_uploaded = true
  @plans.remove(plan)
  @proposals.clear()
}

fn State.approved(self) -> Proposal? {
  (_, proposal) = try @proposals.find(it => it.approved, approved_key)
  proposal
}
