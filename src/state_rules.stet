// The rules that every change to the saved data has to follow, whichever request makes it.
part of state

pub State is saved_state.Stored {
  // This runs after every change, and nothing is saved if a rule is broken.
  fn rules(before: State, after: State, edit tx: saved_state.Tx) {
    plan_edits_cancel = after.plans.all_changes(before.plans, (name, earlier, later) => {
      proposal = after.proposals.get(name) else return true

      // Assigning isn't an edit, so long as the proposal goes with its plan.
      earlier is some(plan) and later == some(plan.assigned_to(proposal.planner))
    })

    kept_plan_edits_cancel =
      tx.keeps_rule("an edit to a plan cancels its proposal", plan_edits_cancel)
    proved require kept_plan_edits_cancel

    is_same_mission = after.missions.all_changes(before.missions, (_, _, _) => false)
      and after.contacts.all_changes(before.contacts, (_, _, _) => false)
    kept_mission_edits_cancel = tx.keeps_rule(
      "an edit to the mission or the contacts cancels every proposal",
      is_same_mission or after.proposals.size() == 0,
    )
    proved require kept_mission_edits_cancel

    edits_are_new = after.proposals.all_changes(before.proposals, (_, earlier, later) => {
      proposal = later else return true
      is_same_list =
        earlier is some(it) and it.number == proposal.number and it.splice == proposal.splice
      is_unsigned = proposal.reviewer is none and proposal.waivers.is_empty()
      is_new_number = before.last_number < proposal.number <= after.last_number
      is_same_list or (is_new_number and is_unsigned)
    })

    kept_edits_are_new =
      tx.keeps_rule("a different list has a new number, and no signatures", edits_are_new)
    proved require kept_edits_are_new

    // With the rule above, this keeps `last_number` at or over every number that was ever given,
    // so a new one can't be that of a canceled or an uploaded proposal.
    kept_numbers_rise =
      tx.keeps_rule("the last number never goes down", after.last_number >= before.last_number)
    proved require kept_numbers_rise

    uploads_are_kept = after.uploads.all_old_rows(before.uploads, _ => false)
    kept_uploads = tx.keeps_rule("an upload's report is never changed or removed", uploads_are_kept)
    proved require kept_uploads

    // These are only proved. The index refuses a second approval as well, and testing the others
    // would read every contact and every command again.
    if not tx.skips_proof {
      proved require if before.has_one_approval_at_most() { after.has_one_approval_at_most() }
      proved require new_lists_are_for_next_contact(before, after, times.of_moment(tx.now))
      proved require new_lists_can_be_recorded(before, after)
    }
  }
}

// ## The claims that the State's methods share
//
// `changes.run` claims these of every request, but that's too much to prove in one piece, so each
// method proves its own part. A store's State can't have a `claim every method` to say so once.

spec fn State.keeps_proposals_valid(self, before: State) -> Bool {
  opaque  // This keeps the proof of `changes.run` small.

  (not before.has_current_proposals() or @has_current_proposals())
    and (not before.has_one_approval_at_most() or @has_one_approval_at_most())
}

// Only EXPORT, UPLOADED and CANCEL may change a held list, so their methods don't claim this.
spec fn State.keeps_held_list(self, before: State, now: Time) -> Bool {
  every plan: Text {
    if before.held_list(plan, now) is some(held) { identical(@proposals.row(plan), some(held)) }
  }
}

// ## What a proposal was made from

// Each saved proposal has its plan's planner and author, and the list that `splice.make` builds
// from that plan, the mission and one of the contacts, as they're saved now.
// `changes.run` claims to keep this true. A rule above can't, since it may not call the parser.
pub spec fn State.has_current_proposals(self) -> Bool {
  every name: Text {
    if @proposals.row(name) is some(proposal) {
      @plans.row(name) is some(plan)
        and proposal.planner == plan.planner
        and proposal.author() == plan.author()
        and @missions.row(mission_key) is some(mission)
        and made_from(
          mission, plan, proposal.splice.contact, proposal.splice.at, proposal.splice.back,
        ) is some(made)
        and identical(made, proposal.splice)
        and @has_contact(proposal.splice.contact)
    }
  }
}

pub proof fn new_state_has_current_proposals() { claim State {}.has_current_proposals() }

// Only claims call this. It's ordinary code, so that they needn't prove that the search returns.
fn made_from(mission: Mission, plan: Plan, contact: Contact, at: Time, back: Time?) -> Splice? {
  replacement = mission.parse_replacement(plan.text) catch _ { return none }
  changeover = Changeover { model: mission.model, running: mission.running, replacement, contact }
  splice.make(changeover, at, back) catch _ { return none }
}

spec fn State.has_contact(self, contact: Contact) -> Bool {
  any start: Int { @contacts.row(start) == some(contact) }
}

// **The next contact.** A list is made for the first saved contact that hasn't begun.
spec fn new_lists_are_for_next_contact(before: State, after: State, now: Time) -> Bool {
  every name: Text {
    if after.proposals.row(name) is some(proposal) {
      before.has_list(name, proposal) or after.is_next_contact(proposal.splice.contact, now)
    }
  }
}

spec fn State.has_list(self, plan: Text, proposal: Proposal) -> Bool {
  @proposals.row(plan) is some(own)
    and own.number == proposal.number
    and own.splice == proposal.splice
}

spec fn State.is_next_contact(self, contact: Contact, now: Time) -> Bool {
  @has_contact(contact) and now < contact.start and every start: Int {
    if @contacts.row(start) is some(other) { other.start <= now or contact.start <= other.start }
  }
}

spec fn State.keeps_plans_but_no_proposals(self, before: State) -> Bool {
  every name: Text {
    @proposals.row(name) is none and @plans.row(name) == before.plans.row(name)
  }
}

// The proposal has a number that hasn't been given yet, and nobody has signed it.
pub spec fn State.is_fresh(self, proposal: Proposal) -> Bool {
  proposal.number > @last_number
    and proposal.waivers.is_empty()
    and proposal.reviewer is none
    and proposal.approver is none
}

// ## Planners

spec fn State.plan_count(self, person: Text) -> Int {
  @plans.rows_with(it => it.planner, person).size()
}

pub proof fn new_state_has_no_plans(person: Text) { claim State {}.plan_count(person) == 0 }

pub spec fn State.keeps_quota(self, before: State) -> Bool {
  every person: Text {
    if before.plan_count(person) <= 20 { @plan_count(person) <= 20 }
  }
}

// The plan has that planner and the same text and author, and so has any proposal, with the same
// list and signatures. Every other plan and proposal is as it was.
pub spec fn State.has_assigned(self, before: State, name: Text, person: Text) -> Bool {
  before.plans.row(name) is some(plan)
    and @plans.row(name) is some(assigned)
    and assigned.planner == person
    and assigned.text == plan.text
    and assigned.author() == plan.author()
    and (if before.proposals.row(name) is some(earlier) and person != plan.planner {
      @proposals.row(name) is some(later) and later.is_assigned(earlier, person)
    } else {
      identical(@proposals.row(name), before.proposals.row(name))
    })
    and every other: Text {
      other == name
        or (@plans.row(other) == before.plans.row(other)
          and identical(@proposals.row(other), before.proposals.row(other)))
    }
}

// ## Protections that were taken away

spec fn State.protects_key(self, key: Text) -> Bool {
  @saved_mission() is some(mission) and unprotected.is_protected(mission, key)
}

pub spec fn State.remembers_only_unprotected(self) -> Bool {
  every key: Text { @unprotected.row(key) is none or not @protects_key(key) }
}

pub proof fn new_state_remembers_only_unprotected() { claim State {}.remembers_only_unprotected() }

pub spec fn State.keeps_unprotected(self, before: State) -> Bool {
  @remembers_only_unprotected() and every key: Text {
    if before.unprotected.row(key) is some(earlier) {
      @unprotected.row(key) == some(earlier) or @protects_key(key)
    }
  }
}

// The proposal has each remembered observation that hasn't ended.
pub spec fn State.is_told_in(self, proposal: Proposal, now: Time) -> Bool {
  every key: Text {
    if @unprotected.row(key) is some(it) and it.step.at + it.step.command.lasts > now {
      proposal.unprotected.has(it)
    }
  }
}

// ## The upload

// So recording one upload, which cancels the other proposals, can't drop a list that's on board.
pub spec fn State.has_one_approval_at_most(self) -> Bool {
  every one: Text {
    every other: Text {
      one == other
        or @proposals.row(one)?.approver is none
        or @proposals.row(other)?.approver is none
    }
  }
}

pub proof fn new_state_has_one_approval_at_most() { claim State {}.has_one_approval_at_most() }

// **Room to record it.** Once a list is on board, it's too late to find that it can't be saved as
// the running timetable, or that its report can't be. So it's never offered for signing.
spec fn new_lists_can_be_recorded(before: State, after: State) -> Bool {
  every name: Text {
    if after.proposals.row(name) is some(proposal) {
      before.has_list(name, proposal)
        or (proposal.splice.combined.fits_size_limit()
          and proposal.fits_size_limit_with_unprotected())
    }
  }
}

// The plan's proposal, if it has been exported, or is approved and its contact has begun.
pub spec fn State.held_list(self, plan: Text, now: Time) -> Proposal? {
  proposal = try @proposals.row(plan)
  if proposal.is_exported
      or (proposal.approver is not none and now >= proposal.splice.contact.start) {
    proposal
  } else {
    none
  }
}

pub spec fn State.saved_mission(self) -> Mission? { @missions.row(mission_key) }

// That proposal's combined list now runs under the same model, and its kept report has its losses.
pub spec fn State.has_uploaded(self, before: State, number: Int, now: Time) -> Bool {
  any plan: Text {
    before.proposals.row(plan) is some(proposal)
      and proposal.approver is not none
      and now >= proposal.splice.contact.start
      and proposal.number == number
      and before.saved_mission() is some(earlier)
      and @saved_mission() is some(mission)
      and identical(mission.model, earlier.model)
      and identical(mission.running, proposal.splice.combined)
      and @uploads.row(number) is some(upload)
      and reports.lists_losses(upload.report, proposal.splice.lost())
      and reports.lists_unprotected(upload.report, proposal.unprotected)
  }
}

pub spec fn State.keeps_commands_to_come(self, before: State, now: Time) -> Bool {
  earlier = before.saved_mission() else return true
  @saved_mission() is some(later)
    and every step in earlier.running.steps { step.at <= now or later.has_command(step) }
}
