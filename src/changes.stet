// The requests that write. Each edits a draft of the State, which is discarded if it's refused.
import server/rules
import ./proposal { Proposal, Waiver }
import ./protocol { Change }
import ./reports
import ./staff { User }
import ./state { State, database }
import ./times { Time }
import ./unprotected

// This is the only way to write (see main.stet), so the claims on `run` hold of all that's saved.
pub fn save(people: [Text], user: User, change: Change) -> Text {
  database.change(
    rules.no_caller(),
    (state, tx) => run(edit state, people, user, change, times.of_moment(tx.now)),
  )
}

// Returns the reply, which names any proposals that the change has canceled.
fn run(edit state: State, people: [Text], user: User, change: Change, now: Time) -> Text {
  // **Current proposals.** Each was made from the plan, the mission and a contact as now saved.
  claim if succeeds and (old state).has_current_proposals() { state.has_current_proposals() }

  // **One approval.** At most one proposal is approved.
  claim if succeeds and (old state).has_one_approval_at_most() { state.has_one_approval_at_most() }

  // **Exported lists.** Once EXPORT has answered, its list is held, whatever the clock says later.
  claim if succeeds and change is :export(number) {
    plan = (old state).proposal(number).0
    every later: Time { state.held_list(plan, later)?.number == number }
  }

  // **On board.** A list that's held stays as it is until it's named by UPLOADED or CANCEL.
  // EXPORT only marks it as exported.
  claim if succeeds and (old state).has_one_approval_at_most() {
    every plan: Text {
      if (old state).held_list(plan, now) is some(held) {
        identical(state.proposals.row(plan), some(held))
          or (change is :uploaded(number) | :cancel(number) and number == held.number)
          or (state.proposals.row(plan) is some(later) and is_exported(held, later, change))
      }
    }
  }

  // **The running timetable** is the one that was loaded, or exactly the approved list that was
  // uploaded. Nothing else changes it, or the model.
  claim if succeeds {
    match change {
      :load(mission, _) => identical(state.saved_mission(), some(mission))
      :uploaded(number) => state.has_uploaded(old state, number, now)
      else => identical(state.saved_mission(), (old state).saved_mission())
    }
  }

  // **Uploaded commands.** From UPLOADED until a LOAD is accepted, only another upload or
  // LOAD ANYWAY can remove a command that's still to come.
  claim if succeeds {
    match change {
      :uploaded(_) => state.is_as_uploaded
      :load(_, _) => not state.is_as_uploaded
      else => state.is_as_uploaded == (old state).is_as_uploaded
    }
  }

  claim if succeeds and (old state).is_as_uploaded and change is not :uploaded(_) | :load(_, true) {
    state.keeps_commands_to_come(old state, now)
  }

  // **LOAD** names each protected observation still to come that it leaves out or no longer
  // protects.
  claim if succeeds
      and change is :load(loaded, _)
      and (old state).saved_mission() is some(earlier) {
    every step in earlier.running.steps {
      if earlier.is_unprotected_by(loaded, step, now) {
        result.contains("no-longer-protected {step.text()}\n")
      }
    }
  }

  // It remembers each of those, with who sent it. They're saved by their text, so this leaves out
  // one whose text is also that of a protected step. That two can't share a text is only tested.
  claim if succeeds
      and change is :load(loaded, _)
      and (old state).saved_mission() is some(earlier) {
    every step in earlier.running.steps {
      if earlier.is_unprotected_by(loaded, step, now)
          and not unprotected.is_protected(loaded, step.text()) {
        unprotected.remembers(state.unprotected, step, earlier.running.steps, user.name)
      }
    }
  }

  // **Remembered protections.** Each stays as it is until the running timetable protects that
  // observation again, and no longer.
  claim if succeeds and (old state).remembers_only_unprotected() {
    state.keeps_unprotected(old state)
  }

  // **PROPOSE** gives its proposal each of those that hasn't ended.
  claim if succeeds and change is :propose(plan, _, _) {
    state.proposals.row(plan) is some(proposal) and (old state).is_told_in(proposal, now)
  }

  // **Operators.** Anyone else can only work on plans, and export.
  claim if succeeds {
    user.is_operator
      or change is :submit(_, _) | :discard(_) | :assign(_, _) | :propose(_, _, _) | :export(_)
  }

  // **Planners.** Apart from ASSIGN, a plan is written only by its planner, who stays the same.
  claim every name: Text {
    if succeeds
        and change is not :assign(_, _)
        and state.plans.row(name) is some(plan)
        and (old state).plans.row(name) != some(plan) {
      plan.planner == user.name
        and ((old state).plans.row(name)?.planner else user.name) == user.name
    }
  }

  // **Authors.** A plan's author is whoever last submitted it. Its proposal has the same one, who
  // can't be among its signers.
  claim every name: Text {
    if succeeds and state.plans.row(name) is some(plan) {
      if change is :submit(submitted, _) and submitted == name {
        plan.author() == user.name
      } else {
        (old state).plans.row(name) is some(earlier) and plan.author() == earlier.author()
      }
    }
  }

  // **ASSIGN** comes from the plan's planner or an operator, and names someone who can sign in. It
  // changes the planner of that plan and its proposal, and no other plan or proposal.
  claim if succeeds and change is :assign(name, person) {
    people.has(person)
      and (user.is_operator or (old state).plans.row(name)?.planner == user.name)
      and state.has_assigned(old state, name, person)
  }

  // **The quota.** Nobody has more than 20 plans.
  claim if succeeds { state.keeps_quota(old state) }

  // **Signatures.** PROPOSE makes a proposal with a new number and no signatures, even for the same
  // list. After that it only gains the signatures that are asked for, each in its sender's name,
  // the mark of its own EXPORT, and the planner that its plan is assigned to.
  claim every plan: Text {
    if succeeds and state.proposals.row(plan) is some(later) {
      if change is :propose(name, at, back) and name == plan {
        later.planner == user.name
          and later.proposer() == user.name
          and later.splice.at == at
          and later.splice.back == back
          and (old state).is_fresh(later)
      } else {
        (old state).proposals.row(plan) is some(earlier)
          and (identical(later, earlier)
            or is_signed(earlier, later, user, change)
            or is_exported(earlier, later, change)
            or (change is :assign(name, person)
              and name == plan
              and later.is_assigned(earlier, person)))
      }
    }
  }

  // **EXPORT** gives only an approved list, with each of its commands and each loss.
  claim if succeeds and change is :export(number) {
    exported = (old state).proposal(number).1
    exported.approver is not none
      and every step in exported.release(now) { result.contains("command {step.text()}\n") }
  }

  claim if succeeds
      and change is :export(number)
      and (old state).proposal(number) returns found
      and found.1.splice.lost() returns lost {
    reports.tells_losses(result, lost)
  }

  claim if succeeds and change is :export(number) {
    reports.tells_unprotected(result, (old state).proposal(number).1.unprotected)
  }

  before = state.proposal_numbers()
  lines = apply(edit state, people, user, change, now)
  canceled = before.filter(number => state.was_canceled(number))
  reports.reply(canceled.map(number => "canceled {number}") + lines)
}

spec fn is_signed(earlier: Proposal, later: Proposal, user: User, change: Change) -> Bool {
  match change {
    :waive(number, observation, reason) => number == earlier.number
      and later.has_added_waiver(earlier, observation, Waiver { by: user.name, reason })
    :review(number) => number == earlier.number and later.has_added_review(earlier, user.name)
    :approve(number) => number == earlier.number and later.has_added_approval(earlier, user.name)
    else => false
  }
}

spec fn is_exported(earlier: Proposal, later: Proposal, change: Change) -> Bool {
  change is :export(number) and number == earlier.number and later.has_added_export(earlier)
}

fn apply(edit state: State, people: [Text], user: User, change: Change, now: Time) -> List<Text> {
  match change {
    :contacts(schedule) => state.set_contacts(user.as_operator(), schedule, now)
    :load(mission, is_anyway) => {
      no_longer_protected = state.load(user.as_operator(), mission, is_anyway, now)
      return no_longer_protected.map(step => "no-longer-protected {step.text()}")
    }
    :submit(plan, document) => state.submit(user, plan, document, now)
    :discard(plan) => state.discard(user, plan, now)
    :assign(plan, person) => state.assign(user, plan, person, people, now)
    :propose(plan, at, back) => return ["proposal {state.propose(user, plan, at, back, now)}"]
    :cancel(number) => state.cancel(user.as_operator(), number)
    :waive(number, name, reason) => state.waive(user.as_operator(), number, name, reason, now)
    :review(number) => state.review(user.as_operator(), number, now)
    :approve(number) => state.approve(user.as_operator(), number, now)
    :export(number) => return state.export(number, now)
    :uploaded(number) => state.confirm_upload(user.as_operator(), number, now)
  }

  []
}
