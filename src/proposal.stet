// A splice on its way through review and approval. Its splice never changes: an edit makes a new
// proposal with a new number, so people sign only what they've seen.
import server/store
import ./model { Step }
import ./refusal { Refusal }
import ./splice { Splice }
import ./staff { Operator }
import ./times { Time }
import ./timetable
import ./unprotected { Unprotected }

pub data Waiver { by: Text, reason: Text }

pub type Proposal {
  pub readonly number: Int,
  pub readonly planner: Text,
  pub readonly splice: Splice,
  pub readonly unprotected: List<Unprotected> = [],  // those that hadn't ended when it was made
  pub readonly waivers: Map<Text, Waiver> = Map(),   // by observation
  pub readonly reviewer: Text? = none,
  pub readonly approver: Text? = none,
  pub readonly is_exported: Bool = false,

  // Each is the planner if it's none, so read them through `proposer` and `author`.
  saved_proposer: Text? = none,
  saved_author: Text? = none,
}
  claim if @is_exported { @approver is not none }

  // **Who may not sign.** No waiver, review or approval is from someone who is behind the list.
  claim every name in @barred() {
    @reviewer != some(name)
      and @approver != some(name)
      and every _, waiver in @waivers { waiver.by != name }
  }

  // **Separate approval.** An approval follows someone else's review.
  claim if @approver is some(name) { @reviewer is some(reviewer) and name != reviewer }

  // **Waivers.** By the review, each protected loss has been waived.
  claim if @reviewer is not none {
    every loss in @splice.unmade {
      if loss.is_protected and loss.step.observation is some(name) { @waivers.has(name) }
    }
  }

  claim if @reviewer is not none {
    every index in @splice.stranded() {
      if @splice.combined.steps.get(index)?.observation is some(name) {
        @waivers.has(name) or not @splice.combined.protected.has(name)
      }
    }
  }

pub Proposal is store.Row {
  saved_proposer as "first_planner", saved_author as "submitter"
}

pub fn Proposal.new(
  number: Int,
  planner: Text,
  author: Text,
  take splice: Splice,
  take unprotected: List<Unprotected>,
) -> Proposal {
  Proposal { number, planner, splice, unprotected, saved_author: author }
}

// Each LOAD can add to the unprotected observations, so they count toward the list's own limit.
pub fn Proposal.fits_size_limit_with_unprotected(self) -> Bool {
  unprotected = @unprotected.sum(it => it.saved_size())
  @splice.combined.saved_size() + unprotected <= timetable.max_saved_size
}

// The names of the protected observations that would be lost, and have no waiver yet.
pub fn Proposal.unwaived(self) -> List<Text> {
  claim if @reviewer is not none { result.is_empty() }

  protected =
    @splice.lost().filter(loss => loss.is_protected).filter_map(loss => loss.step.observation)
  protected.filter(name => not @waivers.has(name))
}

// Whoever sent its PROPOSE. That's its planner, until the plan is assigned.
pub fn Proposal.proposer(self) -> Text { @saved_proposer else @planner }

// Whoever last submitted its plan. One in older data counts as written by its planner.
pub fn Proposal.author(self) -> Text { @saved_author else @planner }

// Its planner, its proposer and its author, who are one person until the plan is assigned.
spec fn Proposal.barred(self) -> [Text] {
  opaque  // This keeps the proof of `changes.run` small.

  [@planner, @saved_proposer else @planner, @saved_author else @planner]
}

// The signatures stay, so it can't go to someone who gave one.
pub fn Proposal.assign(edit self, person: Str) {
  claim succeeds == not (old self).is_signed_by(person)
  claim if succeeds { @is_assigned(old self, person) }

  if @is_signed_by(person) {
    fail Refusal(:denied, "{person} has signed proposal {@number}, so can't be its planner")
  }

  @saved_proposer = @proposer()
  @saved_author = @author()
  @planner = person
}

fn Proposal.is_signed_by(self, name: Text) -> Bool {
  @reviewer == some(name) or @approver == some(name) or @waivers.any((_, it) => it.by == name)
}

// It has that planner and remembers who proposed and wrote it, and nothing else has changed.
pub spec fn Proposal.is_assigned(self, earlier: Proposal, person: Text) -> Bool {
  saved_proposer = earlier.saved_proposer else earlier.planner
  saved_author = earlier.saved_author else earlier.planner
  identical(self, Proposal { ..earlier, planner: person, saved_proposer, saved_author })
}

spec fn Proposal.may_sign(self, name: Text, now: Time) -> Bool {
  opaque  // This keeps the proof of `changes.run` small.

  not @barred().has(name) and now < @splice.contact.start
}

fn Proposal.check_may_sign(self, operator: Operator, now: Time) {
  if operator.name == @planner { fail Refusal(:denied, "you can't sign for your own plan") }
  if operator.name == @proposer() {
    fail Refusal(:denied, "you can't sign for your own proposal")
  }

  if operator.name == @author() {
    fail Refusal(:denied, "you can't sign for commands that you submitted")
  }

  if now >= @splice.contact.start { fail Refusal(:late, "its contact has begun") }
}

pub fn Proposal.waive(edit self, operator: Operator, observation: Str, reason: Str, now: Time) {
  claim succeeds == ((old self).may_sign(operator.name, now) and old @unwaived().has(observation))
  claim if succeeds {
    @has_added_waiver(old self, observation, Waiver { by: operator.name, reason })
  }

  @check_may_sign(operator, now)
  if not @unwaived().has(observation) {
    fail Refusal(:missing, "no loss of {observation} needs a waiver")
  }

  @waivers[observation] = Waiver { by: operator.name, reason }
}

pub fn Proposal.review(edit self, operator: Operator, now: Time) {
  claim succeeds
    == ((old self).may_sign(operator.name, now)
      and old @reviewer is none
      and old @unwaived().is_empty())
  claim if succeeds { @has_added_review(old self, operator.name) }

  @check_may_sign(operator, now)
  if @reviewer is some(name) { fail Refusal(:stage, "{name} has reviewed it already") }
  if @unwaived().first() is some(name) {
    fail Refusal(:protected, "the loss of {name} needs a waiver")
  }

  @reviewer = operator.name
}

pub fn Proposal.approve(edit self, operator: Operator, now: Time) {
  claim succeeds
    == ((old self).may_sign(operator.name, now)
      and old @approver is none
      and old @reviewer is some(reviewer)
      and operator.name != reviewer)
  claim if succeeds { @has_added_approval(old self, operator.name) }

  @check_may_sign(operator, now)
  if @approver is some(name) { fail Refusal(:stage, "{name} has approved it already") }
  reviewer = @reviewer else fail Refusal(:stage, "it hasn't been reviewed")
  if operator.name == reviewer { fail Refusal(:denied, "its reviewer can't approve it") }
  @approver = operator.name
}

// Each of these says that one signature has been added, and that nothing else has changed.
pub spec fn Proposal.has_added_waiver(
  self,
  earlier: Proposal,
  observation: Text,
  waiver: Waiver,
) -> Bool {
  identical(self, Proposal { ..earlier, waivers: @waivers })
    and not earlier.waivers.has(observation)
    and SpecMap.of(@waivers) == SpecMap.of(earlier.waivers).with_entry(observation, waiver)
}

pub spec fn Proposal.has_added_review(self, earlier: Proposal, name: Text) -> Bool {
  earlier.reviewer is none and identical(self, Proposal { ..earlier, reviewer: name })
}

pub spec fn Proposal.has_added_approval(self, earlier: Proposal, name: Text) -> Bool {
  earlier.approver is none and identical(self, Proposal { ..earlier, approver: name })
}

// The list for the uplink.
pub fn Proposal.release(self, now: Time) -> List<Step> {
  // **Release.** A list is released only with an approval, and only until its contact ends.
  claim succeeds == (@approver is not none and now <= @splice.contact.end)
  claim if succeeds {
    result == @splice.combined.steps.filter(step => step.at >= @splice.contact.start)
  }

  // By then, every protected loss that the reports list has a waiver.
  claim if succeeds {
    every loss in @splice.lost() {
      if loss.is_protected and loss.step.observation is some(name) { @waivers.has(name) }
    }
  }

  if @approver is none { fail Refusal(:stage, "it hasn't been approved") }
  if now > @splice.contact.end { fail Refusal(:late, "its contact has ended") }
  @splice.onboard()
}

pub fn Proposal.mark_exported(edit self) {
  require @approver is not none

  @is_exported = true
}

pub spec fn Proposal.has_added_export(self, earlier: Proposal) -> Bool {
  identical(self, Proposal { ..earlier, is_exported: true })
}

pub type Stage =
  | proposed
  | reviewed
  | approved
  | exported   // The ground station may have it, and its contact is still to come.
  | expired    // Its contact began before it was approved.
  | uplinking  // It may be on board by now, and an operator has yet to say whether it is.

pub fn Proposal.stage(self, now: Time) -> Stage {
  has_begun = now >= @splice.contact.start
  if @approver is not none {
    return if has_begun { :uplinking } else if @is_exported { :exported } else { :approved }
  }

  if has_begun { :expired } else if @reviewer is none { :proposed } else { :reviewed }
}

// An edit can't recall a list that has been handed out or may be on board, and would lose the
// server's only copy of it.
pub fn Proposal.check_not_held(self, now: Time) {
  if @stage(now) is :exported | :uplinking {
    fail Refusal(:uplinking, "proposal {@number} may be on board, so send UPLOADED or CANCEL first")
  }
}
