import ./sample { changeover_of, picture, playback, power_on, step }
import ./staff { User }

fn operator(name: Text) -> Operator { User { name, is_operator: true }.as_operator() }

// Pat's proposal of Quinn's commands loses the protected observations a and b. Its contact begins
// at time 900.
fn costly_proposal() -> Proposal {
  var changeover = changeover_of(
    [step(0, power_on), picture(1100, "a")],
    [step(0, power_on), picture(500, "b"), step(2000, playback)],
  )
  changeover.running.protected.add("a")
  changeover.replacement.protected.add("b")
  Proposal(1, "pat", "quinn", splice.make(changeover, 1000), [])
}

fn waived_proposal() -> Proposal {
  var proposal = costly_proposal()
  for name in ["a", "b"] {
    proposal.waive(operator("rita"), name, "the storm comes first", 0)
  }

  proposal
}

test "a review waits for a waiver of each protected loss" {
  var proposal = costly_proposal()
  expect proposal.waive(operator("pat"), "a", "it's mine", 0) fails Refusal { code: :denied, .. }
  expect proposal.waive(operator("rita"), "c", "a typo", 0) fails Refusal { code: :missing, .. }
  for name in ["a", "b"] {
    expect proposal.review(operator("rita"), 0) fails Refusal { code: :protected, .. }
    proposal.waive(operator("rita"), name, "the storm comes first", 0)
  }

  proposal.review(operator("rita"), 0)
  expect proposal.waive(operator("abe"), "a", "a new reason", 0) fails Refusal {
    code: :missing,
    ..,
  }
}

test "the planner, the reviewer and the approver are three people" {
  var proposal = waived_proposal()
  expect proposal.approve(operator("abe"), 0) fails Refusal { code: :stage, .. }
  expect proposal.review(operator("pat"), 0) fails Refusal { code: :denied, .. }
  proposal.review(operator("rita"), 0)
  expect proposal.review(operator("abe"), 0) fails Refusal { code: :stage, .. }
  expect proposal.approve(operator(each("pat", "rita")), 0) fails Refusal { code: :denied, .. }
  proposal.approve(operator("abe"), 0)
  expect proposal.approve(operator("olga"), 0) fails Refusal { code: :stage, .. }
}

test "nothing is signed once the contact has begun" {
  var proposal = waived_proposal()
  expect proposal.stage(899) is :proposed and proposal.stage(900) is :expired
  expect proposal.review(operator("rita"), 900) fails Refusal { code: :late, .. }
  proposal.review(operator("rita"), 899)
  expect proposal.stage(899) is :reviewed and proposal.stage(900) is :expired
  expect proposal.approve(operator("abe"), 900) fails Refusal { code: :late, .. }
  proposal.approve(operator("abe"), 899)
  expect proposal.stage(899) is :approved and proposal.stage(900) is :uplinking
}

test "a proposal can't be assigned to anyone who has signed it" {
  var proposal = waived_proposal()
  proposal.review(operator("olga"), 0)
  proposal.approve(operator("abe"), 0)
  expect proposal.assign(each("rita", "olga", "abe")) fails Refusal { code: :denied, .. }
  proposal.assign("pia")
  expect proposal.planner == "pia" and proposal.stage(0) is :approved
}

test "its author, its proposer and its new planner can't sign, however often it changes hands" {
  var proposal = costly_proposal()
  for name in ["rita", "pat", "quinn", "abe", "pia"] { proposal.assign(name) }
  barred = operator(each("quinn", "pat", "pia"))

  expect proposal.waive(barred, "a", "it's mine", 0) fails Refusal { code: :denied, .. }
  for name in ["a", "b"] {
    proposal.waive(operator("rita"), name, "the storm comes first", 0)
  }

  expect proposal.review(barred, 0) fails Refusal { code: :denied, .. }
  proposal.review(operator("rita"), 0)
  expect proposal.approve(barred, 0) fails Refusal { code: :denied, .. }
  proposal.approve(operator("abe"), 0)
}
