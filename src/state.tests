// These tests break each rule in `State.rules` on purpose, which the commands never do.
import ./sample { changeover, playback, satellite, step }
import ./timetable { Timetable }

fn proposal_at(number: Int, at: Time) -> Proposal {
  Proposal(number, "pat", splice.make(changeover([], [step(2000, playback)]), at))
}

// Returns whether the rules allow this edit, starting from a State with one proposal and one
// upload.
fn is_allowed(make_edit: fn(edit State) fails Refusal | Obstacle) -> Bool {
  var before = State { last_number: 1 }
  before.plans.put("storm", Plan { planner: "pat", text: "first" })
  before.proposals.put("storm", proposal_at(1, 1000))
  before.uploads.put(0, Upload { report: ["first"] })

  var after = copy before, tx = saved_state.fake_tx("", Moment.epoch())
  make_edit(edit after)
  saved_state.run_rules(before, after, edit tx)
  tx.broken_rule is none
}

test "a proposal can't outlive an edit to what it was made from" {
  edited = each("plan", "mission", "contacts")
  cancels = each(false, true)
  expect cancels == is_allowed(state => {
    match edited {
      "plan" => state.plans.put("storm", Plan { planner: "pat", text: "second" })
      "mission" => state.missions.put(mission_key, Mission {
        model: satellite,
        running: Timetable { steps: [] },
      })
      else => state.contacts.put(5, Contact { start: 5, end: 6 })
    }

    if cancels { state.proposals.clear() }
  })
}

// Replaces the proposal, and sets the last number.
fn is_allowed_proposal(proposal: Proposal, last_number: Int) -> Bool {
  is_allowed(state => {
    state.proposals.put("storm", proposal)
    state.last_number = last_number
  })
}

test "a different list can't reuse a number, or arrive already reviewed" {
  expect is_allowed_proposal(proposal_at(2, 1001), 2)
  expect not is_allowed_proposal(proposal_at(each(0, 1), 1001), each(1, 2))

  var reviewed = proposal_at(2, 1001)
  reviewed.review(User { name: "rita", is_operator: true }.as_operator(), 0)
  expect not is_allowed_proposal(reviewed, 2)
}

test "the last number can't fall behind one that has been given" {
  expect not is_allowed_proposal(proposal_at(2, 1001), 1)
  expect not is_allowed(state => {
    state.proposals.clear()
    state.last_number = 0
  })
}

test "an upload's report can't be changed or removed" {
  second = Upload { report: ["second"] }
  expect is_allowed(state => state.uploads.put(1, second))
  expect not is_allowed(state => state.uploads.put(0, second))
  expect not is_allowed(state => state.uploads.remove(0))
}
