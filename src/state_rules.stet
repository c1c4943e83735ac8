// The rules that every change to the saved data has to follow, whichever request makes it.
part of state

pub State is saved_state.Stored {
  // This runs after every change, and nothing is saved if a rule is broken.
  fn rules(before: State, after: State, edit tx: saved_state.Tx) {
    plan_edits_cancel =
      after.plans.all_changes(before.plans, (name, _, _) => not after.proposals.has(name))
    kept_plan_edits_cancel =
      tx.keeps_rule("an edit to a plan cancels its proposal", plan_edits_cancel)
    proved require kept_plan_edits_cancel

    is_same_mission = after.missions.all_changes(before.missions, (_, _, _) => false)
      and after.contacts.all_changes(before.contacts, (_, _, _) => false)
    kept_mission_edits_cancel = tx.keeps_rule(
      "an edit to the mission or the contacts cancels every proposal",
      is_same_mission or after.proposals.size() == 0,
    )
    proved require kept_mission_edits_cancel

    edits_are_new = after.proposals.all_changes(before.proposals, (_, earlier, later) => {
      proposal = later else return true
      is_same_list =
        earlier is some(it) and it.number == proposal.number and it.splice == proposal.splice
      is_unsigned = proposal.reviewer is none and proposal.waivers.is_empty()
      is_new_number = before.last_number < proposal.number <= after.last_number
      is_same_list or (is_new_number and is_unsigned)
    })

    kept_edits_are_new =
      tx.keeps_rule("a different list has a new number, and no signatures", edits_are_new)
    proved require kept_edits_are_new

    // With the rule above, this keeps `last_number` at or over every number that was ever given,
    // so a new one can't be that of a canceled or an uploaded proposal.
    kept_numbers_rise =
      tx.keeps_rule("the last number never goes down", after.last_number >= before.last_number)
    proved require kept_numbers_rise
  }
}
