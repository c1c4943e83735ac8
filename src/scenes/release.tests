// Takes a proposal of the example's plan as far through its release as a test needs.
import ./console { dated, send }
import ./example { early_switch_report, routine, schedule, storm, storm_named, with_storm_plan }

pub type Stage = proposed | reviewed | approved | exported

// A PROPOSE, and what it takes to get its list released.
pub data Release { request: Text, waived: List<Text> = [], planner: Text = "pat", number: Int = 1 }

// The early switch drops the protected calibration, and the late one comes just after it.
pub const early_switch = Release {
  request: dated("PROPOSE storm 10:20:01"),
  waived: ["calibration"],
}

pub const late_switch = Release { request: dated("PROPOSE storm 11:30:01") }
pub const full_detour = Release { request: dated("PROPOSE storm 10:10:01 UNTIL 12:10:01") }

pub fn Release.propose(self) -> Text { send(@planner, @request) }

// Proposes it. As far as the stage asks, rita then waives and reviews, abe approves and the planner
// exports.
pub fn Release.take_to(self, stage: Stage) {
  expect @propose() == "proposal {@number}\nOK"
  if stage is :proposed { return }

  for name in @waived {
    expect send("rita", "WAIVE {@number} {name} it can wait a day") == "OK"
  }

  expect send("rita", "REVIEW {@number}") == "OK"
  if stage is :reviewed { return }

  expect send("abe", "APPROVE {@number}") == "OK"
  if stage is :approved { return }

  expect send(@planner, "EXPORT {@number}").ends_with("approver abe\nOK")
}

pub fn with_release(release: Release, stage: Stage, scenario: fn()) {
  with_storm_plan(() => {
    release.take_to(stage)
    scenario()
  })
}

// Quinn's plan is a copy of Pat's, and its early switch is proposal 2.
pub fn add_reviewed_rival() {
  expect send("quinn", storm_named("rival")) == "OK"
  request = early_switch.request.replace("storm", "rival")
  Release { ..early_switch, request, planner: "quinn", number: 2 }.take_to(:reviewed)
}

// Each is who sends it, and a request that cancels the storm plan's proposal.
pub const edits: List<(Text, Text)> = [
  ("pat", storm),
  ("pat", early_switch.request),
  ("pat", "DISCARD storm"),
  ("olga", routine),
  ("olga", schedule),
]

// ## Replies

pub const held_refusal =
  "ERR uplinking proposal 1 may be on board, so send UPLOADED or CANCEL first"

// The last lines of a report on the early switch, once it's approved.
pub const signatures = """
  waiver calibration rita it can wait a day
  reviewer rita
  approver abe
  """

// SHOW's reply for the early switch at this stage, once it's approved.
pub fn signed_report(stage: Str, planner: Str = "pat") -> Text {
  "proposal 1 {stage}\n{early_switch_report.text(planner)}\n{signatures}\nOK"
}
