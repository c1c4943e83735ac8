// The observations that a plan protects for itself.
import server/scenarios { move_clock }
import ./console { dated, losses_in, restart_after_power_loss, send }
import ./example { storm, with_storm_plan }
import ./release { late_switch }

with scenarios

// Pat protects two close-ups. The switch comes too late for the first, and strands the second.
fn with_protected_close_ups(scenario: fn()) {
  with_storm_plan(() => {
    expect send("pat", storm.replace("END", "protect storm-1\nprotect storm-3\nEND")) == "OK"
    restart_after_power_loss()
    expect late_switch.propose() == "proposal 1\nOK"
    scenario()
  })
}

fn waive_and_approve_close_ups() {
  expect send("rita", "WAIVE 1 storm-1 it's too late for that one") == "OK"
  expect send("rita", "WAIVE 1 storm-3 it can come down tomorrow") == "OK"
  expect send("rita", "REVIEW 1") == "OK"
  expect send("abe", "APPROVE 1") == "OK"
}

test "an observation that the planner protects isn't lost without a waiver" {
  with_protected_close_ups(() => {
    expect send("quinn", "PLAN storm").ends_with("\nprotect storm-1\nprotect storm-3\nOK")
    expect send("quinn", "MOMENTS storm")
      .contains(dated("switch 11:30:01 bridging 2 slots 9 lost 3 protected 2\n"))
    expect send("rita", "REVIEW 1") == "ERR protected the loss of storm-1 needs a waiver"
    waive_and_approve_close_ups()
  })
}

test "every report lists the replacement's missed observations, protected or not" {
  with_protected_close_ups(() => {
    lost: List<Text> = [
      dated("missed 10:35:00 imager close_up storm-1 protected"),
      dated("missed 11:00:00 imager close_up storm-2"),
      dated("stranded 12:00:00 imager close_up storm-3 protected"),
    ]
    expect losses_in(send("quinn", "SHOW 1")) == lost

    waive_and_approve_close_ups()
    expect losses_in(send("quinn", "EXPORT 1")) == lost

    move_clock(65m)
    expect send("olga", "UPLOADED 1") == "OK"
    expect losses_in(send("quinn", "SHOW 1")) == lost
  })
}

test "after an upload, what either timetable protected is protected from the next plan" {
  with_protected_close_ups(() => {
    waive_and_approve_close_ups()
    move_clock(65m)
    expect send("olga", "UPLOADED 1") == "OK"
    restart_after_power_loss()
    expect send("pat", "RUNNING").ends_with("\nprotect calibration\nprotect storm-3\nOK")

    expect send("olga", dated("CONTACTS\n11:40:00 11:45:00\nEND")) == "OK"
    expect send("quinn", dated("SUBMIT calm\n13:00:00 radio playback\nEND")) == "OK"
    expect send("quinn", dated("PROPOSE calm 11:50:00")) == "proposal 2\nOK"
    expect send("rita", "REVIEW 2") == "ERR protected the loss of storm-3 needs a waiver"
  })
}
