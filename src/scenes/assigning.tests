// Handing a plan to another planner with ASSIGN. signing.tests has who may sign afterward.
import tasks
import server/scenarios { move_clock, set_disk_fault }
import ../main { run_server }
import ./console {
  expect_status, restart_after_power_loss, send, send_after_faults, wait_for_unanswered_change,
}
import ./example { early_switch_report, routine, storm, storm_named, with_storm_plan }
import ./release {
  early_switch, full_detour, held_refusal, signatures, signed_report, with_release,
}

with scenarios

// Adds plans whose names are the prefix and 1, 2 and so on.
fn submit_plans(who: Str, prefix: Str, count: Int) {
  for i in 1..=count { expect send(who, storm_named("{prefix}{i}")) == "OK" }
}

// ## What it changes

test "an assigned plan is its new planner's, and no longer the old one's" {
  with_storm_plan(() => {
    plan = send("pat", "PLAN storm")
    expect send("pat", "ASSIGN storm pia") == "OK"
    expect_status("plan storm pia")
    expect send("pat", "PLAN storm") == plan
    for request in [storm, early_switch.request, "DISCARD storm", "ASSIGN storm pat"] {
      expect send("pat", request) == "ERR denied that plan is pia's"
    }

    expect send("pia", full_detour.request) == "proposal 1\nOK"
    expect send("pia", "ASSIGN storm pat") == "OK"
    expect send("pat", "ASSIGN storm pia") == "OK"
    expect send("pia", "DISCARD storm") == "canceled 1\nOK"
  })
}

test "an assigned proposal keeps its signatures, and every report names the new planner" {
  with_release(early_switch, :reviewed, () => {
    shown = send("pat", "SHOW 1")
    expect send("abe", "ASSIGN storm pia") == "OK"
    expect send("pat", "SHOW 1") == shown.replace("\nplan storm pat\n", "\nplan storm pia\n")

    restart_after_power_loss()
    expect_status("plan storm pia proposal 1 reviewed")
    expect send("abe", "APPROVE 1") == "OK"
    expect send("abe", "EXPORT 1") == "{early_switch_report.export()}\n{signatures}\nOK"

    move_clock(65m)
    expect send("abe", "UPLOADED 1") == "OK"
    expect send("pat", "SHOW 1")
      == "proposal 1 uploaded\n{early_switch_report.text("pia")}\n{signatures}\nuploader abe\nOK"
  })
}

test "an approval outlives ASSIGN, but not the new planner's edit" {
  with_release(early_switch, :approved, () => {
    expect send("pat", "ASSIGN storm pia") == "OK"
    expect_status("plan storm pia proposal 1 approved")
    expect send("pia", storm) == "canceled 1\nOK"
    expect send("pia", early_switch.request) == "proposal 2\nOK"
    expect send("pat", "SHOW 2") == "proposal 2 proposed\n{early_switch_report.text("pia")}\nOK"
  })
}

test "an assigned plan counts toward its new planner's twenty, and not the old one's" {
  with_storm_plan(() => {
    submit_plans("pia", "a", 20)
    submit_plans("pat", "b", 19)
    expect send("pat", "ASSIGN storm pia") == "ERR quota pia has 20 plans already"
    expect send("pia", "ASSIGN a1 pia") == "OK"
    expect send("pia", "DISCARD a20") == "OK"
    expect send("pat", "ASSIGN storm pia") == "OK"
    expect send("pat", storm_named("b20")) == "OK"
    expect send("pia", storm_named("a20")) == "ERR quota you have 20 plans already"
  })
}

test "ASSIGN can name someone who isn't connected, or whose name wouldn't do for a plan" {
  tokens = "TOKENS=abe:the-secret-token-of-abe,zoë@example:the-secret-token-of-zoe"
  run_server([tokens, "--listen=127.0.0.1:8090", "--operator=abe"], autostart: true, () => {
    expect send("abe", "LOGIN the-secret-token-of-abe") == "OK abe operator"
    for request in [routine, storm, "ASSIGN storm zoë@example"] {
      expect send("abe", request) == "OK"
    }

    expect send("abe", "STATUS").ends_with("\nplan storm zoë@example\nOK")
  })
}

// ## Refusals

test "ASSIGN needs a plan, its planner or an operator, and a person's exact name" {
  with_storm_plan(() => {
    for request in ["ASSIGN storm", "ASSIGN storm pia now", "ASSIGN st/orm nobody"] {
      expect send("pat", request).starts_with("ERR usage")
    }

    for who in ["pat", "pia"] {
      expect send(who, "ASSIGN gale pia") == "ERR missing there's no plan gale"
    }

    for person in ["nobody", "Pia", "\u{1b}[2J", "the-secret-token-of-pia"] {
      expect send("pat", "ASSIGN storm {person}") == "ERR missing there's no such person"
    }

    for person in ["pia", "nobody", "pat"] {
      expect send("pia", "ASSIGN storm {person}") == "ERR denied that plan is pat's"
    }

    expect_status("plan storm pat")
    expect send("pat", "assign storm pia") == "OK"
  })
}

test "a plan whose list is held can't change hands" {
  with_release(early_switch, :approved, () => {
    stage = each("exported", "uplinking")
    if stage == "exported" {
      expect send("abe", "EXPORT 1").ends_with("OK")
    } else {
      move_clock(1h)
    }

    expect send("pat", "ASSIGN storm pia") == held_refusal
    expect send("pat", "ASSIGN storm pat") == "OK"
    expect_status("plan storm pat proposal 1 {stage}")
    expect send("abe", "CANCEL 1") == "canceled 1\nOK"
    expect send("pat", "ASSIGN storm pia") == "OK"
  })
}

test "a plan can't go to someone who has signed its proposal, until that's canceled" {
  with_release(early_switch, :approved, () => {
    signer = each("rita", "abe")
    expect send(each("pat", "rita"), "ASSIGN storm {signer}")
      == "ERR denied {signer} has signed proposal 1, so can't be its planner"
    expect send("pat", "SHOW 1") == signed_report("approved")
    expect send(signer, "CANCEL 1") == "canceled 1\nOK"
    expect send("pat", "ASSIGN storm {signer}") == "OK"
  })
}

test "ASSIGN refuses for a held list before a full quota, and for that before a signer" {
  with_release(early_switch, :approved, () => {
    submit_plans("rita", "a", 20)
    expect send("pat", "ASSIGN storm rita") == "ERR quota rita has 20 plans already"
    expect send("pat", "EXPORT 1").ends_with("OK")
    expect send("pat", "ASSIGN storm rita") == held_refusal
  })
}

// ## Races and faults

test "of an approval and an ASSIGN to the approver that are sent at once, just one takes effect" {
  with_release(early_switch, :reviewed, () => {
    replies = simulate(
      only: [],
      () => tasks.all(() => send("abe", "APPROVE 1"), () => send("pat", "ASSIGN storm abe")),
    )
    if replies.0 == "OK" {
      expect replies.1 == "ERR denied abe has signed proposal 1, so can't be its planner"
      expect_status("plan storm pat proposal 1 approved")
    } else {
      expect replies == ("ERR denied you can't sign for your own plan", "OK")
      expect_status("plan storm abe proposal 1 reviewed")
    }
  })
}

test "of two ASSIGNs and a SUBMIT that race for someone's last place, just one gets it" {
  with_storm_plan(() => {
    submit_plans("pia", "a", 19)
    submit_plans("quinn", "b", 1)
    requests: List<(Text, Text)> = [
      ("pat", "ASSIGN storm pia"),
      ("quinn", "ASSIGN b1 pia"),
      ("pia", storm_named("a20")),
    ]
    replies = simulate(only: [], () => tasks.map(requests, ((who, request)) => send(who, request)))
    expect replies.count(reply => reply == "OK") == 1
    expect replies.count(reply => reply.starts_with("ERR quota")) == 2
    expect send("pat", "STATUS").count(" pia\n") == 20
  })
}

test "a full disk refuses ASSIGN, unless there's nothing to change" {
  with_release(early_switch, :reviewed, () => {
    set_disk_fault(:full)
    expect send("pat", "ASSIGN storm pat") == "OK"
    expect send("pat", "ASSIGN storm pia") == "ERR unsaved nothing was changed"
    expect_status("plan storm pat proposal 1 reviewed")
  })
}

test "whatever fails, a plan and its proposal change hands together" {
  set_time_limit(120s)
  with_release(early_switch, :approved, () => {
    reply = simulate(() => send("pat", "ASSIGN storm pia"))
    wait_for_unanswered_change()
    planner = if send_after_faults("STATUS").contains("plan storm pia") { "pia" } else { "pat" }
    expect send_after_faults("SHOW 1").ends_with(signed_report("approved", planner))
    expect planner == "pia" or reply != "OK"
    expect not (planner == "pia" and reply.starts_with("ERR unsaved"))
  })
}
