// Waivers, reviews and approvals.
import tasks
import server/scenarios { move_clock, set_disk_fault }
import ./console {
  dated, losses_in, restart_after_power_loss, send, send_after_faults, wait_for_unanswered_change,
  with_line, with_server,
}
import ./example {
  calibration, early_switch_report, near_contacts, routine, schedule, storm, storm_named,
  with_storm_plan,
}
import ./release {
  add_reviewed_rival, early_switch, edits, late_switch, signatures, signed_report, with_release,
}

with scenarios

// ## The release

test "a list is released after a waiver, a review and a separate approval" {
  with_release(early_switch, :proposed, () => {
    for request in ["WAIVE 1 calibration why not", "REVIEW 1", "APPROVE 1"] {
      expect send("quinn", request) == "ERR denied only an operator may do that"
    }

    expect send("rita", "REVIEW 1") == "ERR protected the loss of calibration needs a waiver"
    expect send("rita", "WAIVE 1 calibration").starts_with("ERR usage")
    expect send("rita", "WAIVE 1 calibration \u{1b}[2J")
      == "ERR usage a reason can't have control characters"
    expect send("rita", "WAIVE 1 calibration it can wait a day") == "OK"
    expect send("abe", "APPROVE 1") == "ERR stage it hasn't been reviewed"
    expect send("rita", "REVIEW 1") == "OK"
    expect send("olga", "EXPORT 1") == "ERR stage it hasn't been approved"
    expect send("rita", "APPROVE 1") == "ERR denied its reviewer can't approve it"
    expect send("abe", "APPROVE 1") == "OK"

    restart_after_power_loss()
    expect send("olga", "SHOW 1") == signed_report("approved")
    expect send("olga", "EXPORT 1") == dated("""
      contact 10:00:00 10:10:00
      command 10:05:00 radio playback
      command 10:20:00 sounder power_on
      command 10:20:01 imager zoom_in
      command 10:20:01 sounder power_off
      command 10:35:00 imager close_up storm-1
      command 11:00:00 imager close_up storm-2
      command 12:00:00 imager close_up storm-3
      command 12:10:00 imager zoom_out
      command 12:30:00 imager full_disk disk-1230
      dropped 10:30:00 imager full_disk disk-1030
      dropped {calibration} protected
      {signatures}
      OK
      """)

    move_clock(71m)
    expect send("olga", "EXPORT 1") == "ERR late its contact has ended"
  })
}

test "one waiver covers two losses of the same name" {
  with_storm_plan(() => {
    expect send("rita", with_line(routine, "protect disk-1230", "END")) == "OK"
    expect send("pat", storm.replace("12:30:00", "12:40:00")) == "OK"
    late_switch.take_to(:proposed)
    expect losses_in(send("rita", "SHOW 1")) == [
      dated("dropped 12:30:00 imager full_disk disk-1230 protected"),
      dated("missed 10:35:00 imager close_up storm-1"),
      dated("missed 11:00:00 imager close_up storm-2"),
      dated("stranded 12:40:00 imager full_disk disk-1230 protected"),
    ]

    expect send("rita", "REVIEW 1") == "ERR protected the loss of disk-1230 needs a waiver"
    expect send("rita", "WAIVE 1 disk-1230 moved") == "OK"
    expect send("rita", "WAIVE 1 disk-1230 moved")
      == "ERR missing no loss of disk-1230 needs a waiver"
    expect send("rita", "REVIEW 1") == "OK"
  })
}

test "an expired proposal can't be signed, and holds nothing" {
  with_storm_plan(() => {
    expect send("rita", near_contacts) == "OK"
    early_switch.take_to(:proposed)
    move_clock(1m)
    expect send("rita", "SHOW 1").starts_with("proposal 1 expired\n")
    for request in ["WAIVE 1 calibration ok", "REVIEW 1", "APPROVE 1"] {
      expect send("rita", request) == "ERR late its contact has begun"
    }

    expect send("rita", "UPLOADED 1").starts_with("ERR stage")
    expect send("pat", "DISCARD storm") == "canceled 1\nOK"
  })
}

// ## Who may not sign

test "an operator can't sign for their own plan, or propose another's" {
  with_storm_plan(() => {
    expect send("olga", early_switch.request) == "ERR denied that plan is pat's"
    expect send("olga", storm_named("own")) == "OK"
    expect send("olga", early_switch.request.replace("storm", "own")) == "proposal 1\nOK"
    steps = [("rita", "WAIVE 1 calibration why not"), ("rita", "REVIEW 1"), ("abe", "APPROVE 1")]
    for (signer, request) in steps {
      expect send("olga", request) == "ERR denied you can't sign for your own plan"
      expect send(signer, request) == "OK"
    }
  })
}

test "an operator can't sign their own proposal by handing its plan over" {
  with_storm_plan(() => {
    expect send("olga", "ASSIGN storm olga") == "OK"
    expect send("olga", early_switch.request) == "proposal 1\nOK"
    expect send("olga", "ASSIGN storm pia") == "OK"
    restart_after_power_loss()
    steps = [("rita", "WAIVE 1 calibration why not"), ("rita", "REVIEW 1"), ("abe", "APPROVE 1")]
    for (signer, request) in steps {
      expect send("olga", request) == "ERR denied you can't sign for your own proposal"
      expect send(signer, request) == "OK"
    }

    expect send("pia", early_switch.request) == "canceled 1\nproposal 2\nOK"
    expect send("olga", "WAIVE 2 calibration it's pia's proposal") == "OK"
  })
}

const author_refusal = "ERR denied you can't sign for commands that you submitted"

test "an operator can't sign for commands that she submitted, until someone else has" {
  with_server(() => {
    for request in [schedule, routine] { expect send("rita", request) == "OK" }
    for request in [storm, "ASSIGN storm pia"] { expect send("olga", request) == "OK" }
    expect send("pia", early_switch.request) == "proposal 1\nOK"
    expect send("olga", "WAIVE 1 calibration mine") == author_refusal
    expect send("rita", "WAIVE 1 calibration it can wait a day") == "OK"
    expect send("olga", "REVIEW 1") == author_refusal
    restart_after_power_loss()
    expect send("olga", "REVIEW 1") == author_refusal
    expect send("rita", "REVIEW 1") == "OK"
    expect send("olga", "APPROVE 1") == author_refusal
    expect send("abe", "APPROVE 1") == "OK"

    expect send("pia", storm) == "canceled 1\nOK"
    expect send("pia", early_switch.request) == "proposal 2\nOK"
    for request in ["WAIVE 2 calibration fine", "REVIEW 2"] { expect send("olga", request) == "OK" }
  })
}

test "an operator can't sign for a plan that she took, submitted again and gave back" {
  with_storm_plan(() => {
    rewritten = storm.replace(dated("11:00:00 imager close_up storm-2"), "")
    for request in ["ASSIGN storm rita", rewritten, "ASSIGN storm pat"] {
      expect send("rita", request) == "OK"
    }

    expect late_switch.propose() == "proposal 1\nOK"
    expect send("rita", "REVIEW 1") == author_refusal
    expect send("olga", "REVIEW 1") == "OK"
    expect send("abe", "APPROVE 1") == "OK"
  })
}

// ## Edits, races and faults

test "any edit cancels an approval, and the next proposal starts with no signatures" {
  with_release(early_switch, :approved, () => {
    (who, request) = each(edits)
    expect send(who, request).starts_with("canceled 1\n")
    for verb in ["EXPORT", "APPROVE"] {
      expect send("olga", "{verb} 1") == "ERR canceled proposal 1 was canceled"
    }

    expect send("pat", storm).ends_with("OK")
    [heading, _] = early_switch.propose().lines() else panic("expected a number and OK")
    expect send("olga", heading.replace("proposal", "SHOW"))
      == "{heading} proposed\n{early_switch_report.text()}\nOK"
  })
}

test "of two proposals that are approved at once, only one is" {
  with_release(early_switch, :reviewed, () => {
    add_reviewed_rival()
    (first, second) = simulate(
      only: [],
      () => tasks.all(() => send("abe", "APPROVE 1"), () => send("olga", "APPROVE 2")),
    )
    winner = if first == "OK" { 1 } else { 2 }
    expect [first, second].sorted()
      == ["ERR conflict proposal {winner} is approved, so upload or cancel it first", "OK"]
  })
}

test "an approval that races with an edit doesn't survive it" {
  with_release(early_switch, :reviewed, () => {
    (_, edited) =
      simulate(only: [], () => tasks.all(() => send("abe", "APPROVE 1"), () => send("pat", storm)))
    expect edited == "canceled 1\nOK"
    expect send("olga", "EXPORT 1") == "ERR canceled proposal 1 was canceled"
  })
}

test "a change whose sync fails is never said to have changed nothing" {
  with_release(early_switch, :approved, () => {
    set_disk_fault(:error)
    expect send("pat", storm) == "ERR uncertain the change may have been saved"
  })
}

test "whatever fails, an edited plan never keeps its approval" {
  set_time_limit(120s)
  with_release(early_switch, :approved, () => {
    reply = simulate(() => send("pat", storm.replace("storm-3", "storm-4")))
    wait_for_unanswered_change()
    is_edited = send_after_faults("PLAN storm").contains("storm-4")
    expect send_after_faults("EXPORT 1")
      .ends_with(if is_edited { "was canceled" } else { "approver abe\nOK" })
    expect is_edited or not reply.ends_with("OK")
    expect not (is_edited and reply.starts_with("ERR unsaved"))
  })
}
