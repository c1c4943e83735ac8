// An approved list is held from its first EXPORT or the start of its contact, until an operator
// says whether it went up.
import tasks
import server/scenarios { move_clock, set_disk_fault, wait }
import ./console {
  dated, restart_after_power_loss, send, send_after_faults, wait_for_unanswered_change,
}
import ./example { routine, schedule, storm, storm_named, with_storm_plan }
import ./release {
  add_reviewed_rival, early_switch, edits, held_refusal, late_switch, signed_report, with_release,
}

with scenarios

// ## From the first EXPORT

test "an exported list is held until it's recorded as uploaded" {
  with_release(late_switch, :exported, () => {
    if each(false, true) { restart_after_power_loss() }
    for (who, request) in edits { expect send(who, request) == held_refusal }
    expect send("pat", "STATUS").ends_with("\nplan storm pat proposal 1 exported\nOK")
    expect send("pat", "SHOW 1").starts_with("proposal 1 exported\n")
    expect send("pat", storm_named("other")) == "OK"
    expect send("olga", "UPLOADED 1").starts_with("ERR stage")

    move_clock(1h)
    expect send("pat", "STATUS").ends_with("\nplan storm pat proposal 1 uplinking\nOK")
    expect send("olga", "UPLOADED 1") == "OK"
    expect send("pat", "RUNNING").contains("storm-3")
  })
}

test "CANCEL releases an exported list" {
  with_release(late_switch, :exported, () => {
    expect send("olga", "CANCEL 1") == "canceled 1\nOK"
    expect send("olga", schedule) == "OK"
  })
}

test "an export that was refused holds nothing" {
  with_release(early_switch, :reviewed, () => {
    expect send("pat", "EXPORT 1") == "ERR stage it hasn't been approved"
    expect send("abe", "APPROVE 1") == "OK"
    expect send("olga", schedule) == "canceled 1\nOK"
  })
}

test "setting the clock back doesn't release an exported list" {
  with_release(early_switch, :approved, () => {
    move_clock(65m)
    expect send("pat", "EXPORT 1").ends_with("approver abe\nOK")
    move_clock(-65m)
    expect send("olga", schedule) == held_refusal
  })
}

// ## From the start of the contact

test "once the contact has begun, nothing is edited until an operator says what's on board" {
  with_release(early_switch, :approved, () => {
    move_clock(1h)
    (who, request) = each(edits.filter(it => it.1 != early_switch.request))
    expect send(who, request) == held_refusal
    expect send("olga", "EXPORT 1").ends_with("approver abe\nOK")
    expect send("olga", "CANCEL 1") == "canceled 1\nOK"
    expect send(who, request) == "OK"
  })
}

test "a plan whose list may be on board can't be proposed for the contact after" {
  with_storm_plan(() => {
    expect send("olga", schedule.replace("T16", "T11")) == "OK"
    early_switch.take_to(:approved)
    move_clock(1h)
    expect send("pat", dated("PROPOSE storm 11:40:00")).starts_with("ERR uplinking")
  })
}

test "a list that may be on board outlasts its contact, a restart and work on other plans" {
  with_release(early_switch, :approved, () => {
    add_reviewed_rival()
    move_clock(each(71m, 24h * 365))
    restart_after_power_loss()
    expect send("olga", "CANCEL 2") == "canceled 2\nOK"
    expect send("quinn", "DISCARD rival") == "OK"
    expect send("olga", each(routine, schedule, "DISCARD storm")).starts_with("ERR uplinking")
    expect send("olga", "SHOW 1") == signed_report("uplinking")
    expect send("olga", "UPLOADED 1") == "OK"
  })
}

// ## Races and faults

test "of an export and an edit that are sent at once, just one takes effect" {
  with_release(early_switch, :approved, () => {
    (exported, edited) = simulate(
      only: [],
      () => tasks.all(() => send("pat", "EXPORT 1"), () => send("olga", schedule)),
    )
    if exported.ends_with("approver abe\nOK") {
      expect edited == held_refusal
    } else {
      expect (exported, edited) == ("ERR canceled proposal 1 was canceled", "canceled 1\nOK")
    }
  })
}

test "an export sees an edit that's still being saved" {
  with_release(early_switch, :approved, () => {
    set_disk_fault(:slow(2s))
    (_, exported) = tasks.all(
      () => send("pat", storm),
      () => {
        wait(500ms)
        send("olga", "EXPORT 1")
      },
    )
    expect exported == "ERR canceled proposal 1 was canceled"
  })
}

test "a full disk refuses an edit and a first export, but an exported list can be had again" {
  with_release(early_switch, :approved, () => {
    set_disk_fault(:full)
    expect send("pat", storm) == "ERR unsaved nothing was changed"
    expect send("olga", "EXPORT 1") == "ERR unsaved nothing was changed"
    expect send("olga", "SHOW 1") == signed_report("approved")

    set_disk_fault(:ok)
    wait(1m)
    expect send("olga", "EXPORT 1").ends_with("approver abe\nOK")
    set_disk_fault(:full, optional: true)  // Nothing should be written.
    expect send("olga", "EXPORT 1").ends_with("approver abe\nOK")
  })
}

test "whatever fails, a list that was handed out is held" {
  set_time_limit(120s)
  with_release(early_switch, :approved, () => {
    reply = simulate(() => send("pat", "EXPORT 1"))
    wait_for_unanswered_change()
    is_held = send_after_faults(schedule).ends_with(held_refusal)
    expect is_held or not reply.contains("command")
    expect not (is_held and reply.starts_with("ERR unsaved"))
  })
}
