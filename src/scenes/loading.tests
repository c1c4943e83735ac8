// CONTACTS and LOAD, and the protections that a LOAD takes away. uploads.tests has the LOAD that
// follows an upload.
import server/scenarios { move_clock }
import ./console { dated, restart_after_power_loss, send, with_server }
import ./example { calibration, routine, routine_timetable, schedule, with_storm_plan }
import ./release { early_switch, late_switch }

with scenarios

// ## Contacts

test "a planner can't change the contacts" {
  with_server(() => {
    expect send("pat", schedule) == "ERR denied only an operator may do that"
    expect send("pat", "STATUS").contains("next-contact none")
  })
}

test "the contacts survive a power failure" {
  with_server(() => {
    expect send("olga", schedule) == "OK"
    restart_after_power_loss()
    expect send("pat", "status").contains(dated("next-contact 10:00:00 10:10:00"))
  })
}

test "new contacts replace all of the old ones" {
  with_server(() => {
    expect send("olga", schedule) == "OK"
    expect send("olga", dated("CONTACTS\n12:00:00 12:05:00\nEND")) == "OK"
    expect send("pat", "STATUS").contains(dated("next-contact 12:00:00 12:05:00"))
    expect send("olga", "CONTACTS\nEND") == "OK"
    expect send("pat", "STATUS").contains("next-contact none")
  })
}

// ## The running timetable

test "an operator loads the running timetable, and a wrong one changes nothing" {
  with_server(() => {
    expect send("pat", "RUNNING") == "ERR missing no timetable has been loaded"
    expect send("pat", routine) == "ERR denied only an operator may do that"
    expect send("olga", routine) == "OK"
    expect send("olga", routine.replace("08:00:00", "09:29:00"))
      == "ERR invalid line 17: imager full_disk comes 250 s too soon"

    restart_after_power_loss()
    expect send("pat", "RUNNING") == "{routine_timetable}\nOK"
  })
}

// ## Protections that a LOAD takes away

const unprotected_routine = routine.replace("protect calibration\n", "")

test "a LOAD names a protected observation that it moves or no longer protects" {
  with_server(() => {
    for _ in 0..2 { expect send("olga", routine) == "OK" }
    changed = each(unprotected_routine, routine.replace("11:30", "11:31"))
    expect send("olga", changed) == "no-longer-protected {calibration}\nOK"
  })
}

test "a LOAD names a protected observation that's under way, but not one that has ended" {
  with_server(() => {
    expect send("olga", routine) == "OK"
    (elapsed, is_named) = each((154m, true), (155m, false))  // It lasts from 11:30 to 11:35.
    move_clock(elapsed)
    reply = send("olga", unprotected_routine)
    expect reply.starts_with(if is_named { "no-longer-protected" } else { "OK" })
  })
}

test "every report says who took a protection away, and it needs no waiver" {
  with_storm_plan(() => {
    expect send("olga", unprotected_routine) == "no-longer-protected {calibration}\nOK"
    expect send("rita", unprotected_routine) == "OK"
    restart_after_power_loss()
    expect early_switch.propose() == "proposal 1\nOK"
    lines = "\ndropped {calibration}\nunprotected {calibration} by olga\n"
    expect send("rita", "SHOW 1").ends_with("{lines}OK")

    expect send("rita", "REVIEW 1") == "OK"
    expect send("abe", "APPROVE 1") == "OK"
    expect send("pat", "EXPORT 1").ends_with("{lines}reviewer rita\napprover abe\nOK")

    move_clock(3h)  // The calibration would have ended by now.
    expect send("olga", "UPLOADED 1") == "OK"
    expect send("pat", "SHOW 1").contains(lines)
  })
}

test "a report names a protected observation that a LOAD left out, until it's protected again" {
  with_storm_plan(() => {
    expect send("olga", unprotected_routine.replace("{calibration}\n", ""))
      == "no-longer-protected {calibration}\nOK"
    expect send("pat", "MOMENTS storm")
      .contains(dated("switch 11:00:01 bridging 2 slots 8 lost 2 protected 0\n"))
    expect late_switch.propose() == "proposal 1\nOK"
    expect send("rita", "SHOW 1").ends_with("\nunprotected {calibration} by olga\nOK")

    expect send("rita", routine) == "canceled 1\nOK"
    expect late_switch.propose() == "proposal 2\nOK"
    expect not send("rita", "SHOW 2").contains("unprotected")
  })
}
