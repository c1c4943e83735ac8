// Recording an upload, and the LOAD that follows it.
import tasks
import server/scenarios { move_clock }
import ../times
import ./console {
  dated, lines_in, restart_after_power_loss, send, send_after_faults, wait_for_unanswered_change,
  with_line, with_server,
}
import ./example {
  commands_before_contact, early_switch_report, load_of, near_contacts, routine, routine_timetable,
  schedule, storm, with_storm_plan,
}
import ./release {
  add_reviewed_rival, early_switch, held_refusal, late_switch, Release, signatures, with_release,
}

with scenarios

// ## UPLOADED

test "an uploaded list becomes the running timetable, and its report is kept" {
  with_release(early_switch, :approved, () => {
    add_reviewed_rival()
    expect send("olga", "UPLOADED 1").starts_with("ERR stage")
    move_clock(65m)
    expect send("olga", "UPLOADED 2").starts_with("ERR stage")
    expect send("pat", "UPLOADED 1").starts_with("ERR denied")
    expect send("olga", "UPLOADED 1") == "canceled 2\nOK"

    restart_after_power_loss()
    expect send("olga", "UPLOADED 1") == "ERR stage it has been uploaded"
    expect send("pat", "PLAN storm") == "ERR missing there's no plan storm"
    expect send("pat", "SHOW 1")
      == "proposal 1 uploaded\n{early_switch_report.text()}\n{signatures}\nuploader olga\nOK"
    expect send("pat", "RUNNING")
      == "{commands_before_contact}\n{early_switch_report.commands()}\nOK"
  })
}

test "a proposal that's made before an upload is recorded starts from the old running timetable" {
  with_storm_plan(() => {
    expect send("rita", near_contacts) == "OK"
    late_switch.take_to(:approved)
    move_clock(1m)

    expect send("pia", dated("SUBMIT calm\n17:00:00 radio playback\nEND")) == "OK"
    calm = Release { request: dated("PROPOSE calm 16:10:01"), planner: "pia", number: 2 }
    calm.take_to(:reviewed)
    expect lines_in(send("pia", "SHOW 2"), ["bridge"])
      .has(dated("bridge 16:10:01 sounder power_off"))
    expect send("abe", "APPROVE 2").starts_with("ERR conflict")

    expect send("rita", "UPLOADED 1") == "canceled 2\nOK"
    expect calm.propose() == "proposal 3\nOK"
    expect lines_in(send("pia", "SHOW 3"), ["bridge"])
      == [dated("bridge 16:10:01 imager power_off")]
  })
}

test "of an UPLOADED and a CANCEL that are sent at once, just one takes effect" {
  with_release(early_switch, :approved, () => {
    move_clock(65m)
    replies = simulate(
      only: [],
      () => tasks.all(() => send("olga", "UPLOADED 1"), () => send("abe", "CANCEL 1")),
    )
    if send("pat", "RUNNING").contains("storm-1") {
      expect replies == ("OK", "ERR stage it has been uploaded")
    } else {
      expect replies == ("ERR canceled proposal 1 was canceled", "canceled 1\nOK")
    }
  })
}

test "whatever fails, an upload is recorded whole or not at all" {
  set_time_limit(120s)
  with_release(early_switch, :approved, () => {
    move_clock(65m)
    reply = simulate(() => send("olga", "UPLOADED 1"))
    wait_for_unanswered_change()
    is_running = send_after_faults("RUNNING").contains("storm-1")
    expect send_after_faults("SHOW 1")
      .contains(if is_running { "1 uploaded" } else { "1 uplinking" })
    expect is_running or reply != "OK"
  })
}

// ## The LOAD after an upload

const stale_load = routine.replace("slots 12", "slots 14")

const stale_refusal = dated(
  "ERR conflict this leaves out 11:30:01 imager zoom_in, which is on board, so keep it or send LOAD ANYWAY"
)

fn anyway(load: Str) -> Text { load.replace("LOAD\n", "LOAD ANYWAY\n") }

fn load_of_running() -> Text { load_of(send("rita", "RUNNING").trim_suffix("\nOK")) }

// The switch at 11:30:01 is exported, in a contact from 09:01:00 that has now begun.
fn with_uplink(running: Str, scenario: fn()) {
  with_server(() => {
    expect send("rita", near_contacts) == "OK"
    expect send("rita", running) == "OK"
    expect send("pat", storm) == "OK"
    late_switch.take_to(:exported)
    move_clock(1m)
    scenario()
  })
}

fn with_upload(scenario: fn()) {
  with_uplink(routine, () => {
    expect send("rita", "UPLOADED 1") == "OK"
    scenario()
  })
}

test "a LOAD that was written before an upload doesn't erase it, unless it says ANYWAY" {
  with_uplink(routine, () => {
    for request in [stale_load, anyway(stale_load)] { expect send("rita", request) == held_refusal }
    expect send("rita", "UPLOADED 1") == "OK"
    expect send("rita", stale_load) == stale_refusal
    restart_after_power_loss()
    expect send("rita", stale_load) == stale_refusal
    expect send("rita", "RUNNING").contains(dated("11:35:00 sounder power_off"))

    expect send("pat", anyway(stale_load)) == "ERR denied only an operator may do that"
    expect send("rita", anyway(stale_load)) == "OK"
    expect send("rita", "RUNNING") == "{routine_timetable}\nOK"
  })
}

test "the LOAD after an upload may trim the past and add commands, and the next may do anything" {
  past = "2020-01-01T00:00:00Z radio playback\n"
  with_uplink(routine.replace("frees 100\n", "frees 100\n{past}"), () => {
    expect send("rita", "UPLOADED 1") == "OK"
    trimmed = load_of_running().replace(past, "")
    expect send("rita", with_line(trimmed, "16:05:00 radio playback", "protect")) == "OK"
    expect send("rita", stale_load) == "OK"
  })
}

test "an uploaded command has to keep its time, instrument, command and name, but not its model" {
  with_upload(() => {
    (written, changed, named) = each(
      ("12:00:00", "12:00:01", "12:00:00 imager close_up storm-3"),
      ("radio", "antenna", "10:05:00 radio playback"),
      ("zoom_out", "widen", "12:10:00 imager zoom_out"),
      ("storm-3", "storm-4", "12:00:00 imager close_up storm-3"),
    )
    expect send("rita", load_of_running().replace(written, changed))
      .starts_with(dated("ERR conflict this leaves out {named},"))
    expect send("rita", load_of_running().replace("lasts 60 records 10", "lasts 9 records 1"))
      == "OK"
  })
}

test "an uploaded command may be left out from the second that it's issued" {
  with_upload(() => {
    trimmed = load_of_running().replace(dated("12:30:00 imager full_disk disk-1230"), "")
    (clock, reply) = each(("12:29:59", "ERR conflict"), ("12:30:00", "OK"))
    now = times.parse(dated(clock)) else panic("expected a time")
    move_clock(Moment.from_seconds(now) - Clock.now())
    expect send("rita", trimmed).starts_with(reply)
  })
}

test "a stale LOAD gets the other refusals first, and no refusal or other request ends the check" {
  with_upload(() => {
    expect send("pat", stale_load) == "ERR denied only an operator may do that"
    for request in [stale_load, anyway(stale_load)] {
      expect send("rita", request.replace("slots 14", "slots 0")).starts_with("ERR invalid line 1:")
    }

    expect send("rita", anyway(stale_load).replace("ANYWAY", "ANYWAY now")).starts_with("ERR usage")
    expect send("rita", schedule) == "OK"
    expect send("pat", storm) == "OK"
    expect send("pat", dated("PROPOSE storm 12:10:01")) == "proposal 2\nOK"
    expect send("rita", stale_load) == stale_refusal
    expect send("rita", "REVIEW 2") == "OK"
    expect send("abe", "APPROVE 2") == "OK"

    expect send("pat", "EXPORT 2").ends_with("OK")
    expect send("rita", stale_load) == held_refusal.replace("1", "2")
    expect send("rita", "CANCEL 2") == "canceled 2\nOK"
    expect send("rita", stale_load) == stale_refusal
    expect send("rita", anyway(stale_load).replace("ANYWAY", "anyway")) == "OK"
  })
}

test "each upload starts the check on LOAD again" {
  with_upload(() => {
    expect send("rita", anyway(routine)) == "OK"
    expect send("rita", dated("CONTACTS\n09:03:00 09:04:00\nEND")) == "OK"
    expect send("pat", storm) == "OK"
    Release { ..late_switch, number: 2 }.take_to(:approved)
    move_clock(2m)
    expect send("rita", "UPLOADED 2") == "OK"
    expect send("rita", routine) == stale_refusal
  })
}

test "a stale LOAD that races with UPLOADED is refused, whichever comes first" {
  with_uplink(routine, () => {
    (uploaded, loaded) = simulate(
      only: [],
      () => tasks.all(() => send("abe", "UPLOADED 1"), () => send("rita", stale_load)),
    )
    expect uploaded == "OK" and [held_refusal, stale_refusal].has(loaded)
  })
}
