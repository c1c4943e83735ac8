// Proposing a detour, and listing its starts and returns. stranding.tests has those that strand an
// observation.
import server/scenarios { move_clock }
import ./console { dated, restart_after_power_loss, send, with_line }
import ./example {
  commands_before_contact, early_switch_report, Report, routine, storm, with_storm_plan,
}
import ./release { early_switch, full_detour, held_refusal, with_release }

with scenarios

fn propose_detour(at: Str, back: Str) -> Text {
  send("pat", dated("PROPOSE storm {at} UNTIL {back}"))
}

const detour_report = Report {
  heading: dated("switch 10:10:01\nreturn 12:10:01\nslots 9 of 12"),
  onboard: dated("""
    running 10:05:00 radio playback
    bridge 10:10:01 imager zoom_in
    running 10:20:00 sounder power_on
    replacement 10:35:00 imager close_up storm-1
    replacement 11:00:00 imager close_up storm-2
    running 11:30:00 sounder calibrate calibration
    replacement 12:00:00 imager close_up storm-3
    replacement 12:10:00 imager zoom_out
    running 12:30:00 imager full_disk disk-1230
    """),
  losses: dated("dropped 10:30:00 imager full_disk disk-1030"),
}

// ## Its proposal

test "a detour's report has its return, and the running commands that it keeps" {
  with_release(full_detour, :proposed, () => {
    expect send("rita", "SHOW 1") == "proposal 1 proposed\n{detour_report.text()}\nOK"
  })
}

test "a detour keeps the routine, and is signed, exported, held and uploaded like a switch" {
  with_release(full_detour, :approved, () => {
    restart_after_power_loss()
    signed = "reviewer rita\napprover abe"
    expect send("pat", "EXPORT 1") == "{detour_report.export()}\n{signed}\nOK"
    expect propose_detour("10:10:01", "11:00:01") == held_refusal

    move_clock(1h)
    expect send("rita", "UPLOADED 1") == "OK"
    expect send("pat", "RUNNING")
      == "{commands_before_contact}\n{detour_report.commands()}\nprotect calibration\nOK"
    expect send("pat", "SHOW 1")
      == "proposal 1 uploaded\n{detour_report.text()}\n{signed}\nuploader rita\nOK"
  })
}

test "changing a detour's return is an edit, unless it's refused" {
  with_release(full_detour, :approved, () => {
    expect propose_detour("10:10:01", "11:00:01") == "canceled 1\nproposal 2\nOK"
    shown = send("rita", "SHOW 2")
    expect shown.contains("\nslots 8 of 12\n")
    expect shown.ends_with(dated("""
      bridge 11:01:00 imager zoom_out
      running 11:30:00 sounder calibrate calibration
      running 12:30:00 imager full_disk disk-1230
      dropped 10:30:00 imager full_disk disk-1030
      missed 12:00:00 imager close_up storm-3
      OK
      """))

    for back in ["10:35:00", "10:10:01", "09:00:00"] {
      expect propose_detour("10:10:01", back) == "ERR blocked the replacement has no commands left"
    }

    expect propose_detour("10:10:00", "12:10:01") == "ERR blocked the upload hasn't ended"
    for rest in ["TILL 12:10:01", "FROM 12:10:01", "UNTIL 12:10", "UNTIL", "UNTIL 12:10:01 now"] {
      expect send("pat", dated("PROPOSE storm 10:10:01 {rest}")).starts_with("ERR usage")
    }

    expect send("quinn", full_detour.request).starts_with("ERR denied")
    expect send("rita", "SHOW 2") == shown
  })
}

test "a detour can give way to a switch, and UNTIL may be in either case" {
  with_release(full_detour, :approved, () => {
    expect early_switch.propose() == "canceled 1\nproposal 2\nOK"
    expect send("rita", "SHOW 2") == "proposal 2 proposed\n{early_switch_report.text()}\nOK"
    expect send("pat", dated("propose storm 10:10:01 until 12:10:01")).ends_with("proposal 3\nOK")
    expect send("rita", "SHOW 3") == "proposal 3 proposed\n{detour_report.text()}\nOK"
  })
}

// ## Its listings

test "MOMENTS lists the returns for a start" {
  with_storm_plan(() => {
    expect send("quinn", dated("MOMENTS storm {each("FROM", "from")} 10:10:01")) == dated("""
      contact 10:00:00 10:10:00
      return 10:35:01 bridging 2 slots 7 lost 3 protected 0
      return 11:00:01 bridging 2 slots 8 lost 2 protected 0
      return 11:30:01 bridging 2 slots 8 lost 2 protected 0
      return 12:00:01 bridging 2 slots 9 lost 1 protected 0
      return 12:10:01 bridging 1 slots 9 lost 1 protected 0
      return 12:30:01 bridging 1 slots 9 lost 1 protected 0
      possible 6
      OK
      """)
    expect send("quinn", dated("MOMENTS storm FROM 10:10:00")) == dated(
      "contact 10:00:00 10:10:00\nblocked 10:35:01 the upload hasn't ended\npossible 0\nOK"
    )
    expect send("quinn", dated("MOMENTS storm FROM 12:30:01"))
      == dated("contact 10:00:00 10:10:00\npossible 0\nOK")
  })
}

test "MOMENTS lists the starts for a return" {
  with_storm_plan(() => {
    expect send("quinn", dated("MOMENTS storm {each("UNTIL", "until")} 12:10:01")) == dated("""
      contact 10:00:00 10:10:00
      switch 10:10:01 bridging 1 slots 9 lost 1 protected 0
      switch 10:20:01 bridging 1 slots 9 lost 1 protected 0
      blocked 10:30:01 imager can't go from standby to zoomed in time
      switch 10:35:01 bridging 1 slots 9 lost 1 protected 0
      switch 11:00:01 bridging 1 slots 8 lost 2 protected 0
      switch 11:30:01 bridging 1 slots 8 lost 2 protected 0
      switch 12:00:01 bridging 1 slots 7 lost 3 protected 0
      possible 6
      OK
      """)
    expect send("quinn", dated("MOMENTS storm UNTIL 10:35:00"))
      == dated("contact 10:00:00 10:10:00\npossible 0\nOK")
    for rest in [
      "TILL 12:10:01",
      "UNTIL 12:10",
      "FROM soon",
      "FROM",
      "FROM 10:10:01 UNTIL 12:10:01",
    ] {
      expect send("quinn", dated("MOMENTS storm {rest}")).starts_with("ERR usage")
    }
  })
}

// ## Its list

fn load_with_extra_picture(at: Str) {
  expect send("rita", with_line(routine, "{at} imager full_disk extra", "11:30:00")) == "OK"
}

test "the way back has to leave time for the next running command's warm-up" {
  with_storm_plan(() => {
    load_with_extra_picture("11:06:29")
    reason = "return: imager can't go from zoomed to standby in time"
    expect propose_detour("10:10:01", "11:00:01") == "ERR blocked {reason}"
    expect send("pat", dated("MOMENTS storm FROM 10:10:01"))
      .contains(dated("blocked 11:00:01 {reason}"))

    load_with_extra_picture("11:06:30")
    expect propose_detour("10:10:01", "11:00:01") == "proposal 1\nOK"
    shown = send("rita", "SHOW 1").lines().map(line => copy line)
    expect shown.has("slots 9 of 12")
      and shown.has(dated("running 11:06:30 imager full_disk extra"))
  })
}

// Returns the report's lines about the sounder.
fn sounder_in_detour(back: Str) -> Text {
  [.., heading, "OK"] = propose_detour("10:20:01", back).lines() else panic("expected a proposal")
  shown = send("rita", heading.replace("proposal", "SHOW"))
  shown.lines().filter(line => line.contains("sounder")).join("\n")
}

test "an instrument is borrowed only if the plan has a command for it in the span" {
  with_storm_plan(() => {
    powered_on = with_line(storm, "09:00:00 sounder power_on", "10:00:00")
    expect send("pat", with_line(powered_on, "11:00:00 sounder power_off", "12:00:00")) == "OK"
    expect sounder_in_detour("11:00:00") == dated("""
      running 10:20:00 sounder power_on
      running 11:30:00 sounder calibrate calibration
      """)
    expect sounder_in_detour("11:19:59") == dated("""
      running 10:20:00 sounder power_on
      replacement 11:00:00 sounder power_off
      bridge 11:19:59 sounder power_on
      running 11:30:00 sounder calibrate calibration
      """)
    expect propose_detour("10:20:01", "11:20:00")
      == "ERR blocked return: sounder can't go from off to on in time"
    expect sounder_in_detour("12:10:01") == dated("""
      running 10:20:00 sounder power_on
      replacement 11:00:00 sounder power_off
      bridge 12:10:01 sounder power_on
      dropped 11:30:00 sounder calibrate calibration protected
      """)

    expect send("rita", "REVIEW 3") == "ERR protected the loss of calibration needs a waiver"
    expect send("rita", "WAIVE 3 calibration it can wait a day") == "OK"
    expect send("rita", "REVIEW 3") == "OK"
  })
}

test "the whole of a detour has to fit the recorder and the slots" {
  with_storm_plan(() => {
    (line, changed, reply) = each(
      ("recorder 100", "recorder 54", "ERR blocked the recorder would overfill by 1"),
      ("recorder 100", "recorder 55", "proposal 1\nOK"),
      ("slots 12", "slots 8", "ERR blocked the list would need 9 slots"),
      ("slots 12", "slots 9", "proposal 1\nOK"),
    )
    expect send("rita", routine.replace(line, changed)) == "OK"
    expect full_detour.propose() == reply
  })
}

test "a running command that the plan repeats in the span is the plan's, and isn't lost" {
  with_storm_plan(() => {
    expect propose_detour("10:10:01", "12:30:01") == "proposal 1\nOK"
    expect send("rita", "SHOW 1").ends_with(dated("""
      replacement 12:30:00 imager full_disk disk-1230
      dropped 10:30:00 imager full_disk disk-1030
      OK
      """))
  })
}
