// Making a proposal, showing it, and canceling it by an edit.
import server/scenarios { move_clock }
import ./console { dated, restart_after_power_loss, send }
import ./example { calibration, early_switch_report, routine, schedule, storm, with_storm_plan }
import ./release { early_switch, edits, with_release }

with scenarios

test "a proposal shows the combined list and the observations lost" {
  with_release(early_switch, :proposed, () => {
    restart_after_power_loss()
    expect send("rita", "SHOW 1") == "proposal 1 proposed\n{early_switch_report.text()}\nOK"
    expect send("rita", "STATUS").ends_with("\nplan storm pat proposal 1 proposed\nOK")
    for number in [0, 2] {
      expect send("rita", "SHOW {number}") == "ERR missing there's no proposal {number}"
    }

    move_clock(1h)
    expect send("rita", "STATUS").ends_with("\nplan storm pat proposal 1 expired\nOK")
  })
}

test "a proposal is made from the latest plan and mission, for the next contact" {
  with_storm_plan(() => {
    expect send("olga", schedule.replace("T16", "T11")) == "OK"
    expect early_switch.propose() == "proposal 1\nOK"
    expect send("olga", routine.replace("slots 12", "slots 11").replace("11:30", "11:45"))
      == "canceled 1\nno-longer-protected {calibration}\nOK"
    expect send("pat", storm.replace("storm-3", "storm-4")) == "OK"

    move_clock(1h)
    expect early_switch.propose() == "ERR blocked the upload hasn't ended"
    expect send("pat", dated("PROPOSE storm 11:10:01")) == "proposal 2\nOK"
    expect send("rita", "SHOW 2") == dated("""
      proposal 2 proposed
      plan storm pat
      contact 11:00:00 11:10:00
      switch 11:10:01
      slots 5 of 11
      bridge 11:10:01 imager zoom_in
      bridge 11:10:01 sounder power_off
      replacement 12:00:00 imager close_up storm-4
      replacement 12:10:00 imager zoom_out
      replacement 12:30:00 imager full_disk disk-1230
      dropped 11:45:00 sounder calibrate calibration protected
      missed 10:35:00 imager close_up storm-1
      missed 11:00:00 imager close_up storm-2
      unprotected {calibration} by olga
      OK
      """)
  })
}

test "a list may fill the slots that were loaded, and no more" {
  with_storm_plan(() => {
    expect send("olga", routine.replace("slots 12", "slots 8")) == "OK"
    expect early_switch.propose() == "ERR blocked the list would need 9 slots"
    expect send("olga", routine.replace("slots 12", "slots 9")) == "OK"
    expect early_switch.propose() == "proposal 1\nOK"
  })
}

test "a refused edit leaves the proposal as it was" {
  with_release(early_switch, :proposed, () => {
    expect send("quinn", early_switch.request) == "ERR denied that plan is pat's"
    expect send("quinn", "CANCEL 1") == "ERR denied only an operator may do that"
    expect send("pat", dated("PROPOSE storm 10:10:00")) == "ERR blocked the upload hasn't ended"
    expect send("pat", dated("PROPOSE storm 10:32:31"))
      == "ERR blocked imager can't go from standby to zoomed in time"
    expect send("pat", "PROPOSE storm 9999-12-31T23:59:59Z")
      == "ERR blocked the replacement has no commands left"
    expect send("pat", "PROPOSE storm 10:20").starts_with("ERR usage expected a time")
    expect send("olga", "CANCEL storm") == "ERR usage expected a proposal's number"
    expect send("pat", "SUBMIT storm\nEND").starts_with("ERR invalid")
    expect send("rita", "SHOW 1") == "proposal 1 proposed\n{early_switch_report.text()}\nOK"
  })
}

test "any edit cancels a proposal" {
  with_release(early_switch, :proposed, () => {
    (who, request) = each(edits + [("olga", "CANCEL 1")])
    expect send(who, request).starts_with("canceled 1\n")
    expect send("rita", "SHOW 1") == "ERR canceled proposal 1 was canceled"
  })
}

test "a canceled proposal's number is never given again" {
  with_release(early_switch, :proposed, () => {
    expect early_switch.propose() == "canceled 1\nproposal 2\nOK"
    expect send("olga", each("CANCEL 2", routine, schedule)) == "canceled 2\nOK"
    restart_after_power_loss()
    expect early_switch.propose() == "proposal 3\nOK"
    for number in [1, 2] {
      expect send("rita", "REVIEW {number}") == "ERR canceled proposal {number} was canceled"
    }
  })
}
