// Submitting and discarding a plan, and listing its moments for a switch.
import server/scenarios { move_clock }
import ./console { dated, send }
import ./example { routine, storm, storm_named, storm_timetable, with_storm_plan }

with scenarios

test "the moments come after the next contact" {
  with_storm_plan(() => {
    expect send("quinn", "MOMENTS storm") == dated("""
      contact 10:00:00 10:10:00
      switch 10:10:01 bridging 1 slots 7 lost 2 protected 1
      switch 10:20:01 bridging 2 slots 9 lost 2 protected 1
      blocked 10:30:01 imager can't go from standby to zoomed in time
      switch 10:35:01 bridging 2 slots 9 lost 2 protected 1
      switch 11:00:01 bridging 2 slots 8 lost 3 protected 1
      switch 11:30:01 bridging 2 slots 9 lost 2 protected 0
      switch 12:00:01 bridging 2 slots 8 lost 3 protected 0
      switch 12:10:01 bridging 1 slots 6 lost 3 protected 0
      possible 7
      OK
      """)

    move_clock(1h)
    expect send("quinn", "MOMENTS storm") == dated("contact 16:00:00 16:10:00\npossible 0\nOK")

    move_clock(6h)
    expect send("quinn", "MOMENTS storm") == "ERR missing no contact is still to come"
  })
}

test "a replacement has to be safe by itself, under the current model" {
  with_storm_plan(() => {
    expect send("pat", storm.replace("10:35", "10:01"))
      == "ERR invalid line 3: imager close_up comes 90 s too soon"
    expect send("pat", "SUBMIT storm\nEND") == "ERR invalid the replacement has no commands"
    expect send("pat", "PLAN storm") == "{storm_timetable}\nOK"

    expect send("olga", routine.replace("close_up", "detail")) == "OK"
    expect send("pat", "MOMENTS storm")
      == "ERR invalid line 3: the model has no command imager close_up"
  })
}

test "a replacement is read from an empty recorder, and what's recorded is counted at the switch" {
  with_storm_plan(() => {
    disks = [11, 12, 13, 14, 15].map(hour => "{hour}:00:00 imager full_disk d{hour}")
    request = dated("SUBMIT full\n08:00:00 imager power_on\n{disks.join("\n")}\nEND")
    expect send("pat", request) == "OK"
    expect send("pat", dated("PROPOSE full 10:50:00"))
      == "ERR blocked the recorder would overfill by 20"
    expect send("pat", dated("PROPOSE full 10:15:00")) == "proposal 1\nOK"
  })
}

test "only its planner edits a plan, though an operator may discard it" {
  with_storm_plan(() => {
    expect send(each("quinn", "olga"), storm) == "ERR denied that plan is pat's"
    expect send("quinn", "DISCARD storm") == "ERR denied that plan is pat's"
    expect send(each("pat", "olga"), "DISCARD storm") == "OK"
    expect send("pat", "PLAN storm") == "ERR missing there's no plan storm"
  })
}

test "each person can have twenty plans" {
  with_storm_plan(() => {
    for i in 1..20 { expect send("pat", storm_named("s{i}")) == "OK" }

    one_more = storm_named("s20")
    expect send("pat", one_more) == "ERR quota you have 20 plans already"
    expect send("pat", storm) == "OK"
    expect send("quinn", one_more) == "OK"
  })
}
