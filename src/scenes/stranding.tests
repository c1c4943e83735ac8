// Observations that a list makes and never plays back.
import server/scenarios { move_clock }
import ./console { dated, lines_in, losses_in, restart_after_power_loss, send, with_line }
import ./example { calibration, routine, storm, with_storm_plan }
import ./release { early_switch, full_detour, late_switch }

with scenarios

// A switch before this playback drops it.
const routine_with_playback = with_line(routine, "16:05:00 radio playback", "protect")

// ## Those that a timetable would have played back

test "an observation whose playback is dropped is a loss, and needs a waiver if it's protected" {
  with_storm_plan(() => {
    expect send("rita", routine_with_playback) == "OK"
    expect late_switch.propose() == "proposal 1\nOK"
    restart_after_power_loss()
    lost: List<Text> = [
      dated("missed 10:35:00 imager close_up storm-1"),
      dated("missed 11:00:00 imager close_up storm-2"),
      dated("stranded 10:30:00 imager full_disk disk-1030"),
      "stranded {calibration} protected",
      dated("stranded 12:30:00 imager full_disk disk-1230"),
    ]
    expect losses_in(send("rita", "SHOW 1")) == lost

    expect send("rita", "REVIEW 1") == "ERR protected the loss of calibration needs a waiver"
    expect send("rita", "WAIVE 1 calibration it can wait a day") == "OK"
    expect send("rita", "REVIEW 1") == "OK"
    expect send("abe", "APPROVE 1") == "OK"
    expect losses_in(send("pat", "EXPORT 1")) == lost

    move_clock(65m)
    expect send("olga", "UPLOADED 1") == "OK"
    expect losses_in(send("pat", "SHOW 1")) == lost
  })
}

test "MOMENTS counts the stranded observations" {
  with_storm_plan(() => {
    expect send("rita", routine_with_playback) == "OK"
    expect send("pat", "MOMENTS storm")
      .contains(dated("switch 11:30:01 bridging 2 slots 9 lost 5 protected 1\n"))
  })
}

test "a short playback frees the oldest observations, and a part of one doesn't count" {
  with_storm_plan(() => {
    (size, expected) =
      each((24, "calibration disk-1230"), (25, "disk-1230"), (30, "storm-3 disk-1230"), (55, ""))
    short = "command radio short idle idle frees {size}"
    expect send("rita", routine_with_playback.replace("END", "{short}\nEND")) == "OK"
    expect send("pat", with_line(storm, "13:00:00 radio short", "END")) == "OK"
    expect late_switch.propose() == "proposal 1\nOK"
    stranded = lines_in(send("rita", "SHOW 1"), ["stranded"])
    names = stranded.filter_map(line => copy line.trim_suffix(" protected").cut_last(' ').1)
    expect names.join(" ") == expected
  })
}

test "an observation that was made before the contact can be stranded" {
  with_storm_plan(() => {
    without_playback = routine.replace(dated("10:05:00 radio playback\n"), "")
    later_playback = with_line(without_playback, "10:25:00 radio playback", "10:30:00")
    expect send("rita", later_playback) == "OK"
    expect early_switch.propose() == "proposal 1\nOK"
    expect lines_in(send("rita", "SHOW 1"), ["stranded"])
      == [dated("stranded 09:30:00 imager full_disk disk-0930")]
  })
}

// The calibration lasts from 11:30:00 to 11:35:00.
test "a playback doesn't count for an observation that's still being made" {
  with_storm_plan(() => {
    (playbacks, stranded) =
      each(("11:30:01", 1), ("11:34:59", 1), ("11:35:00", 0), ("11:30:01 11:35:00", 0))
    plan = playbacks.words().map(at => dated("{at} radio playback"))
    expect send("rita", routine_with_playback) == "OK"
    expect send("pat", "SUBMIT storm\n{plan.join("\n")}\nEND") == "OK"
    cost = "slots {6 + plan.size} lost {1 + stranded} protected {stranded}"
    expect send("pat", "MOMENTS storm").contains(dated("switch 11:30:01 bridging 2 {cost}"))

    expect late_switch.propose() == "proposal 1\nOK"
    lost: List<Text> = [
      dated("dropped 12:30:00 imager full_disk disk-1230"),
      "stranded {calibration} protected",
    ]
    expect losses_in(send("rita", "SHOW 1")) == lost[..1 + stranded]
    expect send("rita", "REVIEW 1")
      == if stranded > 0 { "ERR protected the loss of calibration needs a waiver" } else { "OK" }
  })
}

test "a command that frees 0 isn't a playback" {
  with_storm_plan(() => {
    (frees, is_stranded) = each((0, true), (1, false))
    ping = "command radio ping idle idle frees {frees}"
    expect send("rita", with_line(routine_with_playback, ping, "END")) == "OK"
    plan = dated("SUBMIT storm\n11:30:01 radio playback\n11:35:00 radio ping\nEND")
    expect send("pat", plan) == "OK"
    late_switch.take_to(:proposed)

    var lost: List<Text> = [dated("dropped 12:30:00 imager full_disk disk-1230")]
    if is_stranded { lost.push("stranded {calibration} protected") }
    expect losses_in(send("rita", "SHOW 1")) == lost
  })
}

const routine_with_short_playback = with_line(
  routine,
  "command radio short idle idle frees 45\n16:05:00 radio short\nprotect disk-1230",
  "END",
)

test "a detour can strand a running observation that comes after its return" {
  with_storm_plan(() => {
    expect send("rita", routine_with_short_playback) == "OK"
    expect send("pat", dated("MOMENTS storm FROM 10:10:01"))
      .contains(dated("return 12:10:01 bridging 1 slots 10 lost 2 protected 1"))
    expect full_detour.propose() == "proposal 1\nOK"
    expect losses_in(send("rita", "SHOW 1")) == [
      dated("dropped 10:30:00 imager full_disk disk-1030"),
      dated("stranded 12:30:00 imager full_disk disk-1230 protected"),
    ]

    expect send("rita", "REVIEW 1") == "ERR protected the loss of disk-1230 needs a waiver"
    expect send("rita", "WAIVE 1 disk-1230 the storm comes first") == "OK"
    expect send("rita", "REVIEW 1") == "OK"
  })
}

// ## Protected ones that the list adds

const protected_storm = storm.replace("END", "protect storm-3\nEND")

// The running timetable makes the calibration, and doesn't play it back either.
test "a protected observation that a switch adds is stranded if nothing plays it back" {
  with_storm_plan(() => {
    expect send("pat", protected_storm) == "OK"
    expect send("pat", "MOMENTS storm")
      .contains(dated("switch 11:30:01 bridging 2 slots 9 lost 3 protected 1"))
    expect late_switch.propose() == "proposal 1\nOK"
    expect losses_in(send("rita", "SHOW 1")) == [
      dated("missed 10:35:00 imager close_up storm-1"),
      dated("missed 11:00:00 imager close_up storm-2"),
      dated("stranded 12:00:00 imager close_up storm-3 protected"),
    ]
  })
}

test "a protected observation that a detour adds is stranded if the routine's playback runs out" {
  with_storm_plan(() => {
    (frees, plan, stranded) = each(
      (30, protected_storm, 1),
      (34, protected_storm, 1),
      (35, protected_storm, 0),
      (30, storm, 0),
    )
    expect send("rita", routine_with_playback.replace("frees 100", "frees {frees}")) == "OK"
    expect send("pat", plan) == "OK"
    expect send("pat", dated("MOMENTS storm FROM 10:10:01")).contains(
      dated("return 12:10:01 bridging 1 slots 10 lost {1 + stranded} protected {stranded}")
    )

    expect full_detour.propose() == "proposal 1\nOK"
    lost: List<Text> = [
      dated("dropped 10:30:00 imager full_disk disk-1030"),
      dated("stranded 12:00:00 imager close_up storm-3 protected"),
    ]
    expect losses_in(send("rita", "SHOW 1")) == lost[..1 + stranded]
    if stranded > 0 {
      expect send("rita", "REVIEW 1") == "ERR protected the loss of storm-3 needs a waiver"
      expect send("rita", "WAIVE 1 storm-3 it can come down tomorrow") == "OK"
    }

    expect send("rita", "REVIEW 1") == "OK"
    expect send("abe", "APPROVE 1") == "OK"
    expect losses_in(send("pat", "EXPORT 1")) == lost[..1 + stranded]
  })
}
