import ./model { Model }
import ./sample { changeover_of, picture, playback, power_off, power_on, satellite, step }

fn switch_at(changeover: Changeover, at: Time) -> Switch {
  var sweep = Sweep(changeover)
  sweep.switch_at(at)
}

test "a switch comes after the upload, and before the replacement has run out" {
  changeover = changeover_of([], [step(2000, playback)])
  expect switch_at(changeover, 999) fails :before_upload
  expect switch_at(changeover, each(1000, 2000)) == Switch { bridging: [], slots: 1, left: 0 }
  expect switch_at(changeover, 2001) fails :after_replacement
}

test "a bridge makes up for a command that the replacement has missed, if there's time to warm up" {
  changeover = changeover_of([], [step(0, power_on), picture(1200, "storm")])
  expect switch_at(changeover, 1090).bridging == [step(1090, power_on)]
  expect switch_at(changeover, 1091) fails :instrument("imager", "off", "on")
}

test "an instrument with no commands left is put as the replacement leaves it" {
  unmentioned = changeover_of([step(0, power_on)], [step(2000, playback)])
  expect switch_at(unmentioned, 1000).bridging == [step(1000, power_off)]

  left_on = changeover_of([], [step(0, power_on), step(2000, playback)])
  expect switch_at(left_on, 1000).bridging == [step(1000, power_on)]
}

test "an observation that's under way is never cut short" {
  changeover = changeover_of(
    [step(0, power_on), picture(990, "a")],
    [step(0, power_on), step(1009, power_off)],
  )
  expect switch_at(changeover, 1000) fails :instrument("imager", "on", "on")
}

test "the replacement's pictures have to fit beside those that are already recorded" {
  running: List<Step> = [step(0, power_on), picture(500, "a"), step(1100, playback)]
  changeover = changeover_of(running, [step(0, power_on), picture(1200, "b"), picture(1300, "c")])
  expect switch_at(changeover, 1100) fails :recorder(20)
  expect switch_at(changeover, 1101) == Switch { bridging: [], slots: 3, left: 80 }
}

test "slots are needed for bridges, and for commands from the start of the contact" {
  changeover = changeover_of(
    [step(899, playback), step(900, playback)],
    [step(0, power_on), picture(1200, "a")],
  )
  expect switch_at(Changeover { ..changeover, model: Model { ..satellite, slots: 3 } }, 1000).slots
    == 3
  expect switch_at(
    Changeover { ..changeover, model: Model { ..satellite, slots: 2 } },
    1000,
  ) fails :slots(3)
}
