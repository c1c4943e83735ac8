import ./sample { changeover, picture, playback, power_off, power_on, satellite, step }

fn switch(lists: Changeover, at: Time) -> Handover {
  var sweep = Sweep(lists)
  sweep.switch_at(at)
}

test "a switch comes after the upload, and before the replacement has run out" {
  lists = changeover([], [step(2000, playback)])
  expect switch(lists, 999) fails :before_upload
  expect switch(lists, each(1000, 2000)) == Handover { bridging: [], slots: 1 }
  expect switch(lists, 2001) fails :after_replacement
}

test "a bridge makes up for a command that the replacement has missed, if there's time to warm up" {
  lists = changeover([], [step(0, power_on), picture(1200, "storm")])
  expect switch(lists, 1090).bridging == [step(1090, power_on)]
  expect switch(lists, 1091) fails :instrument("imager", "off", "on")
}

test "an instrument with no commands left is put as the replacement leaves it" {
  unmentioned = changeover([step(0, power_on)], [step(2000, playback)])
  expect switch(unmentioned, 1000).bridging == [step(1000, power_off)]

  left_on = changeover([], [step(0, power_on), step(2000, playback)])
  expect switch(left_on, 1000).bridging == [step(1000, power_on)]
}

test "an observation that's under way is never cut short" {
  lists =
    changeover([step(0, power_on), picture(990, "a")], [step(0, power_on), step(1009, power_off)])
  expect switch(lists, 1000) fails :instrument("imager", "on", "on")
}

test "the replacement's pictures have to fit beside those that are already recorded" {
  running: List<Step> = [step(0, power_on), picture(500, "a"), step(1100, playback)]
  lists = changeover(running, [step(0, power_on), picture(1200, "b"), picture(1300, "c")])
  expect switch(lists, 1100) fails :recorder(20)
  expect switch(lists, 1101).slots == 3
}

test "slots are needed for bridges, and for commands from the start of the contact" {
  lists =
    changeover([step(899, playback), step(900, playback)], [step(0, power_on), picture(1200, "a")])
  expect switch(Changeover { ..lists, model: Model { ..satellite, slots: 3 } }, 1000).slots == 3
  expect switch(Changeover { ..lists, model: Model { ..satellite, slots: 2 } }, 1000) fails :slots(
    3
  )
}
