import ./model { Command }
import ./sample { changeover_of, picture, playback, power_off, power_on, step }

fn detour(changeover: Changeover, at: Time, back: Time) -> Detour {
  var search = Search(changeover)
  search.detour_in(Span { at, back })
}

fn bridges(changeover: Changeover, at: Time, back: Time) -> List<Step> {
  detour(changeover, at, back).bridging.map(move => move.step(changeover.model))
}

test "a detour starts after the upload, and has one of the replacement's commands in its span" {
  changeover = changeover_of([], [step(2000, playback)])
  expect detour(changeover, 999, 2001) fails :before_upload
  expect detour(changeover, each(1000, 2000), 2001).slots == 1
  expect detour(changeover, 1000, each(0, 1000, 2000)) fails :after_replacement
  expect detour(changeover, 2001, 3000) fails :after_replacement
}

test "only a borrowed instrument is bridged, and it ends as the running timetable leaves it" {
  changeover = changeover_of([], [step(0, power_on), step(1100, playback), picture(1200, "storm")])
  expect bridges(changeover, 1000, 1200) == []
  expect bridges(changeover, 1000, 1201) == [step(1000, power_on), step(1220, power_off)]
  expect bridges(changeover, 1000, 1300) == [step(1000, power_on), step(1300, power_off)]
}

test "a detour can return at the last second that there is, unless it needs a bridge then" {
  changeover = changeover_of([], [step(1100, power_on)])
  expect bridges(changeover, 1000, times.last_time - 5) == [step(times.last_time - 5, power_off)]
  expect detour(changeover, 1000, times.last_time) fails :way_back("imager", "on", "off")
  expect bridges(changeover_of([], [step(1100, playback)]), 1000, times.last_time) == []
}

test "the way out has to suit only the commands in the span" {
  glance = step(1050, Command { ..power_off, to: "on" })
  changeover = changeover_of([], [step(0, power_on), glance, picture(1100, "storm")])
  expect detour(changeover, 1000, 1100).slots == 3
  expect detour(changeover, 1000, 1101) fails :instrument("imager", "off", "on")
}

test "a running command's warm-up can count from the way out" {
  glance = step(1050, Command { ..power_off, to: "on" })
  changeover =
    changeover_of([step(1005, power_on), picture(1115, "routine")], [step(0, power_on), glance])
  expect bridges(changeover, 1005, 1100) == [step(1005, power_on)]

  slow = Command { ..power_on, lasts: 11 }
  slower = Changeover { ..changeover, model: model.Model { ..changeover.model, commands: [slow] } }
  expect detour(slower, 1005, 1100) fails :way_back("imager", "on", "on")
  expect Obstacle.way_back("imager", "on", "on").text() == "return: imager isn't ready in time"
}

test "every way out is tried before any way back" {
  stow = Command { instrument: "radio", name: "stow", from: "idle", to: "stowed" }
  changeover = changeover_of(
    [step(0, power_on), step(999, stow), picture(1110, "routine")],
    [step(0, power_on), step(1050, power_off), step(1100, playback)],
  )
  expect detour(changeover, 1000, 1100) fails :way_back("imager", "off", "on")
  expect detour(changeover, 1000, 1101) fails :instrument("radio", "stowed", "idle")
}

test "the recorder has to have room for the running pictures after the return" {
  running: List<Step> = [step(0, power_on), picture(1500, "a"), picture(1600, "b")]
  changeover = changeover_of(running, [step(0, power_on), picture(1200, "c"), picture(1300, "d")])
  expect detour(changeover, 1000, 1400) fails :recorder(60)
  expect detour(changeover, 1000, 1300) fails :recorder(20)
  expect detour(changeover, 1000, 1601).left == 80
}

test "a running playback comes before the replacement's picture in the same second" {
  past: List<Step> = [step(0, power_on), picture(200, "a"), picture(300, "b")]
  storm: List<Step> = [step(0, power_on), picture(1200, "storm")]
  expect detour(changeover_of(past + [step(1200, playback)], storm), 1000, 1300).left == 60
  expect detour(changeover_of(past + [step(1201, playback)], storm), 1000, 1300) fails :recorder(20)
}
