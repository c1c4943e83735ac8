import ./sample { changeover_of, picture, playback, power_off, power_on, step }

fn lost_names(splice: Splice) -> List<Text> {
  splice.lost().map(loss => "{loss.kind} {loss.step.observation else ""} {loss.is_protected}")
}

test "the combined list is the running one, then the bridges, then the replacement" {
  changeover = changeover_of(
    [step(0, power_on), picture(500, "past"), step(999, power_off), step(1500, power_on)],
    [step(0, power_on), step(1001, playback), picture(1200, "storm")],
  )
  splice = make(changeover, 1000)
  expect splice.onboard()
    == [step(999, power_off), step(1001, playback), step(1004, power_on), picture(1200, "storm")]
  expect splice.combined.steps == changeover.running.steps[..2] + splice.onboard()
  expect splice.lost() == []
}

test "an observation is lost unless the same one is made at the same time" {
  var changeover = changeover_of(
    [step(0, power_on), picture(1100, "both"), step(1150, playback), picture(1200, "moved")],
    [
      step(0, power_on),
      picture(500, "late"),
      step(600, playback),
      picture(1100, "both"),
      picture(1201, "moved"),
    ],
  )
  changeover.running.protected.add("moved")
  expect lost_names(make(changeover, each(1000, 1101)))
    == ["dropped moved true", "missed late false", "stranded both false", "stranded moved true"]
  expect lost_names(make(changeover, 1200))
    == ["dropped moved true", "missed late false", "stranded moved true"]
}

test "a replacement can't take an observation's protection away" {
  steps: List<Step> = [step(0, power_on), picture(1100, "a"), picture(1200, "b")]
  var changeover = changeover_of(steps, steps)
  changeover.running.protected.add("b")
  changeover.replacement.protected.add("a")
  expect make(changeover, 1150).combined.protected == Set.of<Text>(["a", "b"])
}

test "within a second, a detour has the running commands, then the bridges, then the replacement's" {
  beep = model.Command { instrument: "beacon", name: "beep", from: "idle", to: "idle" }
  var changeover = changeover_of(
    [step(1000, beep), step(1300, beep)],
    [step(0, power_on), step(1000, playback), picture(1200, "storm"), step(1300, playback)],
  )
  changeover.model.first_states["beacon"] = "idle"
  expect make(changeover, 1000, 1300).combined.steps == [
    step(1000, beep),
    step(1000, power_on),
    step(1000, playback),
    picture(1200, "storm"),
    step(1300, beep),
    step(1300, power_off),
  ]
}
