import ./sample { picture, playback, power_off, power_on, satellite, step }

fn fault_in(steps: [Step]) -> Fault? {
  _ = follow(satellite, steps) catch problem { return problem.fault }
  none
}

test "a command needs its instrument in the right state" {
  expect fault_in([picture(500, "a")]) == :wrong_state("off")
  expect fault_in([step(0, power_on), step(50, power_on)]) == :wrong_state("on")
  expect fault_in([step(0, Command { ..power_on, instrument: "radar" })]) == :no_instrument
}

test "a warm-up counts from the end of the command that changed the state" {
  expect fault_in([step(0, power_on), picture(109, "a")]) == :too_soon(1)
  expect fault_in([step(0, power_on), picture(110, "a"), picture(130, "b")]) is none

  cycled = [step(0, power_on), step(200, power_off), step(205, power_on), picture(215, "a")]
  expect fault_in(cycled) == :too_soon(100)
}

test "a busy instrument takes no command, but another one does" {
  expect fault_in([step(0, power_on), picture(110, "a"), step(129, power_off)]) == :too_soon(1)
  expect fault_in([step(0, power_on), step(0, playback)]) is none
  expect fault_in([step(1, power_on), step(0, playback)]) == :out_of_order
}

test "the recorder can't overflow, and an empty one gains nothing from a playback" {
  pictures = [step(1, power_on), picture(200, "a"), picture(300, "b"), picture(400, "c")]
  expect fault_in(pictures) == :recorder_full(20)
  expect fault_in([step(0, playback)] + pictures) == :recorder_full(20)
  expect follow(satellite, pictures[..3] + [step(399, playback), pictures[3]]).stored == 60
}
