// A small satellite for the tests.
import ./changeover { Changeover }
import ./contacts { Contact }
import ./model { Command, Model, Step }
import ./times { Time }
import ./timetable { Timetable }

pub const power_on = Command {
  instrument: "imager",
  name: "power_on",
  from: "off",
  to: "on",
  lasts: 10,
  is_bridge: true,
}

pub const power_off = Command {
  instrument: "imager",
  name: "power_off",
  from: "on",
  to: "off",
  lasts: 5,
  is_bridge: true,
}

pub const scan = Command {
  instrument: "imager",
  name: "scan",
  from: "on",
  to: "on",
  warm_up: 100,
  lasts: 20,
  effect: :records(40),
}

pub const playback = Command {
  instrument: "radio",
  name: "playback",
  from: "idle",
  to: "idle",
  effect: :frees(60),
}

pub const satellite = Model {
  slots: 10,
  capacity: 100,
  first_states: Map.of_pairs([("imager", "off"), ("radio", "idle")]),
  commands: [power_on, power_off, scan, playback],
}

pub fn step(at: Time, command: Command) -> Step { Step { at, command } }

pub fn picture(at: Time, name: Text) -> Step { Step { at, command: scan, observation: name } }

// The upload is from time 900 through 999.
pub fn changeover_of(running: List<Step>, replacement: List<Step>) -> Changeover {
  Changeover {
    model: satellite,
    running: Timetable { steps: running },
    replacement: Timetable { steps: replacement },
    contact: Contact { start: 900, end: 999 },
  }
}
