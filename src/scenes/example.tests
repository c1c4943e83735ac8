// The mission and the plan of example/, moved to 2027, and what the console says about them.
import ./console { dated, send, with_server }

// ## Documents

pub const schedule = dated("""
  CONTACTS
  10:00:00 10:10:00
  16:00:00 16:10:00
  END
  """)

// The first of these begins a minute into a scene, before any command that a switch changes.
pub const near_contacts = dated("CONTACTS\n09:01:00 09:02:00\n16:00:00 16:10:00\nEND")

const satellite = """
  slots 12
  recorder 100 used 10
  instrument imager off
  instrument sounder off
  instrument radio idle
  command imager power_on off standby lasts 10 bridge
  command imager power_off standby off lasts 10 bridge
  command imager full_disk standby standby warm-up 300 lasts 600 records 20
  command imager zoom_in standby zoomed lasts 30 bridge
  command imager zoom_out zoomed standby lasts 30 bridge
  command imager close_up zoomed zoomed warm-up 120 lasts 60 records 10
  command sounder power_on off on bridge
  command sounder power_off on off bridge
  command sounder calibrate on on warm-up 600 lasts 300 records 5
  command radio playback idle idle frees 100
  """

pub const calibration = dated("11:30:00 sounder calibrate calibration")

pub const commands_before_contact = dated("""
  08:00:00 imager power_on
  09:30:00 imager full_disk disk-0930
  """)

// The imager takes a picture every hour, apart from 11:30, when the sounder is calibrated.
pub const routine_timetable = dated("""
  {commands_before_contact}
  10:05:00 radio playback
  10:20:00 sounder power_on
  10:30:00 imager full_disk disk-1030
  {calibration}
  12:30:00 imager full_disk disk-1230
  protect calibration
  """)

pub fn load_of(timetable: Str) -> Text { "LOAD\n{satellite}\n{timetable}\nEND" }

pub const routine = load_of(routine_timetable)

// Three close-ups, with the sounder left off.
pub const storm_timetable = dated("""
  08:00:00 imager power_on
  10:00:00 imager zoom_in
  10:35:00 imager close_up storm-1
  11:00:00 imager close_up storm-2
  12:00:00 imager close_up storm-3
  12:10:00 imager zoom_out
  12:30:00 imager full_disk disk-1230
  """)

pub fn storm_named(name: Str) -> Text { "SUBMIT {name}\n{storm_timetable}\nEND" }

pub const storm = storm_named("storm")

pub fn with_storm_plan(scenario: fn()) {
  with_server(() => {
    for request in [schedule, routine] { expect send("olga", request) == "OK" }
    expect send("pat", storm) == "OK"
    scenario()
  })
}

// ## Reports

// The parts of a report on a proposal of the storm plan, for the first contact.
pub data Report { heading: Text, onboard: Text, losses: Text }

const first_contact = dated("contact 10:00:00 10:10:00")

// What SHOW has between the proposal's stage and its signatures.
pub fn Report.text(self, planner: Str = "pat") -> Text {
  "plan storm {planner}\n{first_contact}\n{@heading}\n{@onboard}\n{@losses}"
}

// The commands on board, each with this prefix in place of the word for where it came from.
pub fn Report.commands(self, prefix: Str = "") -> Text {
  steps = @onboard.lines().map(line => line.cut(' ').1 else panic("expected a step"))
  steps.map(step => "{prefix}{step}").join("\n")
}

// What EXPORT has before the signatures.
pub fn Report.export(self) -> Text { "{first_contact}\n{@commands("command ")}\n{@losses}" }

pub const early_switch_report = Report {
  heading: dated("switch 10:20:01\nslots 9 of 12"),
  onboard: dated("""
    running 10:05:00 radio playback
    running 10:20:00 sounder power_on
    bridge 10:20:01 imager zoom_in
    bridge 10:20:01 sounder power_off
    replacement 10:35:00 imager close_up storm-1
    replacement 11:00:00 imager close_up storm-2
    replacement 12:00:00 imager close_up storm-3
    replacement 12:10:00 imager zoom_out
    replacement 12:30:00 imager full_disk disk-1230
    """),
  losses: dated("dropped 10:30:00 imager full_disk disk-1030\ndropped {calibration} protected"),
}
