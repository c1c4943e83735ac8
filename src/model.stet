// What the satellite can do, and the timetables that tell it what to do when.
import ./times { Time }

pub const max_seconds = 1_000_000_000
pub const max_space = 1_000_000_000_000_000

pub type Seconds = Int where 0 <= it <= max_seconds
pub type Space = Int where 0 <= it <= max_space  // on the recorder, in any one unit

// What a command does to the recorder, at the time that it's issued.
pub type Effect = nothing | records(Space) | frees(Space)

pub fn Effect.applied_to(self, stored: Int) -> Int {
  match self {
    :nothing => stored
    :records(size) => stored + size
    :frees(size) => max(stored - size, 0)
  }
}

pub data Command {
  instrument: Text,
  name: Text,
  from: Text,  // the state that the instrument has to be in
  to: Text,
  warm_up: Seconds = 0,  // how long it has to have been in that state
  lasts: Seconds = 1,    // how long it then takes no other command
  effect: Effect = :nothing,
  is_bridge: Bool = false,  // whether the server may add this command by itself
}

pub fn Command.changes_state(self) -> Bool { @from != @to }

pub data Model {
  slots: Size,
  capacity: Space,
  used: Space = 0,  // what the recorder holds before the running timetable's first command
  first_states: Map<Text, Text>,  // each instrument's state before a timetable's first command
  commands: List<Command>,
}

// A replacement is followed from an empty recorder, since what it will find depends on the switch.
pub fn Model.with_empty_recorder(self) -> Model { Model { ..self, used: 0 } }

pub fn Model.command(self, instrument: Str, name: Str) -> read Command? {
  @commands.first_where(command => command.name == name and command.instrument == instrument)
}

// One line of a timetable. It names an observation if its command records.
pub data Step { at: Time, command: Command, observation: Text? = none }

pub fn Step.end(self) -> Int { @at + @command.lasts }

// How much of the recorder it takes.
pub fn Step.space(self) -> Space {
  if @command.effect is :records(size) { size } else { 0 }
}

// Its command frees more than 0, whether or not it finds anything on the recorder.
pub fn Step.is_playback(self) -> Bool { @command.effect is :frees(size) and size > 0 }

pub fn Step.text(self) -> Text {
  action = "{times.format(@at)} {@command.instrument} {@command.name}"
  if @observation is some(name) { "{action} {name}" } else { action }
}

// The steps have to be in order of time.
pub fn count_before(steps: [Step], at: Int) -> Size { steps.partition_point(step => step.at < at) }
