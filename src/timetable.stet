// A list of timed commands, and how one is read from the lines of a document.
import ./craft
import ./document { Line }
import ./model { Command, Model, Step }

// `protected` has the names of the observations that mustn't be lost without a waiver.
pub data Timetable { steps: List<Step>, protected: Set<Text> = Set() }

// The store holds 64 MiB in a row. This leaves 8 for what's saved beside a timetable, which is a
// model, or a proposal's losses and waivers.
pub const max_saved_size = 56 << 20
const step_overhead = 56  // its numbers, and the lengths of its names

// A document is far smaller, but each upload adds its commands to the running timetable.
pub fn Timetable.fits_size_limit(self) -> Bool { @saved_size() <= max_saved_size }

// The store writes no more bytes than this for the steps and the protections.
pub fn Timetable.saved_size(self) -> Int {
  @steps.sum(step => saved_step_size(step)) + @protected.keys().sum(name => 1 + name.size)
}

// A report's line about the step is no longer than this either.
pub fn saved_step_size(step: Step) -> Int {
  Command { instrument, name, from, to, .. } = step.command
  step_overhead
    + instrument.size
    + name.size
    + from.size
    + to.size
    + (step.observation?.size else 0)
}

pub fn Timetable.protects(self, step: Step) -> Bool {
  step.observation is some(name) and @protected.has(name)
}

// These lines can be read back by `parse`.
pub fn Timetable.lines(self) -> List<Text> {
  claim result.size == @steps.size + @protected.size
  claim every index, step in @steps { result[index] == step.text() }
  claim every name in @protected { result.has("protect {name}") }

  @steps.map(step => step.text()) + @protected.map(name => "protect {name}")
}

// Refuses a timetable that the satellite couldn't carry out.
pub fn parse(model: Model, lines: [Line]) -> Timetable {
  claim if succeeds { craft.is_safe(model, result.steps) }

  // **Protection.** An observation is protected exactly when a line says so.
  claim if succeeds { protects_as_asked(lines, result.protected) }

  step_lines = lines.filter(line => line.words[0] != "protect")
  steps = step_lines.map(line => parse_step(model, line))
  _ = craft.follow(model, steps) catch problem {
    fail step_lines[problem.index].invalid(problem.fault.explain(steps[problem.index]))
  }

  Timetable { steps, protected: parse_protected(steps, lines) }
}

pub spec fn protects_as_asked(lines: [Line], protected: Set<Text>) -> Bool {
  every name: Text {
    protected.has(name) == any line in lines { line.words is ["protect", word] and word == name }
  }
}

fn parse_step(model: Model, line: Line) -> Step {
  ([time, instrument, name] | [time, instrument, name, _]) =
    line.words else fail line.invalid("expected TIME INSTRUMENT COMMAND, and a name if it records")
  at = line.time(time)
  observation: Text? = if line.words.get(3) is some(word) { line.name(word) } else { none }
  command = model.command(line.name(instrument), line.name(name))
    else fail line.invalid("the model has no command {instrument} {name}")
  if (command.effect is :records(_)) != (observation is not none) {
    fail line.invalid("a command names an observation if it records, and only then")
  }

  Step { at, command, observation }
}

fn parse_protected(steps: [Step], lines: [Line]) -> Set<Text> {
  claim if succeeds { protects_as_asked(lines, result) }

  observations = Set.of(steps.filter_map(step => step.observation))
  var protected = Set<Text>()
  for index, line in lines {
    invariant protects_as_asked(lines[..index], protected)

    if line.words[0] != "protect" { continue }
    [_, word] = line.words else fail line.invalid("expected protect NAME")
    name = line.name(word)

    // A misspelled name would leave the real observation unprotected.
    if not observations.has(name) {
      fail line.invalid("this timetable has no observation {name}")
    }

    protected.add(name)
  }

  protected
}
