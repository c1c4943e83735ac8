// The satellite's model, and the timetable that it's running.
import ./document
import ./model { Model, Step }
import ./model_text
import ./refusal { Refusal }
import ./times { Time }
import ./timetable { Timetable }

pub data Mission { model: Model, running: Timetable }

pub fn parse(text: Str) -> Mission {
  claim if succeeds {
    timetable.protects_as_asked(document.lines(text), result.running.protected)
  }

  lines = document.lines(text)
  model = model_text.parse(lines.filter(line => model_text.is_model_line(line)))
  running = timetable.parse(model, lines.filter(line => not model_text.is_model_line(line)))
  Mission { model, running }
}

pub fn Mission.parse_replacement(self, text: Str) -> Timetable {
  claim if succeeds {
    timetable.protects_as_asked(document.lines(text), result.protected)
  }

  replacement = timetable.parse(@model.with_empty_recorder(), document.lines(text))
  if replacement.steps.is_empty() { fail Refusal(:invalid, "the replacement has no commands") }
  replacement
}

// ## Comparing it with a newly loaded mission

// The two models may differ, so a step is known by just what its line says: the time, the
// instrument, the command's name and the observation's.
type Written = (Time, Text, Text, Text?)

fn as_written(step: Step) -> Written {
  (step.at, step.command.instrument, step.command.name, step.observation)
}

fn all_as_written(steps: [Step]) -> Set<Written> {
  claim every step: Step {
    result.has(as_written(step)) == any own in steps { is_written_alike(own, step) }
  }

  Set.of(steps.map(step => as_written(step)))
}

// The protected observations still to come that the loaded mission leaves out, or no longer
// protects.
pub fn Mission.protections_taken_by(self, loaded: Mission, now: Time) -> List<Step> {
  claim every step in @running.steps { result.has(step) == @is_unprotected_by(loaded, step, now) }
  claim every step in result {
    @running.steps.has(step) and @is_unprotected_by(loaded, step, now)
  }

  kept = all_as_written(loaded.protected_steps())
  @protected_steps().filter(step => step.end() > now and not kept.has(as_written(step)))
}

pub fn Mission.protected_steps(self) -> List<Step> {
  @running.steps.filter(step => @running.protects(step))
}

// The first command still to come that the loaded mission doesn't have.
pub fn Mission.first_left_out_by(self, loaded: Mission, now: Time) -> Step? {
  claim (result is none)
    == every step in @running.steps { step.at <= now or loaded.has_command(step) }
  claim if result is some(step) {
    @running.steps.has(step) and step.at > now and not loaded.has_command(step)
  }

  kept = all_as_written(loaded.running.steps)
  @running.steps.first_where(step => step.at > now and not kept.has(as_written(step)))
}

spec fn is_written_alike(one: Step, other: Step) -> Bool {
  one.at == other.at
    and one.command.instrument == other.command.instrument
    and one.command.name == other.command.name
    and one.observation == other.observation
}

// Its timetable has the same time, instrument, command and name, whatever its model says of them.
pub spec fn Mission.has_command(self, step: Step) -> Bool {
  any own in @running.steps { is_written_alike(own, step) }
}

spec fn Mission.protects(self, step: Step) -> Bool {
  @has_command(step) and step.observation is some(name) and @running.protected.has(name)
}

pub spec fn Mission.is_unprotected_by(self, loaded: Mission, step: Step, now: Time) -> Bool {
  step.observation is some(name)
    and @running.protected.has(name)
    and step.at + step.command.lasts > now
    and not loaded.protects(step)
}
