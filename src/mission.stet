// The satellite's model, and the timetable that it's running.
import ./document
import ./model { Model, Step }
import ./model_text
import ./refusal { Refusal }
import ./times { Time }
import ./timetable { Timetable }

pub data Mission { model: Model, running: Timetable }

pub fn parse(text: Str) -> Mission {
  claim if succeeds {
    timetable.protects_as_asked(document.lines(text), result.running.protected)
  }

  lines = document.lines(text)
  model = model_text.parse(lines.filter(line => model_text.is_model_line(line)))
  running = timetable.parse(model, lines.filter(line => not model_text.is_model_line(line)))
  Mission { model, running }
}

pub fn Mission.parse_replacement(self, text: Str) -> Timetable {
  claim if succeeds {
    timetable.protects_as_asked(document.lines(text), result.protected)
  }

  replacement = timetable.parse(@model.with_empty_recorder(), document.lines(text))
  if replacement.steps.is_empty() { fail Refusal(:invalid, "the replacement has no commands") }
  replacement
}

// The protected observations still to come that a newly loaded mission leaves out, or no longer
// protects. Its model may be different, so steps are compared by their text.
pub fn Mission.protections_dropped_by(self, loaded: Mission, now: Time) -> List<Step> {
  claim every step in @running.steps { result.has(step) == @is_unprotected_by(loaded, step, now) }
  claim every step in result {
    @running.steps.has(step)
      and @protects_line(step.text())
      and not loaded.protects_line(step.text())
  }

  kept = loaded.protected_lines()
  @protected_steps().filter(step => step.end() > now and not kept.has(step.text()))
}

pub spec fn Mission.is_unprotected_by(self, loaded: Mission, step: Step, now: Time) -> Bool {
  step.observation is some(name)
    and @running.protected.has(name)
    and step.at + step.command.lasts > now
    and not loaded.protects_line(step.text())
}

pub spec fn Mission.protects_line(self, line: Text) -> Bool {
  any step in @running.steps {
    step.text() == line and step.observation is some(name) and @running.protected.has(name)
  }
}

pub fn Mission.protected_lines(self) -> Set<Text> {
  claim every line: Text { result.has(line) == @protects_line(line) }

  Set.of(@protected_steps().map(step => step.text()))
}

fn Mission.protected_steps(self) -> List<Step> {
  @running.steps.filter(step => @running.protects(step))
}

// The first command still to come that a newly loaded mission doesn't have.
pub fn Mission.first_left_out_by(self, loaded: Mission, now: Time) -> Step? {
  claim (result is none)
    == every step in @running.steps { step.at <= now or loaded.has_command(step) }
  claim if result is some(step) {
    @running.steps.has(step) and step.at > now and not loaded.has_command(step)
  }

  kept = Set.of(loaded.running.steps.map(step => as_written(step)))
  @running.steps.first_where(step => step.at > now and not kept.has(as_written(step)))
}

fn as_written(step: Step) -> (Time, Text, Text, Text?) {
  (step.at, step.command.instrument, step.command.name, step.observation)
}

// Its timetable has the same time, instrument, command and name, whatever its model says of them.
pub spec fn Mission.has_command(self, step: Step) -> Bool {
  any own in @running.steps {
    own.at == step.at
      and own.command.instrument == step.command.instrument
      and own.command.name == step.command.name
      and own.observation == step.observation
  }
}
