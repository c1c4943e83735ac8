// Reads a model from the lines of a document.
import ./document { Line }
import ./model { Command, Model }
import ./refusal { Refusal }

const max_slots = 10_000
const max_instruments = 32
const max_commands = 500

const command_usage = "expected command INSTRUMENT NAME FROM TO, and then any of: warm-up N, lasts N, records N, frees N, bridge"

pub fn is_model_line(line: Line) -> Bool {
  line.words is ["slots" | "recorder" | "instrument" | "command", ..]
}

pub fn parse(lines: [Line]) -> Model {
  slots = parse_slots(only_line(lines, "slots"))
  (capacity, used) = parse_recorder(only_line(lines, "recorder"))

  var model = Model { slots, capacity, used, first_states: Map(), commands: [] }
  for line in lines {
    if line.words[0] == "instrument" { add_instrument(edit model, line) }
    if line.words[0] == "command" { add_command(edit model, line) }
  }

  model
}

fn only_line(lines: [Line], keyword: Str) -> Line {
  found = lines.filter(line => line.words[0] == keyword)
  if found.get(1) is some(second) { fail second.invalid("there's a {keyword} line already") }
  found.first() else fail Refusal(:invalid, "the model has no {keyword} line")
}

fn parse_slots(line: Line) -> Size {
  [_, count] = line.words else fail line.invalid("expected slots N")
  line.integer(count, 1, max_slots)
}

fn parse_recorder(line: Line) -> (model.Space, model.Space) {
  (capacity_word, used_word) = match line.words {
    [_, total] => (total, "0")
    [_, total, "used", used] => (total, used)
    else => fail line.invalid("expected recorder N, or recorder N used N")
  }

  capacity = line.integer(capacity_word, 0, model.max_space)
  (capacity, line.integer(used_word, 0, capacity))
}

fn add_instrument(edit model: Model, line: Line) {
  [_, name, state] = line.words else fail line.invalid("expected instrument NAME STATE")
  if model.first_states.has(name) { fail line.invalid("there's an instrument {name} already") }
  if model.first_states.size == max_instruments {
    fail line.invalid("a model can have {max_instruments} instruments at most")
  }

  model.first_states[line.name(name)] = line.name(state)
}

fn add_command(edit model: Model, line: Line) {
  command = parse_command(line)
  if not model.first_states.has(command.instrument) {
    fail line.invalid("no instrument {command.instrument} is declared above")
  }

  if model.command(command.instrument, command.name) is not none {
    fail line.invalid("{command.instrument} has a command {command.name} already")
  }

  if model.commands.size == max_commands {
    fail line.invalid("a model can have {max_commands} commands at most")
  }

  model.commands.push(command)
}

fn parse_command(line: Line) -> Command {
  [_, instrument, name, from, to, ..] = line.words else fail line.invalid(command_usage)
  var command = Command {
    instrument: line.name(instrument),
    name: line.name(name),
    from: line.name(from),
    to: line.name(to),
  }

  var options = line.words[5..], given = Set<Text>()
  while options is [option, ..] {
    if not given.add(option) { fail line.invalid("an option is given twice") }
    match options {
      ["bridge", ..] => command.is_bridge = true
      ["warm-up", n, ..] => command.warm_up = line.integer(n, 0, model.max_seconds)
      ["lasts", n, ..] => command.lasts = line.integer(n, 1, model.max_seconds)
      ["records", n, ..] => command.effect = :records(line.integer(n, 0, model.max_space))
      ["frees", n, ..] => command.effect = :frees(line.integer(n, 0, model.max_space))
      else => fail line.invalid(command_usage)
    }

    options = options[if option == "bridge" { 1 } else { 2 }..]
  }

  // The server mustn't take pictures or erase them by itself.
  if ["records", "frees", "bridge"].count(option => given.has(option)) > 1 {
    fail line.invalid("a command can have only one of records, frees and bridge")
  }

  // Without its length, a switch could cut an observation short and not count it as lost.
  if given.has("records") and not given.has("lasts") {
    fail line.invalid("a command that records has to say how long it lasts")
  }

  command
}
