import ./model { Command }
import ./sample { picture, power_off, power_on, satellite, step }

fn move(from: Text, to: Text, lasts: model.Seconds) -> Command {
  Command { instrument: "arm", name: "{from}-{to}", from, to, lasts, is_bridge: true }
}

fn find(model: Model, instrument: Text, status: Status, need: Need, start: Time) -> List<Step>? {
  (try Bridges(model).find(instrument, status, need, start)).map(it => it.step(model))
}

// Moves an arm from the state a, starting at time 10.
fn route(commands: List<Command>, need: Need) -> List<Text>? {
  steps = try find(Model { ..satellite, commands }, "arm", Status { state: "a" }, need, 10)
  steps.map(step => "{step.at} {step.command.name}")
}

test "an instrument in the right state needs nothing, but may not be warm or free in time" {
  bridges = Bridges(satellite)
  status = Status { state: "on", since: 50, free_at: 70 }
  expect bridges.find("imager", status, Need { state: "on", since: 50, free_at: 70 }, 0) == some([])
  expect bridges.find("imager", status, Need { state: "on", since: 49 }, 0) is none
  expect bridges.find("imager", status, Need { state: "on", free_at: 69 }, 0) is none
}

test "a bridge waits for the command that's under way" {
  status = Status { state: "on", since: 50, free_at: 70 }
  expect find(satellite, "imager", status, Need { state: "off" }, 60) == [step(70, power_off)]
}

test "a bridge uses the fewest commands that are quick enough" {
  commands: List<Command> = [
    move("a", "b", 1),
    move("b", "c", 1),
    move("a", "c", 50),
    move("c", "d", 1),
  ]
  expect route(commands, Need { state: "d", since: 61 }) == ["10 a-c", "60 c-d"]
  expect route(commands, Need { state: "d", since: 60 }) == ["10 a-b", "11 b-c", "12 c-d"]
  expect route(commands, Need { state: "d", since: 12 }) is none
}

test "a bridging command waits for its own warm-up" {
  commands: List<Command> = [move("a", "b", 1), Command { ..move("b", "c", 1), warm_up: 30 }]
  expect route(commands, Need { state: "c" }) == ["10 a-b", "41 b-c"]
}

test "only commands that are marked as bridges are used, and a cycle doesn't trap the search" {
  commands: List<Command> = [
    move("a", "b", 1),
    move("b", "a", 1),
    Command { ..move("b", "c", 1), is_bridge: false },
  ]
  expect route(commands, Need { state: "c" }) is none
}

test "a later warm-up counts until the state changes" {
  before_picture = Need { state: "on" }.before(picture(500, "a"))
  expect before_picture == Need { state: "on", since: 400, free_at: 500 }
  expect before_picture.before(step(450, Command { ..power_off, to: "on" })).since == 400
  expect before_picture.before(step(450, power_on)).since == 450
}

test "of bridges with as many commands, the one that ends soonest is used, and then the first" {
  commands: List<Command> = [
    move("a", "b", 5),
    move("a", "c", 1),
    move("a", "d", 2),
    move("b", "e", 1),
    move("c", "e", 2),
    move("d", "e", 1),
  ]
  expect route(commands, Need { state: "e" }) == ["10 a-c", "11 c-e"]
}
