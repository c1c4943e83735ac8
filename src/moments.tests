import random
import ./contacts { Contact }
import ./model { max_space, Command, Effect, Model }
import ./sample { changeover_of, picture, playback, power_on, scan, step }
import ./splice { Splice }
import ./timetable { Timetable }

test "each moment comes with its cost or its obstacle" {
  var changeover = changeover_of(
    [step(1050, playback), step(1150, power_on), picture(1400, "routine")],
    [step(0, power_on), picture(1100, "a"), picture(1300, "b")],
  )
  changeover.running.protected.add("routine")
  expect survey(changeover) == [
    Candidate { at: 1000, outcome: :blocked(:instrument("imager", "off", "on")) },
    Candidate {
      at: 1101,
      outcome: :possible(Cost { bridging: 1, slots: 3, lost: 2, protected: 1 }),
    },
    Candidate {
      at: 1151,
      outcome: :possible(Cost { bridging: 0, slots: 3, lost: 2, protected: 1 }),
    },
  ]
}

test "a replacement that ends before the upload does has no moments" {
  expect survey(changeover_of([step(5000, playback)], [step(999, playback)])) == []
}

test "the space that's recorded in all can be too much for an Int" {
  fill = Command { ..scan, effect: :records(max_space) }
  empty = Command { ..playback, effect: :frees(max_space) }
  var steps: List<Step> = [step(0, power_on)]
  for i in 1..=10_000 {
    steps += [Step { at: 1000 * i, command: fill, observation: "a" }, step(1000 * i + 20, empty)]
  }

  var changeover = changeover_of(steps, steps[..steps.size - 1])
  changeover.model.capacity = max_space
  changeover.model.slots = steps.size
  expect survey(changeover).all(it => it.outcome is :possible(cost) and cost.lost == 1)
  expect splice.make(changeover, 1000).lost().map(loss => loss.step) == [steps[steps.size - 2]]
}

// ## A plain version, which tries every bridging command at every second

const instruments: List<Text> = ["x", "y"]
const states: List<Text> = ["a", "b", "c"]
const longest_wait = 7  // A random command lasts up to 3 s, and needs up to 4 s of warm-up.

// Runs the satellite a second at a time. Returns the last states, or none if a command is refused.
fn fly(model: Model, steps: [Step]) -> Map<Text, Text>? {
  var state = copy model.first_states, stored: Int = model.used, clock = 0
  var busy_for = [0, 0], settled_for = [longest_wait, longest_wait]
  for step in steps.sorted_by(step => step.at) {
    while clock < step.at {
      clock += 1
      for i in 0..2 {
        busy_for[i] -= 1
        settled_for[i] += 1
      }
    }

    command = step.command
    i = if command.instrument == "x" { 0 } else { 1 }
    if state.get(command.instrument) != command.from { return none }
    if busy_for[i] > 0 or settled_for[i] < command.warm_up { return none }
    if command.effect is :records(size) { stored += size }
    if command.effect is :frees(size) { stored = max(stored - size, 0) }
    if stored > model.capacity { return none }

    state[command.instrument] = command.to
    busy_for[i] = command.lasts
    if command.to != command.from { settled_for[i] = -command.lasts }
  }

  state
}

fn steps_for(instrument: Text, steps: [Step]) -> List<Step> {
  steps.filter(step => step.command.instrument == instrument)
}

fn last_state(instrument: Text, steps: [Step]) -> Text {
  steps_for(instrument, steps).last()?.command.to else states[0]
}

// The instrument has to end as `last` leaves it. With three states, no useful bridge has more than
// two commands.
fn plain_bridge(
  changeover: Changeover,
  unbridged: [Step],
  instrument: Text,
  at: Time,
  last: [Step],
) -> List<Step>? {
  model = Model { ..changeover.model, capacity: 1000 }
  own = steps_for(instrument, unbridged)
  goal = last_state(instrument, last)
  var tries: List<List<Step>> = [[]]
  for _ in 0..=2 {
    for bridge in tries.sorted_by(bridge => bridge.last()?.end() else 0) {
      if fly(model, own + bridge) is some(ended) and ended.get(instrument) == goal { return bridge }
    }

    var longer = List<List<Step>>()
    for bridge in tries.filter(bridge => bridge.size < 2) {
      from = bridge.last()?.at else at
      for command in model.commands.filter(it => it.is_bridge and it.instrument == instrument) {
        for time in from..=from + longest_wait {
          if own.any(step => at <= step.at <= time) { break }
          longer.push(bridge + [Step { at: time, command }])
        }
      }
    }

    tries = longer
  }

  none
}

// Follows the recorder one unit of space at a time. Returns the observations that come down whole.
fn plain_downlink(used: Int, steps: [Step]) -> List<Step> {
  var units = List<Step?>()
  units.grow_by(used, none)
  for step in steps.sorted_by(step => step.at) {
    if step.command.effect is :records(size) { units.grow_by(size, step) }
    if step.command.effect is :frees(size) { units.remove_range(0, min(size, units.size)) }
  }

  playbacks = steps.filter(step => step.command.effect is :frees(size) and size > 0)
  steps.filter(step => {
    has_ended = step.space() == 0 or playbacks.any(it => it.at >= step.at + step.command.lasts)
    step.observation is not none and not units.has(step) and has_ended
  })
}

fn plain_stranded(changeover: Changeover, combined: [Step]) -> List<Step> {
  expected = plain_downlink(changeover.model.used, changeover.running.steps)
    + plain_downlink(0, changeover.replacement.steps)
  received = plain_downlink(changeover.model.used, combined)
  added =
    combined.filter(step => step.observation == "p" and not changeover.running.steps.has(step))
  combined.filter(step => (expected.has(step) or added.has(step)) and not received.has(step))
}

fn plain_cost(changeover: Changeover, at: Time) -> Cost? {
  taken_over = changeover.replacement.steps.filter(step => step.at >= at)
  if at <= changeover.contact.end or taken_over.is_empty() { return none }

  unbridged = changeover.running.steps.filter(step => step.at < at) + taken_over
  var steps = copy unbridged
  for instrument in instruments {
    steps.append(
      try plain_bridge(changeover, unbridged, instrument, at, changeover.replacement.steps)
    )
  }

  slots = steps.count(step => step.at >= changeover.contact.start)
  if fly(changeover.model, steps) is none or slots > changeover.model.slots { return none }
  cost_of(changeover, steps, steps.size - unbridged.size)
}

fn cost_of(changeover: Changeover, steps: [Step], bridging: Size) -> Cost {
  slots = steps.count(step => step.at >= changeover.contact.start)
  unmade = (changeover.running.steps + changeover.replacement.steps).filter(
    step => step.observation is not none and not steps.has(step)
  )
  lost = unmade + plain_stranded(changeover, steps)
  protected = lost.count(step => step.observation == "p")
  Cost { bridging, slots, lost: lost.size, protected }
}

fn random_command(edit rng: random.Rng, name: Text) -> Command {
  effect: Effect = match rng.below(6) {
    0 | 1 => :records(rng.below(4))
    2 => :frees(1 + rng.below(3))
    else => :nothing
  }

  Command {
    instrument: instruments[rng.below(2)],
    name,
    from: states[rng.below(3)],
    to: states[rng.below(3)],
    warm_up: rng.below(2) * rng.below(5),
    lasts: 1 + rng.below(3),
    effect,
    is_bridge: effect is :nothing and rng.below(5) > 0,
  }
}

// Adds random steps to a safe start, and keeps those that are safe too.
fn random_steps(edit rng: random.Rng, model: Model, start: [Step]) -> List<Step> {
  var steps = copy start, at = start.last()?.at else 0
  for _ in 0..30 {
    at += rng.below(3)
    command = model.commands[rng.below(model.commands.size)]
    observation: Text? = if command.effect is :records(_) { ["p", "q"][rng.below(2)] } else { none }
    longer = steps + [Step { at, command, observation }]
    if fly(model, longer) is not none { steps = longer }
  }

  steps
}

fn random_changeover(seed: u32) -> Changeover {
  var rng = random.new(seed)
  model = Model {
    slots: 3 + rng.below(12),
    capacity: 2 + rng.below(6),
    used: rng.below(3),
    first_states: Map.of(instruments, name => (name, states[0])),
    commands: List.filled_by(20, i => random_command(edit rng, "c{i}")),
  }

  running = random_steps(edit rng, model, [])
  in_common = running[..rng.below(running.size + 1)]
  replacement = random_steps(edit rng, Model { ..model, used: 0 }, in_common)
  start = rng.below(10)
  Changeover {
    model,
    running: Timetable { steps: running, protected: Set.of<Text>(["p"]) },
    replacement: Timetable { steps: replacement },
    contact: Contact { start, end: start + rng.below(5) },
  }
}

fn spliced_cost(changeover: Changeover, at: Time) -> Cost? {
  reported_cost(changeover, splice.make(changeover, at) catch _ { return none })
}

fn reported_cost(changeover: Changeover, made: Splice) -> Cost {
  expect made.lost().filter(loss => loss.kind is :stranded).map(loss => loss.step)
    == plain_stranded(changeover, made.combined.steps)

  protected = made.lost().count(loss => loss.is_protected)
  Cost {
    bridging: made.bridging.size,
    slots: made.onboard().size,
    lost: made.lost().size,
    protected,
  }
}

fn compare_with_plain_version(changeover: Changeover) {
  candidates = survey(changeover)
  for at in 0..70 {
    expected = plain_cost(changeover, at)
    expect spliced_cost(changeover, at) == expected

    // No moment is missed: a possible one is listed, or is a later second of one that's as good.
    listed = candidates.last_where(candidate => candidate.at <= at)
    if expected is some(cost) {
      expect listed?.outcome is some(:possible(best))
        and best.lost == cost.lost
        and best.slots <= cost.slots
    }

    if listed is some(Candidate { at: first, outcome: :possible(cost) }) and first == at {
      expect expected == cost
    }
  }
}

test "the moments and their costs are those that the plain version finds" (seed: u32) {
  set_time_limit(120s)
  compare_with_plain_version(random_changeover(seed))
}

// Long bridges are rare, so this takes enough seeds to be sure of meeting some.
test "switches agree with the plain version on a set of timetables that reaches every outcome" {
  set_time_limit(120s)
  cases = List.filled_by(1000, seed => random_changeover(u32(seed)))
  for changeover in cases { compare_with_plain_version(changeover) }

  outcomes = cases.flat_map(changeover => survey(changeover)).map(candidate => candidate.outcome)
  expect outcomes.any(it => it is :possible(cost) and cost.bridging >= 3)
  expect outcomes.any(it => it is :possible(cost) and cost.protected > 0)
  expect outcomes.any(it => it is :blocked(:instrument(_, state, needed)) and state == needed)
  expect outcomes.any(it => it is :blocked(:instrument(_, state, needed)) and state != needed)
  expect outcomes.any(it => it is :blocked(:recorder(_)))
  expect outcomes.any(it => it is :blocked(:slots(_)))
}

// Most of the random timetables above are blocked or strand nothing. These only use the recorder.
fn recorder_changeover(seed: u32) -> Changeover {
  var rng = random.new(seed)
  commands = List.filled_by(8, i => Command {
    instrument: instruments[rng.below(2)],
    name: "c{i}",
    from: states[0],
    to: states[0],
    lasts: 1 + rng.below(2) * rng.below(7),
    effect: if i < 5 { :records(rng.below(4)) } else { :frees(rng.below(8)) },
  })

  model = Model {
    slots: 60,
    capacity: 100,
    used: rng.below(6),
    first_states: Map.of(instruments, name => (name, states[0])),
    commands,
  }

  // Each timetable leaves out some of the same steps, so they share observations at any time.
  steps = random_steps(edit rng, model, [])
  running = steps.filter(step => rng.below(4) > 0)
  replacement = steps.filter(step => rng.below(4) > 0)
  Changeover {
    model,
    running: Timetable { steps: running },
    replacement: Timetable { steps: replacement, protected: Set.of<Text>(["p"]) },
    contact: Contact { start: 0, end: rng.below(10) },
  }
}

test "switches that strand observations before and after them agree with the plain version" {
  set_time_limit(120s)
  cases = List.filled_by(200, seed => recorder_changeover(u32(seed)))
  for changeover in cases { compare_with_plain_version(changeover) }

  splices = cases.filter_map(changeover => splice.make(changeover, 20) catch _ { none })
  stranded = splices.flat_map(it => it.lost()).filter(loss => loss.kind is :stranded)
  expect stranded.any(loss => loss.step.at < 20) and stranded.any(loss => loss.step.at >= 20)
}

// ## A plain version of detours

data PlainDetour { running: List<Step>, bridging: List<Step>, planned: List<Step> }

fn PlainDetour.steps(self) -> List<Step> {
  (@running + @bridging + @planned).sorted_by(step => step.at)
}

fn plain_detour(changeover: Changeover, at: Time, back: Time) -> PlainDetour fails Obstacle {
  planned = changeover.replacement.steps.filter(step => at <= step.at < back)
  if at <= changeover.contact.end { fail Obstacle.before_upload }
  if planned.is_empty() { fail Obstacle.after_replacement }

  borrowed = instruments.filter(name => not steps_for(name, planned).is_empty())
  running = changeover.running.steps.filter(step => {
    not (at <= step.at < back and borrowed.has(step.command.instrument))
  })

  var found = PlainDetour { running, bridging: [], planned }
  before = running.filter(step => step.at < at)
  for name in borrowed {
    needed = steps_for(name, planned)[0].command.from
    found.bridging += plain_bridge(changeover, before + planned, name, at, planned)
      else fail Obstacle.instrument(name, last_state(name, before), needed)
  }

  for name in borrowed {
    needed = last_state(name, changeover.running.steps.filter(step => step.at < back))
    found.bridging += plain_bridge(changeover, found.steps(), name, back, changeover.running.steps)
      else fail Obstacle.way_back(name, last_state(name, planned), needed)
  }

  steps = found.steps()
  var roomy = copy changeover.model
  while fly(roomy, steps) is none { roomy.capacity += 1 }
  excess = roomy.capacity - changeover.model.capacity
  if excess > 0 { fail Obstacle.recorder(excess) }

  slots = steps.count(step => step.at >= changeover.contact.start)
  if slots > changeover.model.slots { fail Obstacle.slots(slots) }
  found
}

// When each instrument's way out and way back end. Bridges that tie may take different routes.
fn bridge_ends(bridging: [Step], back: Time) -> List<Int?> {
  instruments.flat_map(name => [true, false].map(is_out => {
    steps_for(name, bridging).last_where(step => (step.at < back) == is_out)?.end()
  }))
}

fn obstacle_to(changeover: Changeover, at: Time, back: Time) -> Obstacle? {
  _ = splice.make(changeover, at, back) catch obstacle { return obstacle }
  none
}

// Returns the outcome, on which the two versions have to agree.
fn compare_detour(changeover: Changeover, at: Time, back: Time) -> Outcome {
  plain = plain_detour(changeover, at, back) catch obstacle {
    expect obstacle_to(changeover, at, back) == obstacle
    return :blocked(obstacle)
  }

  made = splice.make(changeover, at, back)
  unbridged = made.combined.steps.filter(step => not made.bridging.has(step))
  expect unbridged == PlainDetour { ..plain, bridging: [] }.steps()
  expect unbridged.filter(step => made.has_taken_over(step)) == plain.planned
  expect bridge_ends(made.bridging, back) == bridge_ends(plain.bridging, back)

  cost = cost_of(changeover, plain.steps(), plain.bridging.size)
  expect reported_cost(changeover, made) == cost
  :possible(cost)
}

// Tries every start for one return, and every return for one start. Both listings have to have
// just the outcomes at the seconds that they should try.
fn compare_detours(changeover: Changeover, seed: u32) -> List<Outcome> {
  var rng = random.new(seed)
  (start, end): (Time, Time) = (changeover.contact.end + rng.below(12), 15 + rng.below(30))
  var outcomes = List<Outcome>(), starts = List<Candidate>(), returns = List<Candidate>()
  for at in changeover.contact.end..=end {
    outcome = compare_detour(changeover, at, end)
    outcomes.push(outcome)
    if at == changeover.contact.end + 1
        or (at > changeover.contact.end and follows_command(changeover, at)) {
      plain_list(edit starts, changeover, Span { at, back: end }, Candidate { at, outcome })
    }
  }

  last = (changeover.running.steps + changeover.replacement.steps).map(step => step.at).max() else 0
  for back in start..=last + 2 {
    outcome = compare_detour(changeover, start, back)
    outcomes.push(outcome)
    if follows_command(changeover, back) {
      plain_list(
        edit returns,
        changeover,
        Span { at: start, back },
        Candidate { at: back, outcome },
      )
    }
  }

  expect survey(changeover, :starts(end)) == starts
  expect survey(changeover, :returns(start)) == returns
  outcomes
}

fn follows_command(changeover: Changeover, second: Time) -> Bool {
  [changeover.running, changeover.replacement].any(
    it => it.steps.any(step => step.at + 1 == second)
  )
}

fn plain_list(edit listed: List<Candidate>, changeover: Changeover, span: Span, tried: Candidate) {
  is_empty = not changeover.replacement.steps.any(step => span.at <= step.at < span.back)
  is_repeat = tried.outcome is :blocked(_) and listed.last()?.outcome == tried.outcome
  if not is_empty and not is_repeat { listed.push(tried) }
}

test "detours, their obstacles and their listings are those that the plain version finds" (
  seed: u32,
) {
  set_time_limit(120s)
  _ = compare_detours(random_changeover(seed), seed)
}

test "detours agree with the plain version on a set of timetables that reaches every outcome" {
  set_time_limit(120s)
  seeds = List.filled_by(500, seed => u32(seed))
  outcomes = seeds.flat_map(seed => compare_detours(random_changeover(seed), seed))
  expect outcomes.any(it => it is :possible(cost) and cost.bridging >= 4)
  expect outcomes.any(it => it is :possible(cost) and cost.protected > 0)
  expect outcomes.any(it => it is :blocked(:instrument(_, state, needed)) and state == needed)
  expect outcomes.any(it => it is :blocked(:instrument(_, state, needed)) and state != needed)
  expect outcomes.any(it => it is :blocked(:way_back(_, state, needed)) and state == needed)
  expect outcomes.any(it => it is :blocked(:way_back(_, state, needed)) and state != needed)
  expect outcomes.any(it => it is :blocked(:recorder(_)))
  expect outcomes.any(it => it is :blocked(:slots(_)))
}

test "detours that strand before, in and after their span agree with the plain version" {
  set_time_limit(120s)
  cases = List.filled_by(200, seed => recorder_changeover(u32(seed)))
  for seed, changeover in cases {
    _ = compare_detours(changeover, u32(seed))

    // With just the room that the timetables need, the order within a second can matter.
    var tight = copy changeover
    tight.model.capacity = changeover.model.used
    while [changeover.running, changeover.replacement].any(
      it => fly(tight.model, it.steps) is none
    ) {
      tight.model.capacity += 1
    }

    _ = compare_detours(tight, u32(seed))
  }

  splices = cases.filter_map(changeover => splice.make(changeover, 15, 25) catch _ { none })
  stranded = splices.flat_map(it => it.lost()).filter(loss => loss.kind is :stranded)
  for (first, last) in [(0, 14), (15, 24), (25, 70)] {
    expect stranded.any(loss => first <= loss.step.at <= last)
  }
}
