import random
import ./queries
import ./sample { changeover_of, picture, playback, satellite, step }
import ./timetable { Timetable }
import ./unprotected { Unprotected }

// ## Breaking each rule in `State.rules` on purpose, which the commands never do

fn proposal_at(number: Int, at: Time) -> Proposal {
  Proposal(number, "pat", "pat", splice.make(changeover_of([], [step(2000, playback)]), at), [])
}

// Returns whether the rules allow this edit, starting from a State with one proposal and one
// upload.
fn is_allowed(make_edit: fn(edit State) fails Refusal | Obstacle) -> Bool {
  var before = State { last_number: 1 }
  before.plans.put("storm", Plan { planner: "pat", text: "first" })
  before.proposals.put("storm", proposal_at(1, 1000))
  before.uploads.put(0, Upload { report: ["first"] })

  var after = copy before, tx = saved_state.fake_tx("", Moment.epoch())
  make_edit(edit after)
  saved_state.run_rules(before, after, edit tx)
  tx.broken_rule is none
}

test "a proposal can't outlive an edit to what it was made from" {
  edited = each("plan", "mission", "contacts")
  cancels = each(false, true)
  expect cancels == is_allowed(state => {
    match edited {
      "plan" => state.plans.put("storm", Plan { planner: "pat", text: "second" })
      "mission" => state.missions.put(mission_key, Mission {
        model: satellite,
        running: Timetable { steps: [] },
      })
      else => state.contacts.put(5, Contact { start: 5, end: 6 })
    }

    if cancels { state.proposals.clear() }
  })
}

test "a proposal outlives a change of planner, if it has that planner too and nothing else changes" {
  text = each("first", "second")
  author = each("pat", "pia")
  follows = each(false, true)
  expect (follows and text == "first" and author == "pat") == is_allowed(state => {
    state.plans.put("storm", Plan { planner: "pia", text, saved_author: author })
    if follows {
      _ = state.proposals.update("storm", proposal => proposal.assign("pia"))
    }
  })
}

// Replaces the proposal, and sets the last number.
fn is_allowed_proposal(proposal: Proposal, last_number: Int) -> Bool {
  is_allowed(state => {
    state.proposals.put("storm", proposal)
    state.last_number = last_number
  })
}

test "a different list can't reuse a number, or arrive already reviewed" {
  expect is_allowed_proposal(proposal_at(2, 1001), 2)
  expect not is_allowed_proposal(proposal_at(each(0, 1), 1001), each(1, 2))

  var reviewed = proposal_at(2, 1001)
  reviewed.review(operator("rita"), 0)
  expect not is_allowed_proposal(reviewed, 2)
}

test "the last number can't fall behind one that has been given" {
  expect not is_allowed_proposal(proposal_at(2, 1001), 1)
  expect not is_allowed(state => {
    state.proposals.clear()
    state.last_number = 0
  })
}

test "an upload's report can't be changed or removed" {
  second = Upload { report: ["second"] }
  expect is_allowed(state => state.uploads.put(1, second))
  expect not is_allowed(state => state.uploads.put(0, second))
  expect not is_allowed(state => state.uploads.remove(0))
}

// ## Random loads and uploads, beside a record of the protections that they take away

// They're in the order that a report has to give. The second and third are alternatives.
data Observation { at: Time, instrument: Text, name: Text }

const observations: List<Observation> = [
  Observation { at: 200, instrument: "a", name: "z" },
  Observation { at: 200, instrument: "a-1", name: "x" },
  Observation { at: 200, instrument: "a-1", name: "y" },
  Observation { at: 500, instrument: "a", name: "w" },
  Observation { at: 900, instrument: "a-1", name: "z" },
]

const lasts = 50

const model_text = """
  slots 10
  recorder 0
  instrument a on
  instrument a-1 on
  command a scan on on lasts {lasts} records 0
  command a-1 scan on on lasts {lasts} records 0
  command a rest on on
  """

fn Observation.text(self) -> Text { "{times.format(@at)} {@instrument} scan {@name}" }

fn random_timetable(edit rng: random.Rng) -> Text {
  left_out = observations[1 + rng.below(2)]
  chosen = observations.filter(it => it != left_out and rng.below(4) > 0)
  protected = chosen.filter(_ => rng.below(2) == 0)
  steps = chosen.map(it => it.text()) + ["{times.format(5000)} a rest"]
  (steps + protected.map(it => "protect {it.name}")).join("\n")
}

fn operator(name: Text) -> Operator { User { name, is_operator: true }.as_operator() }

const pat = User { name: "pat", is_operator: false }

fn protected_in(state: State, now: Time) -> List<Observation> {
  lines = queries.run(state, :running, now).lines().map(line => copy line)
  observations.filter(it => lines.has(it.text()) and lines.has("protect {it.name}"))
}

fn unprotected_in(reply: Str) -> List<Text> {
  reply.lines().filter(line => line.starts_with("unprotected")).map(line => copy line)
}

test "signers see each protection that was taken from an observation still to come" (seed: u32) {
  var rng = random.new(seed), state = State {}
  var protected = List<Observation>(), taken_by = Map<Observation, Text>()
  for round in 0..20 {
    now: Time = 50 * round
    if round == 0 or rng.below(3) > 0 {
      sender = ["olga", "rita"][rng.below(2)]
      loaded = mission.parse("{model_text}\n{random_timetable(edit rng)}")
      _ = state.load(operator(sender), loaded, is_anyway: true, now)
      for it in protected {
        if it.at + lasts > now { taken_by[it] = sender }
      }
    }

    protected = protected_in(state, now)
    taken_by.retain((it, _) => not protected.has(it))
    expected = observations
      .filter(it => it.at + lasts > now)
      .filter_map(it => "unprotected {it.text()} by {try taken_by.get(it)}")

    state.set_contacts(operator("olga"), [Contact { start: now + 1, end: now + 1 }], now)
    state.submit(pat, "plan", random_timetable(edit rng), now)
    number = state.propose(pat, "plan", now + 2, none, now)
    expect unprotected_in(queries.run(state, :show(number), now)) == expected
    if rng.below(2) == 0 { continue }

    for name in Set.of(state.proposal(number).1.unwaived()) {
      state.waive(operator("rita"), number, name, "why not", now)
    }

    state.review(operator("rita"), number, now)
    state.approve(operator("abe"), number, now)
    expect unprotected_in(reports.reply(state.export(number, now))) == expected
    state.confirm_upload(operator("olga"), number, now + 1)
    expect unprotected_in(queries.run(state, :show(number), 9000)) == expected

    protected = protected_in(state, now)
    taken_by.retain((it, _) => not protected.has(it))
  }
}

// The list takes a little of the 56 MiB, and 56 of these would take all of it.
test "a proposal with too many unprotected observations to record is refused, until one has ended" {
  var state = State {}
  _ = state.load(operator("olga"), mission.parse(model_text), is_anyway: false, 0)
  state.set_contacts(operator("olga"), [Contact { start: 900, end: 999 }], 0)
  state.submit(pat, "plan", "{times.format(5000)} a rest", 0)

  scans = List.filled_by(56, at => picture(at, "a"))
  long_name = "x".repeat((1 << 20) - Unprotected { step: scans[0], by: "" }.saved_size())
  unprotected.remember(edit state.unprotected, scans, long_name)
  expect state.propose(pat, "plan", 1000, none, scans[0].end() - 1) fails Refusal {
    code: :history,
    ..,
  }

  expect state.propose(pat, "plan", 1000, none, scans[0].end()) == 1
}
