// The combined list. Only `make` builds one, so its claims hold of every list that's released.
import server/store
import ./changeover { Changeover, Obstacle }
import ./contacts { Contact }
import ./craft
import ./detour { Search, Span }
import ./losses { Loss }
import ./model { Model, Step }
import ./recorder
import ./switch { Sweep }
import ./times { Time }
import ./timetable { Timetable }

// Raise this whenever more observations come to count as stranded.
const stranding_rule = 2

pub type Splice {
  pub readonly contact: Contact,
  pub readonly at: Time,
  pub readonly combined: Timetable,
  pub readonly bridging: List<Step>,
  pub readonly unmade: List<Loss>,  // the dropped and the missed observations

  // Read this through `stranded`. It's optional only because older data has it so.
  saved_stranded: List<Size>? = none,
  stranded_by_rule: Int = 1,  // the `stranding_rule` of the version that made it

  // A detour's return, and the instruments that it borrows. A switch has neither.
  pub readonly back: Time? = none,
  pub readonly borrowed: Set<Text> = Set(),
}
  claim every index in @saved_stranded else [] { index < @combined.steps.size }

pub Splice is store.Row { unmade as "lost", saved_stranded as "stranded" }
pub Splice is Equal

// The stranded observations, as positions in the combined list. All of a long history can be
// stranded, and a row of the store has no room for it twice.
pub fn Splice.stranded(self) -> [Size] { @saved_stranded else [] }

// The dropped observations, then the missed ones, and then the stranded ones.
pub fn Splice.lost(self) -> List<Loss> {
  claim every loss in @unmade { result.has(loss) }
  claim every index in @stranded() {
    result.any(
      loss => loss.step == @combined.steps[index]
        and loss.is_protected == @combined.protects(loss.step)
    )
  }

  claim every loss in result {
    @unmade.has(loss)
      or (loss.kind is :stranded
        and loss.is_protected == @combined.protects(loss.step)
        and any index in @stranded() { @combined.steps[index] == loss.step })
  }

  stranded = @stranded().map(index => {
    step = @combined.steps[index]
    Loss { kind: :stranded, step, is_protected: @combined.protects(step) }
  })

  @unmade + stranded
}

// A saved list's losses never change, so one from an earlier version may lack some.
pub fn Splice.is_by_earlier_rule(self) -> Bool { @stranded_by_rule < stranding_rule }

// Whether it strands an observation by today's rule that it doesn't list.
pub fn Splice.strands_unlisted(self, changeover: Changeover) -> Bool {
  listed = Set.of(@stranded())
  losses.find_stranded(changeover, @combined.steps).any(index => not listed.has(index))
}

// The steps that the satellite has to hold, however early in the contact they're uploaded.
pub fn Splice.onboard(self) -> List<Step> {
  @combined.steps.filter(step => step.at >= @contact.start)
}

// Whether the replacement is in charge of the step's instrument at that time.
pub fn Splice.has_taken_over(self, step: Step) -> Bool {
  back = @back else return step.at >= @at
  @at <= step.at < back and @borrowed.has(step.command.instrument)
}

// Makes a switch, or a detour if there's a time to be `back`.
pub fn make(changeover: Changeover, at: Time, back: Time? = none) -> Splice fails Obstacle {
  claim if succeeds {
    result.contact == changeover.contact and result.at == at and result.back == back
  }

  // **The past.** Until the upload has ended, the list is exactly the running one.
  claim if succeeds {
    result.combined.steps.filter(step => step.at <= changeover.contact.end)
      == changeover.running.steps.filter(step => step.at <= changeover.contact.end)
  }

  // **Safe commands.** Every command has its state, its waits and its recorder space.
  claim if succeeds { craft.is_safe(changeover.model, result.combined.steps) }

  // **Final states.** Each instrument ends as the replacement by itself would have left it, or
  // after a detour as the running timetable would have.
  claim if succeeds and back is none {
    ends_alike(changeover.model, result.combined.steps, changeover.replacement.steps)
  }

  claim if succeeds and back is not none {
    ends_alike(changeover.model, result.combined.steps, changeover.running.steps)
  }

  // **Slots.**
  claim if succeeds {
    result.combined.steps.count(step => step.at >= changeover.contact.start)
      <= changeover.model.slots
  }

  // **The switch.** The list has the running commands before it, and the replacement's from then
  // on.
  claim if succeeds and back is none {
    (every step in changeover.running.steps { step.at >= at or result.combined.steps.has(step) })
      and every step in changeover.replacement.steps {
        step.at < at or result.combined.steps.has(step)
      }
  }

  // **Nothing unasked for.** The server adds only commands that the model marks as bridges.
  claim if succeeds and back is none {
    every step in result.combined.steps {
      (step.at < at and changeover.running.steps.has(step))
        or (step.at >= at and changeover.replacement.steps.has(step))
        or (step.at >= at
          and step.command.is_bridge
          and changeover.model.commands.has(step.command))
    }
  }

  // **The detour.**
  claim if succeeds and back is some(end) { is_detour(changeover, at, end, result.combined.steps) }

  // **The routine is safe from it.** It changes nothing for an instrument that it doesn't borrow,
  // and keeps every running command from its return on.
  claim if succeeds and back is some(end) {
    every step: Step {
      if not borrows(changeover, at, end, step.command.instrument) {
        result.combined.steps.has(step) == changeover.running.steps.has(step)
      }
    }
  }

  claim if succeeds and back is some(end) {
    every step in changeover.running.steps { step.at < end or result.combined.steps.has(step) }
  }

  // **Losses.** Every observation is made or reported, and a protected one stays protected.
  claim if succeeds {
    every step in changeover.running.steps + changeover.replacement.steps {
      if step.observation is some(name) {
        is_protected =
          changeover.running.protected.has(name) or changeover.replacement.protected.has(name)
        if result.combined.steps.has(step) {
          result.combined.protected.has(name) == is_protected
        } else {
          result.lost().any(loss => loss.step == step and loss.is_protected == is_protected)
        }
      }
    }
  }

  // **Stranded observations** are reported too.
  claim if succeeds {
    every index, step in result.combined.steps {
      if losses.is_stranded(changeover, result.combined.steps, index) {
        result.lost()
          .any(loss => loss.step == step and loss.is_protected == changeover.protects(step))
      }
    }
  }

  // **Added observations.** A protected one comes down, or is reported as a protected loss.
  claim if succeeds {
    every index, step in result.combined.steps {
      if changeover.protects(step) and not changeover.running.steps.has(step) {
        recorder.is_played_back(changeover.model, result.combined.steps, index)
          or result.lost().any(loss => loss.step == step and loss.is_protected)
      }
    }
  }

  // Nothing else is reported, and each loss is put down to the timetable that had it.
  claim if succeeds and result.lost() returns lost {
    every loss in lost { losses.is_lost(changeover, result.combined.steps, loss) }
  }

  Commands { steps, bridging, borrowed } = if back is some(end) {
    take_detour(changeover, Span { at, back: end })
  } else {
    take_switch(changeover, at)
  }

  made = Splice {
    contact: changeover.contact,
    at,
    combined: Timetable { steps, protected: protected_among(changeover, steps) },
    bridging,
    unmade: losses.find(changeover, steps),
    saved_stranded: losses.find_stranded(changeover, steps),
    stranded_by_rule: stranding_rule,
    back,
    borrowed,
  }

  proof reports_only_losses(changeover, made)
  made
}

data Commands { steps: List<Step>, bridging: List<Step>, borrowed: Set<Text> = Set() }

fn take_switch(changeover: Changeover, at: Time) -> Commands fails Obstacle {
  var sweep = Sweep(changeover)
  bridging = sweep.switch_at(at).bridging
  steps = combine(changeover, at, bridging)
  check_combined(changeover, steps, changeover.replacement.steps)
  Commands { steps, bridging }
}

fn take_detour(changeover: Changeover, span: Span) -> Commands fails Obstacle {
  claim if succeeds { is_detour(changeover, span.at, span.back, result.steps) }

  var search = Search(changeover)
  bridging = search.detour_in(span).bridging.map(move => move.step(changeover.model))
  borrowed = borrowed_in(changeover, span)
  steps = combine_detour(changeover, span, borrowed, bridging)
  check_combined(changeover, steps, changeover.running.steps)
  Commands { steps, bridging, borrowed }
}

fn combine(changeover: Changeover, at: Time, bridging: [Step]) -> List<Step> {
  require every step in bridging {
    step.at >= at and step.command.is_bridge and changeover.model.commands.has(step.command)
  }

  claim if at > changeover.contact.end {
    result.filter(step => step.at <= changeover.contact.end)
      == changeover.running.steps.filter(step => step.at <= changeover.contact.end)
  }

  taken_over = changeover.replacement.steps.filter(step => step.at >= at)
  changeover.running.steps.filter(step => step.at < at)
    + (bridging + taken_over).sorted_by(step => step.at)
}

fn borrowed_in(changeover: Changeover, span: Span) -> Set<Text> {
  claim every name: Text {
    result.has(name) == borrows(changeover, span.at, span.back, name)
  }

  taken_over = changeover.replacement.steps.filter(step => span.has(step))
  Set.of(taken_over.map(step => step.command.instrument))
}

fn combine_detour(
  changeover: Changeover,
  span: Span,
  borrowed: Set<Text>,
  bridging: [Step],
) -> List<Step> {
  require every step in bridging {
    step.at >= span.at
      and step.command.is_bridge
      and changeover.model.commands.has(step.command)
      and borrowed.has(step.command.instrument)
  }

  claim if span.at > changeover.contact.end {
    result.filter(step => step.at <= changeover.contact.end)
      == changeover.running.steps.filter(step => step.at <= changeover.contact.end)
  }

  claim every step: Step {
    result.has(step)
      == (bridging.has(step)
        or (changeover.replacement.steps.has(step) and span.has(step))
        or (changeover.running.steps.has(step)
          and not (span.has(step) and borrowed.has(step.command.instrument))))
  }

  kept = changeover.running.steps.filter(step => {
    step.at >= span.at and not (span.has(step) and borrowed.has(step.command.instrument))
  })

  // The sort is stable, so this is their order within a second.
  later = kept + bridging + changeover.replacement.steps.filter(step => span.has(step))
  changeover.running.steps.filter(step => step.at < span.at) + later.sorted_by(step => step.at)
}

// The list has every running command but those in the span for a borrowed instrument, and the
// replacement's in the span. It has nothing else but bridges for borrowed instruments.
spec fn is_detour(changeover: Changeover, at: Time, back: Time, steps: [Step]) -> Bool {
  (every step in changeover.running.steps {
    is_displaced(changeover, at, back, step) or steps.has(step)
  })
    and (every step in changeover.replacement.steps {
      not (at <= step.at < back) or steps.has(step)
    })
    and every step in steps {
      (changeover.running.steps.has(step) and not is_displaced(changeover, at, back, step))
        or (changeover.replacement.steps.has(step) and at <= step.at < back)
        or (step.at >= at
          and step.command.is_bridge
          and changeover.model.commands.has(step.command)
          and borrows(changeover, at, back, step.command.instrument))
    }
}

spec fn is_displaced(changeover: Changeover, at: Time, back: Time, step: Step) -> Bool {
  at <= step.at < back and borrows(changeover, at, back, step.command.instrument)
}

spec fn borrows(changeover: Changeover, at: Time, back: Time, instrument: Text) -> Bool {
  any step in changeover.replacement.steps {
    at <= step.at < back and step.command.instrument == instrument
  }
}

fn protected_among(changeover: Changeover, steps: [Step]) -> Set<Text> {
  claim every step in steps {
    if step.observation is some(name) { result.has(name) == changeover.protects(step) }
  }

  Set.of(steps.filter(step => changeover.protects(step)).filter_map(step => step.observation))
}

// The search isn't proved, so its answer is followed through the model again from the start. It has
// to leave the instruments as the timetable that's `last` in charge would.
fn check_combined(changeover: Changeover, steps: [Step], last: [Step]) {
  claim craft.is_safe(changeover.model, steps)
  claim ends_alike(changeover.model, steps, last)
  claim steps.count(step => step.at >= changeover.contact.start) <= changeover.model.slots

  model = changeover.model
  combined = craft.follow(model, steps) catch _ { panic("the combined list isn't safe") }
  intended = craft.follow(model.with_empty_recorder(), last) catch _ {
    panic("a timetable isn't safe")
  }

  for instrument, _ in model.first_states {
    if combined.status(model, instrument)?.state != intended.status(model, instrument)?.state {
      panic("the combined list leaves an instrument in the wrong state")
    }
  }

  if steps.count(step => step.at >= changeover.contact.start) > model.slots {
    panic("the combined list doesn't fit")
  }
}

spec fn ends_alike(model: Model, steps: [Step], others: [Step]) -> Bool {
  every instrument, _ in model.first_states {
    craft.state_after(model, steps, instrument) == craft.state_after(model, others, instrument)
  }
}

proof fn reports_only_losses(changeover: Changeover, splice: Splice) {
  require every loss in splice.unmade { losses.is_lost(changeover, splice.combined.steps, loss) }
  require every index in splice.stranded() {
    losses.is_stranded(changeover, splice.combined.steps, index)
  }

  require every step in splice.combined.steps {
    splice.combined.protects(step) == changeover.protects(step)
  }

  claim if splice.lost() returns lost {
    every loss in lost { losses.is_lost(changeover, splice.combined.steps, loss) }
  }
}
