// The console's requests. Each is one line, and some are followed by a document that ends at END.
import ./contacts { Contact }
import ./document { check_line_endings, is_name, name_rule }
import ./mission { Mission }
import ./moments { Listing }
import ./refusal { Refusal }
import ./times { Time }

pub type Request = query(Query) | change(Change)
pub type Query = help | status | running | plan(Text) | moments(Text, Listing) | show(Int)

pub type Change =
  | contacts(List<Contact>)
  | load(mission: Mission, is_anyway: Bool)
  | submit(plan: Text, document: Text)
  | discard(Text)
  | assign(plan: Text, person: Text)
  | propose(plan: Text, at: Time, back: Time?)
  | cancel(Int)
  | waive(number: Int, observation: Text, reason: Text)
  | review(Int)
  | approve(Int)
  | export(Int)
  | uploaded(Int)

pub const help = """
  anyone:
    STATUS                    the next contact, the plans and their proposals
    RUNNING                   the running timetable
    PLAN name                 a replacement timetable
    MOMENTS name              when it could take over, and at what cost
    MOMENTS name UNTIL back   when a detour with that return could start
    MOMENTS name FROM time    when a detour with that start could return
    SHOW number               a proposal's combined list and losses
    EXPORT number             an approved list, for the uplink
    QUIT
  a plan's own planner:
    SUBMIT name ... END       add or replace a plan
    PROPOSE name time         ask for a switch at that moment
    PROPOSE name time UNTIL back
                              ask for a detour, which borrows instruments and hands them back
    DISCARD name              remove a plan
    ASSIGN name person        hand a plan to another planner, as an operator also may
  operators:
    LOAD ... END              set the model and the running timetable
    LOAD ANYWAY ... END       the same, even if it erases uploaded commands still to come
    CONTACTS ... END          set the ground contacts
    WAIVE number name reason  accept the loss of a protected observation
    REVIEW number
    APPROVE number
    UPLOADED number           record that the list is on board
    CANCEL number             drop a proposal
  """

fn verb_of(line: Str) -> Text { (line.words().first() else "").upper_ascii() }

// Returns the token of a LOGIN request.
pub fn parse_login(line: Str) -> Str? {
  [_, token] = line.words().list() else return none
  if verb_of(line) == "LOGIN" { token } else { none }
}

// This looks only at the verb, so that a refused request's document is never run as commands.
pub fn has_document(line: Str) -> Bool { verb_of(line) is "CONTACTS" | "LOAD" | "SUBMIT" }

pub fn is_quit(line: Str) -> Bool { line.trim().equals_no_case_ascii("QUIT") }

pub fn ends_document(line: Str) -> Bool { line.trim().equals_no_case_ascii("END") }

pub fn parse(line: Str, document: Str) -> Request {
  check_line_endings(document)

  words = line.words().list()
  match (verb_of(line)[..], words) {
    ("HELP", [_]) => :query(:help)
    ("STATUS", [_]) => :query(:status)
    ("RUNNING", [_]) => :query(:running)
    ("LOAD", [_]) => :change(:load(mission.parse(document), is_anyway: false))
    ("LOAD", [_, word]) if word.equals_no_case_ascii("ANYWAY") =>
      :change(:load(mission.parse(document), is_anyway: true))
    ("CONTACTS", [_]) => :change(:contacts(contacts.parse(document)))
    ("SUBMIT", [_, plan]) => :change(:submit(parse_name(plan), document))
    ("DISCARD", [_, plan]) => :change(:discard(parse_name(plan)))
    ("ASSIGN", [_, plan, person]) => :change(:assign(parse_name(plan), person))
    ("PLAN", [_, plan]) => :query(:plan(parse_name(plan)))
    ("MOMENTS", [_, plan]) => :query(:moments(parse_name(plan), :switches))
    ("MOMENTS", [_, plan, word, back]) if word.equals_no_case_ascii("UNTIL") =>
      :query(:moments(parse_name(plan), :starts(parse_time(back))))
    ("MOMENTS", [_, plan, word, at]) if word.equals_no_case_ascii("FROM") =>
      :query(:moments(parse_name(plan), :returns(parse_time(at))))
    ("PROPOSE", [_, plan, at]) => :change(:propose(parse_name(plan), parse_time(at), none))
    ("PROPOSE", [_, plan, at, word, back]) if word.equals_no_case_ascii("UNTIL") =>
      :change(:propose(parse_name(plan), parse_time(at), parse_time(back)))
    ("SHOW", [_, number]) => :query(:show(parse_number(number)))
    ("CANCEL", [_, number]) => :change(:cancel(parse_number(number)))
    ("WAIVE", [_, number, name, _, ..]) =>
      :change(:waive(parse_number(number), parse_name(name), parse_reason(words[3..])))
    ("REVIEW", [_, number]) => :change(:review(parse_number(number)))
    ("APPROVE", [_, number]) => :change(:approve(parse_number(number)))
    ("EXPORT", [_, number]) => :change(:export(parse_number(number)))
    ("UPLOADED", [_, number]) => :change(:uploaded(parse_number(number)))
    else => fail Refusal(:usage, "HELP lists the commands and their arguments")
  }
}

fn parse_name(word: Str) -> Text {
  if not is_name(word) { fail Refusal(:usage, name_rule) }
  word
}

fn parse_time(word: Str) -> Time { times.parse(word) else fail Refusal(:usage, times.hint) }

fn parse_number(word: Str) -> Int {
  word.to_int() else fail Refusal(:usage, "expected a proposal's number")
}

// A reason is shown on other people's terminals.
fn parse_reason(words: [Str]) -> Text {
  reason = words.join(" ")
  if reason.char_list().any(c => c.is_unsafe_to_print()) {
    fail Refusal(:usage, "a reason can't have control characters")
  }

  reason
}
