// The console's requests. Each is one line, and some are followed by a document that ends at END.
import ./contacts { Contact }
import ./mission { Mission }
import ./refusal { Refusal }

pub type Request = query(Query) | change(Change)
pub type Query = status | running
pub type Change = contacts(List<Contact>) | load(Mission)

fn verb_of(line: Str) -> Text { (line.words().first() else "").upper_ascii() }

// Returns the token of a LOGIN request.
pub fn parse_login(line: Str) -> Str? {
  [_, token] = line.words().list() else return none
  if verb_of(line) == "LOGIN" { token } else { none }
}

// This looks only at the verb, so that a refused request's document is never run as commands.
pub fn has_document(line: Str) -> Bool { verb_of(line) is "CONTACTS" | "LOAD" }

pub fn ends_document(line: Str) -> Bool { line.trim().equals_no_case_ascii("END") }

pub fn parse(line: Str, document: Str) -> Request {
  match (verb_of(line)[..], line.words().list()) {
    ("STATUS", [_]) => :query(:status)
    ("RUNNING", [_]) => :query(:running)
    ("LOAD", [_]) => :change(:load(mission.parse(document)))
    ("CONTACTS", [_]) => :change(:contacts(contacts.parse(document)))
    else => fail Refusal(:usage, "that isn't a command, or it has the wrong arguments")
  }
}
