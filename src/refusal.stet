// Why a request was refused. The client gets "ERR", the code's name and the message.

pub type Code =
  | usage  // It isn't a command, or has the wrong arguments.
  | denied  // This person may not do that.
  | invalid  // A line of its document is wrong.
  | missing  // What it needs doesn't exist.
  | quota  // This person has too many plans.
  | protected  // A protected observation would be lost, and has no waiver.
  | stage  // The proposal isn't at the stage for that.
  | late  // It's too late for the proposal's contact.
  | blocked  // The replacement can't take over at that moment.
  | history  // The running timetable is too long to add to, or a report would be too long to keep.
  | canceled  // The proposal was canceled, by an edit or by an operator.
  | conflict  // Another proposal is approved, or a LOAD would erase an uploaded command.
  | uplinking  // The request would cancel or reassign a list that's exported, or may be on board.

pub data Refusal { code: Code, message: Text }

pub fn Refusal.new(code: Code, message: Text) -> Refusal { Refusal { code, message } }
