// The schedule of ground contacts, in which a list can be uploaded.
import ./document
import ./times { Time }

// Both of these seconds are part of the contact.
pub data Contact { start: Time, end: Time } where start <= end

pub fn Contact.text(self) -> Text { "{times.format(@start)} {times.format(@end)}" }

// A contact that has begun doesn't count, since there may be too little of it left for an upload.
pub fn next(schedule: [Contact], now: Time) -> Contact? {
  claim (result is none) == schedule.all(contact => contact.start <= now)
  claim if result is some(found) { schedule.has(found) and now < found.start }
  claim if result is some(found) {
    every contact in schedule { contact.start <= now or found.start <= contact.start }
  }

  schedule.filter(contact => now < contact.start).min_by(contact => contact.start)
}

pub fn parse(text: Str) -> List<Contact> {
  var schedule = List<Contact>()
  for line in document.lines(text) {
    [first, last] = line.words else fail line.invalid("expected START END")
    start = line.time(first)
    end = line.time(last)
    if end < start { fail line.invalid("the contact ends before it starts") }
    if schedule.last() is some(previous) and start <= previous.end {
      fail line.invalid("the contact starts before the previous one has ended")
    }

    schedule.push(Contact { start, end })
  }

  schedule
}
