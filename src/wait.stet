// A sender's wait for room, from one of its requests to the next.
//
// A wait counts only once the sender has asked again, which shows that it was still ready to send.
// So the time that a sender is away, or is uploading, counts against nobody.

// A sender that's silent for longer than this wasn't waiting.
const max_silence = 30s

pub data Span { from: Moment, to: Moment } where from < to

pub fn Span.length(self) -> Duration { @to - @from }

pub fn Span.after(self, start: Moment) -> Span? { span(max(@from, start), @to) }

pub fn Span.before(self, end: Moment) -> Span? { span(@from, min(@to, end)) }

fn span(from: Moment, to: Moment) -> Span? {
  if from < to { Span { from, to } } else { none }
}

pub data Wait {
  asked_at: Moment,
  // When, in this wait, some recipient was first left with nothing to read.
  starved_at: Moment?,
  // Whether the transfer had room in its share, but others were using the disk.
  is_for_disk: Bool,
  // Whether someone was already waiting for the next pass.
  delays_next_pass: Bool,
}

// Returns the time that the sender is known to have waited, if it asks again now.
pub fn Wait.confirmed(self, now: Moment) -> Span? {
  if now - @asked_at > max_silence { none } else { span(@asked_at, now) }
}

// Returns the part of that in which a recipient was waiting too.
pub fn Wait.starved(self, now: Moment) -> Span? { (try @confirmed(now)).after(try @starved_at) }
