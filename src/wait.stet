// A sender's wait for room, from one of its requests to the next.
//
// A wait counts only once the sender has asked again, which shows that it was still ready to send.
// So the time that a sender is silent, or is uploading, counts against nobody.
import server/store

// A sender that's silent for longer than this wasn't waiting.
const max_silence = 30s

pub data Span { from: Moment, to: Moment } where from < to

pub fn Span.length(self) -> Duration { @to - @from }

pub fn Span.after(self, start: Moment) -> Span? { span(max(@from, start), @to) }

pub fn Span.before(self, end: Moment) -> Span? { span(@from, min(@to, end)) }

fn span(from: Moment, to: Moment) -> Span? {
  if from < to { Span { from, to } } else { none }
}

pub data Wait {
  asked_at: Moment,
  // Whether the transfer had room in its share, but others were using the disk.
  is_for_disk: Bool,
  // These say since when, in this wait, some recipient who isn't away has been waiting too:
  starved_at: Moment? = none,        // in the pass, with nothing to read,
  pass_awaited_at: Moment? = none,   // for the next pass,
  piece_awaited_at: Moment? = none,  // and for anything that needs the next piece to be sent.
}

pub Wait is store.Row { removed = ["delays_next_pass"] }

// Returns the time from `since` on that the sender is known to have waited, if it asks again now.
pub fn Wait.confirmed(self, since: Moment?, now: Moment) -> Span? {
  if now - @asked_at > max_silence { none } else { span(max(@asked_at, try since), now) }
}
