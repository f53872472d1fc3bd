// A sender's wait for room, from one of its requests to the next.
//
// A wait counts only once the sender has asked again, which shows that it was still ready to send.
// So the time that a sender is silent, or is uploading, counts against nobody. stalls.stet does the
// counting, and measures a wait in one of two ways:
// - Against other transfers' recipients, it's the `whole_span`.
// - Against this transfer's, who was in the way depends on the share, which may have changed. So
//   it's their `blame_under_earlier_shares`, plus their part of the `span_under_present_share`.
import server/store

// A sender that's silent for longer than this wasn't waiting.
const max_silence = 30s

pub data Span { from: Moment, to: Moment } where from < to

pub fn Span.length(self) -> Duration { @to - @from }

pub fn Span.after(self, start: Moment) -> Span? { span(max(@from, start), @to) }

pub fn Span.before(self, end: Moment) -> Span? { span(@from, min(@to, end)) }

fn span(from: Moment, to: Moment) -> Span? {
  if from < to { Span { from, to } } else { none }
}

pub data Wait {
  asked_at: Moment,
  // Whether the transfer had room in its share, but others have been using the disk ever since.
  is_for_disk: Bool,
  // These say since when, in this wait, some recipient who isn't away has been waiting too:
  starved_at: Moment? = none,        // in the pass, with nothing to read,
  pass_awaited_at: Moment? = none,   // for the next pass,
  piece_awaited_at: Moment? = none,  // and for anything that needs the next piece to be sent.
  earlier_shares: EarlierShares? = none,
}

// One recipient's part in a wait.
pub data Blame { stall: Duration = 0s, idle: Duration = 0s } where 0s <= stall and 0s <= idle

// A wait up to the last time that other transfers changed the share, with each recipient's part in
// it. Like the rest of the wait, this counts only if the sender asks again in time.
pub data EarlierShares { ended_at: Moment, largest: Size, blames: List<Blame> }

pub Wait is store.Row { removed = ["delays_next_pass"] }

// Whether asking again now shows that the sender has been waiting all along.
fn Wait.is_confirmed(self, now: Moment) -> Bool { now - @asked_at <= max_silence }

// In these three, `since` is when a recipient began to wait too, and the sender asks again `now`.

// Returns all the time that they're both known to have waited.
pub fn Wait.whole_span(self, since: Moment?, now: Moment) -> Span? {
  if @is_confirmed(now) { span(max(@asked_at, try since), now) } else { none }
}

// Returns the part of that after the share last changed.
pub fn Wait.span_under_present_share(self, since: Moment?, now: Moment) -> Span? {
  whole = try @whole_span(since, now)
  if @earlier_shares is some(earlier) { whole.after(earlier.ended_at) } else { whole }
}

// Returns what was put down to one recipient for the part before the share last changed, if there
// is such a part.
pub fn Wait.blame_under_earlier_shares(self, position: Int, since: Moment?, now: Moment) -> Blame? {
  earlier = try @earlier_shares
  start = try since
  if not @is_confirmed(now) or not (start < earlier.ended_at <= now) { return none }
  earlier.blames.get(position)
}
