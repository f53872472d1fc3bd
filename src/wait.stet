// A sender's wait for room, from one of its requests to the next.
//
// A wait counts only once the sender has asked again, which shows that it was still ready to send.
// So the time that a sender is silent, or is uploading, counts against nobody.
import server/store

// A sender that's silent for longer than this wasn't waiting.
const max_silence = 30s

pub data Span { from: Moment, to: Moment } where from < to

pub fn Span.length(self) -> Duration { @to - @from }

pub fn Span.after(self, start: Moment) -> Span? { span(max(@from, start), @to) }

pub fn Span.before(self, end: Moment) -> Span? { span(@from, min(@to, end)) }

fn span(from: Moment, to: Moment) -> Span? {
  if from < to { Span { from, to } } else { none }
}

pub data Wait {
  asked_at: Moment,
  // Whether the transfer had room in its share, but others have been using the disk ever since.
  is_for_disk: Bool,
  // These say since when, in this wait, some recipient who isn't away has been waiting too:
  starved_at: Moment? = none,        // in the pass, with nothing to read,
  pass_awaited_at: Moment? = none,   // for the next pass,
  piece_awaited_at: Moment? = none,  // and for anything that needs the next piece to be sent.
  earlier_shares: EarlierShares? = none,
}

// One recipient's part in a wait.
pub data Blame { stall: Duration = 0s, idle: Duration = 0s } where 0s <= stall and 0s <= idle

// A wait up to the last time that other transfers changed the share, with each recipient's part in
// it. Like the rest of the wait, this counts only if the sender asks again in time.
pub data EarlierShares { ended_at: Moment, largest: Size, blames: List<Blame> }

pub Wait is store.Row { removed = ["delays_next_pass"] }

// Returns the time from `since` on that the sender is known to have waited, if it asks again now.
pub fn Wait.confirmed(self, since: Moment?, now: Moment) -> Span? {
  if now - @asked_at > max_silence { none } else { span(max(@asked_at, try since), now) }
}

// The same, but just under the present share.
pub fn Wait.confirmed_lately(self, since: Moment?, now: Moment) -> Span? {
  whole = try @confirmed(since, now)
  if @earlier_shares is some(earlier) { whole.after(earlier.ended_at) } else { whole }
}

// Returns a recipient's part under earlier shares, unless only the time after those still counts.
pub fn Wait.earlier_blame(self, position: Int, since: Moment?, now: Moment) -> Blame? {
  earlier = try @earlier_shares
  start = try since
  if now - @asked_at > max_silence or not (start < earlier.ended_at <= now) { return none }
  earlier.blames.get(position)
}
