// Lets a caller add ?wait=SECONDS, and be answered as soon as there's something to do.
import error
import server/http { Request }
import server/updates

// A sender that waits this long still has time to ask again before it's taken to have left.
type WaitSeconds = Int where 0 <= it <= 20

pub data Patience is http.Query { wait: WaitSeconds = 0 }

// Returns once `is_ready` is true or the time is up, so the caller has to look again.
pub fn Patience.wait_until(
  self,
  request: Request,
  caller: Str,
  edit out: http.Stream,
  is_ready: concurrent nonsaving fn() -> Bool fails error.Error,
) {
  _ = updates.long_poll(
    request,
    caller,
    updates.PollOptions { max_wait: @wait * 1s },
    edit out,
    is_ready,
  )
}
