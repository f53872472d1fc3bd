// Why a request about a transfer may be turned down. Each name is the error code that's sent.
import error

pub type Refusal =
  | too_many_transfers
  | share_too_small
  | unknown_recipient
  | too_many_recipients
  | last_recipient
  | no_room
  | upload_in_progress
  | wrong_piece
  | wrong_size
  | piece_differs
  | not_a_recipient
  | not_sent
  | too_many_ranges
  | discarded
  | embargoed

pub fn Refusal.error(self) -> error.Error {
  code: error.Sentence = "{self}"
  match self {
    :too_many_transfers => error.conflict("Too many transfers are active.", code)
    :share_too_small =>
      error.conflict("A transfer's share of the disk wouldn't hold one piece.", code)
    :unknown_recipient => error.bad_request("A recipient has no token on this relay.", code)
    :too_many_recipients => error.conflict("A transfer may have at most 100 recipients.", code)
    :last_recipient => error.conflict("That's the only recipient, so cancel instead.", code)
    :no_room => error.conflict("There's no room for that piece yet.", code)
    :upload_in_progress => error.conflict("Another piece is still arriving.", code)
    :wrong_piece => error.conflict("That isn't the next piece to send.", code)
    :wrong_size => error.bad_request("The body isn't the size of that piece.", code)
    :piece_differs => error.conflict("That piece had other bytes in an earlier pass.", code)
    :not_a_recipient => error.forbidden("Only a recipient can acknowledge bytes.", code)
    :not_sent => error.conflict("Those bytes haven't arrived yet.", code)
    :too_many_ranges => error.conflict("Fill in some of your gaps first.", code)
    :discarded => error.new(410, "That piece has been discarded.", code)
    :embargoed => error.conflict("The sender has put this transfer under embargo.", code)
  }
}
