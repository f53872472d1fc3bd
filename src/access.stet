// Who may do what with a transfer. To anyone who has no part in it, it doesn't exist.
import error
import ./state { State }
import ./transfer { Transfer }

pub fn as_party(state: State, name: Str, id: Str) -> Transfer {
  claim if succeeds {
    result.sender == name or result.recipients.any(person => person.name == name)
  }

  transfer = error.found(state.transfers.get(id))
  if transfer.sender != name and transfer.position_of(name) is none { fail error.not_found() }
  transfer
}

pub fn as_sender(state: State, name: Str, id: Str) -> Transfer {
  claim if succeeds { result.sender == name }

  transfer = as_party(state, name, id)
  if transfer.sender != name { fail error.forbidden("Only the sender can do that.") }
  transfer
}
