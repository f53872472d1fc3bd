// Changes to who a transfer's recipients are, while it's under way or once it's complete.
part of transfer

pub const max_recipients = 100

pub fn Transfer.add_recipient(edit self, name: Str, now: Moment) {
  require @position_of(name) is none
  claim succeeds == (old @recipients.size < 100)
  claim if fails { self == old self }

  // They come last, and everyone else stays exactly as they were.
  claim if succeeds {
    @recipients.last() is some(added)
      and added.name == name
      and added.is_new_at(now)
      and @recipients == old @recipients + [added]
      and @wait is none
  }

  // They're deferred just if this pass has discarded something. Only a complete transfer's window
  // moves, to the start of a new pass.
  claim if succeeds {
    if (old self).is_complete() and @layout.size > 0 {
      @pass == old @pass + 1 and @next_piece == 0 and @recipients.last()?.pass == @pass
    } else {
      (@pass, @first_held, @next_piece) == (old @pass, old @first_held, old @next_piece)
        and @recipients.last()?.pass == if @first_held == 0 { @pass } else { @pass + 1 }
    }
  }

  // However long another transfer has waited for the disk, they answer only for what's still to
  // come.
  claim if succeeds and @recipients.last() is some(added) {
    every from: Moment {
      every to: Moment {
        @time_idle_for_disk(added, from, to, @share) <= max(to - now, 0s)
      }
    }
  }

  if @recipients.size >= max_recipients { fail Refusal.too_many_recipients }
  if @is_complete() and @first_held > 0 {
    @pass += 1
    @first_held = 0
    @next_piece = 0
  }

  pass = if @first_held == 0 { @pass } else { @pass + 1 }
  @recipients.push(Recipient { name, pass, is_away: true, idle_counted_to: now })
  @wait = none
}

pub fn Transfer.drop_recipient(edit self, name: Str) {
  require @position_of(name) is not none
  claim succeeds == any other in old @recipients { other.name != name }
  claim if fails { self == old self }

  // Everyone else stays exactly as they were, and the window follows them.
  claim if succeeds {
    @recipients == (old @recipients).filter(person => person.name != name)
      and @wait is none
      and @is_trimmed()
  }

  if @recipients.all(person => person.name == name) { fail Refusal.last_recipient }
  @recipients.retain(person => person.name != name)
  @wait = none
  @move_window()
}
