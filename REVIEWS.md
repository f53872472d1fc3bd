# Reviews
Bugs 1 to 4 below have since been fixed, and so has the stream of small transfers. NOTES.md has today's rules.

## 2027-01-08, at 552dab5
Two bugs, both seen in the built program. I found no way around an embargo, and no lost or wrong bytes from the relay.

### Bugs
**1. A slow download is cut off after a minute, though it's being read all the time.** This is new since the embargo work.
- Input: with the default settings, open 8 MiB for paris, and send both pieces. Run receive.sh through a link that passes 1,000 bytes every second. Mine was a TCP proxy whose socket to the relay had an `SO_RCVBUF` of 4096, so that the relay could see its progress every few seconds. It went to full speed after 150 s, to keep the trial short.
- Right answer: paris gets the file. NOTES.md's rule 10 says "If we all keep reading, however slowly, we all get the whole file", and README.md says that those under 7 kB a second still get it. The build from before the embargo work (50886d8) delivers it over the same link.
- What it did: it reset the connection after 65 s and 57 kB, and logged "write_timeout is 60000 ms without progress". receive.sh exited with 18. It starts the piece again each time that it's run, so on that link it can't finish one.
- With plain sockets at 300, 600 and 1,000 bytes a second, all six were cut off, and the old build kept all six. 1,500 bytes a second works in both.

**2. When deferrals would discard some 20,000 pieces at once, the waiting sender gets 422, and never gets its share of the disk.**
- Input: with `DISK=1GiB`, open four transfers for paris, each of 10,000 pieces of 32 KiB, with an allowance of 1 s. Send 8,192 pieces of each, which fills the disk, and let paris read nothing. Another sender then opens 1,000 bytes for rome, and runs send.sh.
- Right answer: after a second's wait paris is deferred in the four, and the new sender is told `send`. All of this is within the limits, and README.md says that you're deferred when your idle time goes beyond the allowance.
- What it did: the second `/next` got 422 `over_cpu`, as did a `PUT` of the piece, and send.sh exited with 22. Nobody was deferred. It was the same after 32 s of silence, and after a restart. Canceling one of the four freed it, which the waiting sender can't do.
- Two transfers of 10,000 one-byte pieces, with `DISK=20000`, are enough. Ten of 2,000 pieces, or forty of 500, failed several times and then got through. One of 10,000 took 0.15 s of the 0.25 s allowed, so a slower server may fail with just one.

### For the owner to decide
README.md or NOTES.md names each of these, except the last two. I tried them all, and each could hurt someone.
- **An embargoed upload can shut out every later transfer.** With `DISK=20`, 20 bytes sent under an embargo left another sender at `wait_for_disk`, with a share of 10, until it was lifted. Uploading a large recording before it's cleared does just that.
- **An embargo can seem to be placed when it isn't.** Place one under an `idempotency-key`, lift it, and place it under the same key. The reply is 200 with `embargoed` true, and paris still downloads the piece. Only the header `x-already-done` shows it.
- **An embargo lets all open downloads finish, and not just one each.** paris opened eight pieces of 16 MiB, left them unread, and got all eight after the embargo.
- **Without a declared `sha256`,** a file that's replaced partway arrives as a mix of the two, and both clients exit 0.
- **One sender can keep the others out.** A transfer with pieces as large as `DISK` got another sender's one byte refused, and only its own sender can cancel it.
- **A damaged piece** gets 503 or is cut off partway, and can't be sent again in that pass.
- **Behind two abandoned passes,** a newcomer who has called `/ready` goes on waiting, and nobody is deferred.
- **A reader whose system reports progress only in large steps is cut off too,** in the old build as well. With default socket buffers on loopback, that was at 2,000 bytes a second or less. It's the server library's 60 s timeout, so I don't count it as a bug, but rule 10 promises more.
- **Damage to the end of the saved data can lift an embargo.** With the last record of data/state.1 cut short by hand, the relay started, and gave out the piece. A kill doesn't do that.

### What else I tried
- Embargoes: each kind of caller and method, HEAD, ranges, conditional and pipelined requests, a request that's finished only after the embargo, odd piece numbers and waits, a restart, and a stall that spans one.
- Three transfers with the sample clients and a late newcomer, while embargoes were placed and lifted as fast as every few milliseconds. Every copy was the original.
- Pieces that were altered, cut short, lengthened, removed or swapped on the disk. A second relay on the same data, and data reached through a link.
- Odd names, sizes and hashes, paging through 41 transfers, 100 recipients downloading a 1 GiB piece at once, and 99 transfers of 100 recipients crowding out another.
- I didn't try a power cut, a disk that's really full, or an embargo placed during a stalled disk read.

## 2027-01-08, second review, at 185aa12
Two more bugs, both seen in the built program with the sample clients. The code hasn't changed since the review above, so its bugs 1 and 2 are still open, and I didn't try them again.

### Bugs
**3. If its `.part` file is removed or replaced while it runs, receive.sh overwrites `FILE` with a recording that has zeros in it, and exits 0.**
- Input: with `DISK=20`, open 40 bytes in pieces of 10 for paris, with no `sha256`: ten each of `a`, `b`, `c` and `d`. Send pieces 0 and 1, and run receive.sh on a destination that holds `old`. While it waits for piece 2, remove `FILE.ID.part`, as someone might who's tidying up during a long wait. Then run send.sh.
- Right answer: receive.sh fails, and leaves `old`. README.md says that "the sample clients end with the original file or an error". It does tell you to keep the part, but receive.sh already refuses to resume without it.
- What it did: the destination became 20 zero bytes and then the `c`s and `d`s. Both clients exited 0 with no warning, and the sender was told `done`, so it may delete the original.
- Replacing the part with an older copy of 10 bytes gave zeros in place of the `b`s. With a declared `sha256`, both cases end in an error, and leave `old`.

**4. A transfer can get none of its share of the disk, while another keeps taking the room that its sender was offered.**
- Input: use the default `DISK` and piece size, and three senders.
  1. The first sends all of 700 MiB for lima, with an allowance of 1 s. lima never reads.
  2. The second sends 3,000 MiB by send.sh, and paris runs receive.sh through a link of 5 MB a second.
  3. 25 s later, the third sends 12 MiB by send.sh through a link of 2 MB a second, and rome runs receive.sh.
- Right answer: rome gets the file in seconds. SPEC.md says that the relay "divides its disk among active transfers". The third holds nothing of its 341 MiB share, while the first holds twice its own. With 300 MiB in place of 700, rome had the file in 7 s.
- What it did: after five minutes, when I stopped, it had taken no piece of the 12 MiB. send.sh had been refused 85 times, the second transfer had delivered 1.4 GB, and lima wasn't deferred. In a smaller trial, the starved transfer finished only once the busy one had.
- By hand: with `DISK=60` and pieces of 10, send all of 50 bytes for lima, with an allowance of 1 s. Open 1,000 bytes for paris, and 10 for rome. The last one's sender is told `send`, and uploads half of its piece. Send paris's next piece, and then the other half, which gets 409 `no_room`. Its `/next` says `wait_for_disk`. Half a second later paris acknowledges, and it all begins again. Twenty rounds changed nothing for rome or lima.
- NOTES.md allows for lima not being deferred, since a wait for the disk counts "only if there has been no room at any time since that sender last asked". But this sender never let its turn go by, and nothing says that it may be left with no disk at all.

### For the owner to decide
- **A stream of small transfers keeps a stalled recipient from ever being deferred.** NOTES.md says that a wait isn't counted if the share changes during it, and send.sh waits 5 s at a time. With `DISK=105`, I sent 400 bytes in pieces of 10 to paris and an absent rome, with an allowance of 2 s, and paris had them in 9 s. With another sender delivering a one-byte file every 4 s, paris was still stuck after a minute, and rome's `stalled_seconds` was 0.
- **A drop or a piece can seem to be accepted when it isn't,** as the review above found of an embargo. Drop paris under an `idempotency-key`, add them, and drop them under the same key: that gets 204, and they're still a recipient. A piece that's sent again in pass 2 under its key from pass 1 gets 204, and isn't stored. The sample clients use no keys.
- **Setting the clock back puts off deferrals for the disk.** In a simulation, I lifted an embargo and set the clock back an hour. An absent recipient then kept another transfer waiting for 45 s, with an allowance of 20 s, and wasn't deferred. With the clock set forward, they were deferred after 30 s.

### What else I tried
None of these lost data or gave a wrong answer.
- Three transfers to three recipients each, through 16 kills and SIGTERMs of the relay, with deferrals and killed clients. One file was all zeros, so its pieces were alike. Every copy was the original, and no piece was left on the disk.
- Data saved by the first version (92acaac) and by the last before embargoes (50886d8), in the middle of a deferral. Both upgrade and finish. Neither old build starts on data that has an embargo.
- In a simulation: power cuts after pieces, a drop, an embargo and its lifting, which all held. On a disk that's full or can't sync, writes get 507 or 503, even placing an embargo, and the relay recovers by itself. I didn't try a real power cut or a really full disk.
- 100 send.sh and 100 receive.sh for the same two people, waiting through embargoes. Three send.sh on one transfer.
- Uploads that are cut short, too long, empty or gzipped. An upload straight after 9,000 pieces or 4 GB were discarded, and while eight people were still downloading discarded pieces.
- Ranges of a damaged piece, made-up cursors, and a drop while 1 to 16 MiB of a download was still unread.
- One recipient holding 1,000 unread downloads with `STET_MEMORY=256MiB`. Others were still answered at once.
- 99 transfers of 100 recipients, with 100 ranges for each recipient in 30 of them, and then opening, listing, canceling and restarting. I didn't fill all 99.
