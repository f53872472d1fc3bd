# Reviews

## 2027-01-08, at 552dab5
Two bugs, both seen in the built program. I found no way around an embargo, and no lost or wrong bytes from the relay.

### Bugs
**1. A slow download is cut off after a minute, though it's being read all the time.** This is new since the embargo work.
- Input: with the default settings, open 8 MiB for paris, and send both pieces. Run receive.sh through a link that passes 1,000 bytes every second. Mine was a TCP proxy whose socket to the relay had an `SO_RCVBUF` of 4096, so that the relay could see its progress every few seconds. It went to full speed after 150 s, to keep the trial short.
- Right answer: paris gets the file. NOTES.md's rule 10 says "If we all keep reading, however slowly, we all get the whole file", and README.md says that those under 7 kB a second still get it. The build from before the embargo work (50886d8) delivers it over the same link.
- What it did: it reset the connection after 65 s and 57 kB, and logged "write_timeout is 60000 ms without progress". receive.sh exited with 18. It starts the piece again each time that it's run, so on that link it can't finish one.
- With plain sockets at 300, 600 and 1,000 bytes a second, all six were cut off, and the old build kept all six. 1,500 bytes a second works in both.

**2. When deferrals would discard some 20,000 pieces at once, the waiting sender gets 422, and never gets its share of the disk.**
- Input: with `DISK=1GiB`, open four transfers for paris, each of 10,000 pieces of 32 KiB, with an allowance of 1 s. Send 8,192 pieces of each, which fills the disk, and let paris read nothing. Another sender then opens 1,000 bytes for rome, and runs send.sh.
- Right answer: after a second's wait paris is deferred in the four, and the new sender is told `send`. All of this is within the limits, and README.md says that you're deferred when your idle time goes beyond the allowance.
- What it did: the second `/next` got 422 `over_cpu`, as did a `PUT` of the piece, and send.sh exited with 22. Nobody was deferred. It was the same after 32 s of silence, and after a restart. Canceling one of the four freed it, which the waiting sender can't do.
- Two transfers of 10,000 one-byte pieces, with `DISK=20000`, are enough. Ten of 2,000 pieces, or forty of 500, failed several times and then got through. One of 10,000 took 0.15 s of the 0.25 s allowed, so a slower server may fail with just one.

### For the owner to decide
README.md or NOTES.md names each of these, except the last two. I tried them all, and each could hurt someone.
- **An embargoed upload can shut out every later transfer.** With `DISK=20`, 20 bytes sent under an embargo left another sender at `wait_for_disk`, with a share of 10, until it was lifted. Uploading a large recording before it's cleared does just that.
- **An embargo can seem to be placed when it isn't.** Place one under an `idempotency-key`, lift it, and place it under the same key. The reply is 200 with `embargoed` true, and paris still downloads the piece. Only the header `x-already-done` shows it.
- **An embargo lets all open downloads finish, and not just one each.** paris opened eight pieces of 16 MiB, left them unread, and got all eight after the embargo.
- **Without a declared `sha256`,** a file that's replaced partway arrives as a mix of the two, and both clients exit 0.
- **One sender can keep the others out.** A transfer with pieces as large as `DISK` got another sender's one byte refused, and only its own sender can cancel it.
- **A damaged piece** gets 503 or is cut off partway, and can't be sent again in that pass.
- **Behind two abandoned passes,** a newcomer who has called `/ready` goes on waiting, and nobody is deferred.
- **A reader whose system reports progress only in large steps is cut off too,** in the old build as well. With default socket buffers on loopback, that was at 2,000 bytes a second or less. It's the server library's 60 s timeout, so I don't count it as a bug, but rule 10 promises more.
- **Damage to the end of the saved data can lift an embargo.** With the last record of data/state.1 cut short by hand, the relay started, and gave out the piece. A kill doesn't do that.

### What else I tried
- Embargoes: each kind of caller and method, HEAD, ranges, conditional and pipelined requests, a request that's finished only after the embargo, odd piece numbers and waits, a restart, and a stall that spans one.
- Three transfers with the sample clients and a late newcomer, while embargoes were placed and lifted as fast as every few milliseconds. Every copy was the original.
- Pieces that were altered, cut short, lengthened, removed or swapped on the disk. A second relay on the same data, and data reached through a link.
- Odd names, sizes and hashes, paging through 41 transfers, 100 recipients downloading a 1 GiB piece at once, and 99 transfers of 100 recipients crowding out another.
- I didn't try a power cut, a disk that's really full, or an embargo placed during a stalled disk read.
