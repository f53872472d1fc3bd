# Notes

## Rules that must always hold
1. **Discarding.** Nothing is discarded until every recipient who remains in the current pass has acknowledged it, unless the sender cancels the whole transfer.
2. **The same file.** What a recipient downloads joins into exactly the original file, however many passes it takes. Whoever else comes or goes, they keep all that they've acknowledged.
3. **Who's charged.** Time counts against a recipient only while they keep someone waiting, and other transfers coming and going never spare them. In no transfer does any of this count:
   - A wait that a sender caused, or a sender's wait for its turn.
   - Time under an embargo, either against its recipients or for their sake.
   - A wait for the sake of someone who's away, even once they return.
   - Time from before someone was added, either against them or for their sake.
   - Time from before a smaller share put them in the way.
4. **Who's deferred.** A recipient is deferred only if they're charged beyond the allowance, or are added after the first piece was discarded. The sender is then told to restart early enough for them. Within the limits, a deferral that's due happens, and the sender who waits never gets an error for it.
5. **The disk.** The pieces that are held never take more than the disk that the relay was given, and no transfer grows past its share. After a restart with a smaller disk, they're kept, and no more are taken until they fit.
6. **Turns.** Other transfers can't keep taking the room that a sender's next piece needs. If it does as it's told, each whose piece fits the same free room passes it over at most once, however slow its link.
7. **Finishing.** If all the recipients keep reading, however slowly, they all get the whole file. Reading includes waiting for their piece once they've returned. But a download in which the relay sees no progress for a minute may be cut off, and an embargoed transfer may hold up others until it's lifted.
8. **Who may do what.** Only a transfer's sender and its recipients can see it, and nobody can acknowledge or return for another. Only the sender can add a recipient, or place or lift an embargo. Only the sender or that recipient can drop one, who then gets nothing more of the transfer.
9. **Embargoes.** From when one is placed until it's lifted, no download of that transfer begins. A request has begun once it has found its piece free of embargo, and any number of those may finish. An embargo never closes a connection.
10. **Crashes.** A piece, an acknowledgment, a return, an addition, a drop or an embargo that was accepted survives a crash.
11. **The receiver.** receive.sh succeeds only with a copy that has every piece that it acknowledged, and the declared hash if there is one. That hash never changes. Only a declared hash need catch bytes that were altered in place, or a part file that was swapped between runs.

## Other rules

### Transfers and pieces
- Nothing expires by itself. A transfer is active until it's complete or canceled.
- Senders are the studio's own people. They have no quota, so one may take up all of the limits.
- A transfer that holds more than its new share keeps its pieces, and takes no more until it has drained.
- Every active transfer's share must hold one of its pieces. A new transfer that would break that gets 409, and the relay won't start with a `DISK` that would.
- Pieces are discarded whole and in order. A download that has to be cut off for that ends within a quarter of a second.
- A `sha256` of null declares no hash. An empty file is complete as soon as it's opened, so if its hash is wrong, both clients fail though `/next` says `done`.
- The limits are 100 active transfers, 10,000 pieces in a transfer, 1 GiB and two hours for a piece's upload, an allowance of a second to a day, and 100 requests with `?wait=` at once for each person. A recipient with 100 separate ranges can only extend them, or begin one at byte 0.

### Adding and dropping
- Placing or lifting an embargo, and adding or dropping someone else, need role 1, like a sender's other calls. Adding someone who's already a recipient gets 200 even if their token is gone. A recipient gets 403 for dropping any other name, even one that isn't a recipient's.
- A drop ends that person's downloads and waits at once, even if they're added again or the transfer is canceled meanwhile. A sender who's dropped as a recipient keeps theirs.
- An acknowledgment or a `/ready` that's repeated under an `idempotency-key` gets 404 once its caller has no part in the transfer.

### Counting a wait
- You *stall* your pass while the sender is waiting, its next piece can't fit until you acknowledge more, and another recipient in the pass has everything that's arrived. Recipients who are equally slow stall nobody.
- You're *idle* while you either hold up a waiting sender while someone awaits the next pass, or keep your transfer over its share while another's sender and recipient wait for the disk. That's counted apart from stalls, against the same allowance. If several senders wait for you, each adds only the time since your idle time was last counted.
- A recipient waits for the disk while their sender does, if they have all that their pass has sent. So does one who awaits the next pass while someone in this one has all that was sent, even if that someone is away.
- Someone who's away isn't waiting, but is otherwise a recipient like any other. Pieces are kept for them in their pass, `restart_offset` and `done` take them into account, and they can be deferred again.
- A wait isn't counted if the relay restarts during it, one of its recipients is added or dropped, or its embargo is placed or lifted. A wait for the disk counts only if there has been no room at any time since that sender last asked.
- An embargo doesn't clear the time that was counted before it. Once it's lifted, another transfer's wait for the disk counts only from then on.
- If the share changes during a wait, a transfer's own recipients answer for each part of it under the share that held then. A wait for the disk counts against those who were over every share that there was during it, even if the waiting transfer's own has become too small meanwhile.

### Deferrals
- Deferrals happen when a sender asks or offers a piece. If everyone in a pass is deferred, the next pass begins at once. Each pass has a fresh allowance.
- Everyone who's due is deferred in the same request. If that's for another transfer's sake, their pieces are discarded afterward, a transfer at a time, and only then can their next pass begin. A request stops once it has discarded 10,000 such pieces, and any sender's next one carries on.
- A deferred recipient may still read what's held, and acknowledge anything that was ever sent.

### Turns
- A sender's place in the queue for the disk dates from its first request since its last piece, even one that's told to wait for the recipients. It loses that place if its upload fails other than with `no_room`, or if it's told to wait and is silent for 30 seconds. Being told to wait again starts that time afresh.
- Room is kept for a sender once its piece fits both its share and the free disk, even if that gets a later sender's upload refused. It's also kept if the piece would fit but for what's held by the transfers that have passed it over, though only while one of its recipients waits for that piece, outside an embargo. Room isn't saved up for a piece that nobody is waiting for, so smaller pieces go ahead of it.
