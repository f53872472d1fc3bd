# Notes

## Open questions
- **Should room be saved up for a piece that nobody is waiting for?** Rule 17 could be read that way. But if the smaller pieces that passed it are never read, only a wait that counts can free the disk, and everyone behind it would be stuck. So until such a piece fits, smaller ones go ahead of it.

## Rules that must always hold
1. Nothing is discarded until every recipient who remains in the current pass has acknowledged it, unless the sender cancels the whole transfer.
2. What I download joins into exactly the original file, however many passes it takes. Whoever else comes or goes, I keep all that I've acknowledged.
3. I'm never deferred for a wait that the sender caused. An embargo is such a wait, so no time under one counts against its recipients, or for their sake, in any transfer.
4. I'm deferred only when I've kept someone waiting beyond the allowance, or was added after the first piece was discarded, and then the sender is told to restart early enough for me.
5. The pieces that are held never take more than the disk that the relay was given, and no transfer grows past its share. After a restart with a smaller disk, they're kept, and no more are taken until they fit.
6. Only a transfer's sender and its named recipients can see it, and nobody can acknowledge or return for me.
7. A piece, an acknowledgment, a return, an addition or a drop that was accepted survives a crash.
8. If a hash was declared, it never changes, and receive.sh succeeds only with a file that has it.
9. I'm never charged or deferred for the sake of someone who's away, not even once they return.
10. If we all keep reading, however slowly, we all get the whole file. That includes waiting for your piece once you've returned. But a download in which the relay sees no progress for a minute may be cut off, and an embargoed transfer may hold up others until it's lifted.
11. Once I've dropped a partner, they get nothing more of the transfer. Only I can add anyone, and nobody but me or that partner can drop them.
12. No time from before I was added counts against me, or for my sake, in any transfer.
13. From when I place an embargo until I lift it, no download of that transfer begins, even after a crash. A request has begun once it has found its piece free of embargo, and any number of those may finish. An embargo never closes a connection.
14. Only I can place or lift it.
15. If receive.sh succeeds, no piece that I acknowledged is missing from my copy. Only a declared hash need catch bytes that were altered in place, or a part file that was swapped between runs.
16. Other transfers coming and going never spare someone who keeps me waiting. Nobody is charged for time before a smaller share put them in the way.
17. Other transfers can't keep taking the room that my next piece needs. If I do as I'm told, each whose piece fits the same free room passes me over at most once, however slow my link. A wait for my turn counts against nobody.
18. Within the limits, a deferral that's due happens, and the sender who waits never gets an error for it.

## Other rules
- A sender may cancel a transfer at any time. Nothing expires by itself.
- Senders are the studio's own people. They have no quota, so one may take up all of the limits below, and they can't cancel for each other.
- Placing or lifting an embargo, and adding or dropping someone else, need role 1, like a sender's other calls. Adding someone who's already a recipient gets 200 even if their token is gone. A recipient gets 403 for dropping any other name, even one that isn't a recipient's.
- A drop ends that person's downloads and waits at once, even if they're added again or the transfer is canceled meanwhile. A sender who's dropped as a recipient keeps theirs.
- An acknowledgment or a `/ready` that's repeated under an `idempotency-key` gets 404 once its caller has no part in the transfer.
- A piece that's damaged or lost on the relay isn't sent again in that pass. Downloads of it fail, and never give wrong bytes.
- "The others" that a slow recipient keeps waiting are those in the same pass, those who await the next pass, and those of another transfer that can't get its share of the disk.
- Someone who's away isn't waiting, in any of the rules below. Otherwise they're a recipient like any other: pieces are kept for them in their pass, `restart_offset` and `done` take them into account, and they can be deferred again.
- You stall your pass while the sender is waiting, its next piece can't fit until you acknowledge more, and another recipient in the pass has everything that's arrived. Your stalls add up over a pass. Recipients who are equally slow stall nobody.
- You're idle while you either hold up a waiting sender while someone awaits the next pass, or keep your transfer over its share while another's sender and recipient wait for the disk. That's counted apart from stalls, against the same allowance, and starts again from zero only when an acknowledgment moves your `next_piece` forward. If several senders wait for you, each adds only the time since your idle time was last counted.
- A recipient waits for the disk while their sender does, if they have all that their pass has sent. So does one who awaits the next pass while someone in this one has all that was sent, even if that someone is away.
- A sender's place in the queue for the disk dates from its first request since its last piece, even one that's told to wait for the recipients. It loses that place if its upload fails other than with `no_room`, if it doesn't begin within 30 seconds of being told `send`, or if it's told to wait and is silent for 30 seconds. Being told to wait again starts that time afresh.
- Room is kept for a sender once its piece fits both its share and the free disk, even if that gets a later sender's upload refused. It's also kept if the piece would fit but for what's held by the transfers that have passed it over, though only while one of its recipients waits for that piece, outside an embargo. Otherwise smaller pieces go ahead of it.
- An embargo pauses stalled and idle time, and doesn't clear what was counted before it. Once it's lifted, another transfer's wait for the disk counts only from then on.
- An embargoed transfer keeps what it holds beyond its share, since its recipients can neither read nor be deferred.
- Deferrals happen when a sender asks or offers a piece. If everyone in a pass is deferred, the next pass begins at once. Each pass has a fresh allowance.
- Everyone who's due is deferred in the same request. If that's for another transfer's sake, their pieces are discarded afterward, a transfer at a time, and only then can their next pass begin. A request stops once it has discarded 10,000 such pieces, and any sender's next one carries on.
- A wait isn't counted if the relay restarts during it, one of its recipients is added or dropped, or its embargo is placed or lifted. A wait for the disk counts only if there has been no room at any time since that sender last asked.
- If the share changes during a wait, a transfer's own recipients answer for each part of it under the share that held then. A wait for the disk counts against those who were over every share that there was during it, even if the waiting transfer's own has become too small meanwhile.
- A deferred recipient keeps what they acknowledged, and may still read what's held and acknowledge anything that was ever sent.
- Pieces are discarded whole and in order. A later pass starts at the first piece that any of its recipients lacks.
- A download that has to be cut off ends within a quarter of a second of its piece being discarded.
- A `sha256` of null declares no hash. An empty file is complete as soon as it's opened, so if its hash is wrong, both clients fail though `/next` says `done`.
- A transfer is active until it's complete or canceled, and again if someone is added to a complete one that isn't empty. One that holds more than its new share keeps its pieces, and takes no more until it has drained.
- Every active transfer's share must hold one of its pieces. A new transfer or an addition that would break that gets 409, and the relay won't start with a `DISK` that would.
- The limits are 100 active transfers, 100 recipients and 10,000 pieces in a transfer, 1 GiB and two hours for a piece's upload, an allowance of a second to a day, and 100 requests with `?wait=` at once for each person. A recipient with 100 separate ranges can only extend them, or begin one at byte 0.
