# Notes

## Open questions
- **May a sender cancel a transfer?** SPEC.md only discards what has been acknowledged. But then a recipient who never comes back would keep a share of the disk for ever. So the sender may delete a whole transfer, and that's the one exception to rule 1. Nothing expires by itself.
- **Who are "the others" that a slow recipient stalls?** Those in the same pass, certainly. We also count those who wait for the next pass, and those of another transfer that can't get its share of the disk, since both could otherwise wait for ever. For their sake, only a recipient who has stopped altogether is deferred.
- **Is the allowance for one stall, or for all of them?** We add up a recipient's stalls over a pass. Otherwise one who takes a piece just before each deadline would set everyone's pace.

## Rules that must always hold
1. Nothing is discarded until every recipient in the current pass has acknowledged it.
2. What I download joins into exactly the original file, however many passes it takes.
3. I'm never deferred for a wait that the sender caused.
4. I'm deferred only when I've kept someone waiting beyond the allowance, and then the sender is told to restart early enough for me.
5. The pieces that are held never take more than the disk that the relay was given, and no transfer grows past its share.
6. Only a transfer's sender and its named recipients can see it, and nobody can acknowledge for me.
7. A piece or an acknowledgment that was accepted survives a crash.
