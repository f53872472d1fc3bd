#!/usr/bin/env python3
"""Takes receive.sh's part file away from it, in one way or another, while it runs."""
import itertools, json, os
from pathlib import Path
from harness import Transfer, path_with_stand_ins, running_server, stop


def cut_in_half(part):
    os.truncate(part, 10)


def swap(part):
    Path("other").write_bytes(b"z" * 20)
    Path("other").rename(part)


def a_part_that_is_lost_during_a_wait_is_noticed():
    for spoil in [Path.unlink, cut_in_half, swap]:
        transfer = Transfer(40, piece_size=10)
        transfer.send(0, 2)
        copy = transfer.copy_of("paris")
        copy.write_bytes(b"old")
        receiver = transfer.receiver("paris")
        transfer.wait_for("paris", 2)
        spoil(transfer.part_of("paris"))

        transfer.source.write_bytes(transfer.original)
        sender = transfer.sender()
        outcome = (receiver.wait(), copy.read_bytes(), transfer.view()["recipients"][0]["next_piece"])
        stop(sender)
        assert outcome == (1, b"old", 2), (spoil, outcome)
        transfer.cancel()


def a_part_that_is_swapped_is_set_aside_and_never_trusted():
    transfer = Transfer(40, piece_size=10)
    transfer.send(0, 2)
    receiver, part = transfer.receiver("paris"), transfer.part_of("paris")
    transfer.wait_for("paris", 2)
    swap(part)
    transfer.send(2, 3)
    assert receiver.wait() == 1 and Path(f"{part}.bad").read_bytes() == b"z" * 20

    assert transfer.receiver("paris").wait() == 1
    assert not transfer.copy_of("paris").exists() and not part.exists()
    assert transfer.view()["recipients"][0]["next_piece"] == 2
    transfer.cancel()


SPOILERS = [
    'rm "$PART"',
    'truncate -s -1 "$PART"',
    'truncate -s 0 "$PART"',
    'head -c "$(wc -c < "$PART")" /dev/zero > other; mv other "$PART"',
]


# With these stand-ins there's a step after each request, and before and after each write. Step
# number $AT runs $SPOIL, if the part has any bytes by then.
STEP = """
  step() {
    echo >> steps
    [ "$(wc -l < steps)" -eq "$AT" ] && [ -s "$PART" ] || return
    eval "$SPOIL"
    as_studio "$TRANSFER" > view-when-spoiled
  }
"""
RUN_AND_STEP = '$real "$@"; code=$?; step; exit $code'


def a_receiver_succeeds_only_with_every_piece_whenever_its_part_is_spoiled():
    """An earlier run may have left bytes that it didn't acknowledge."""
    path = path_with_stand_ins(curl=STEP + RUN_AND_STEP, dd=STEP + "step; " + RUN_AND_STEP)
    spoiled = Path("view-when-spoiled")
    for spoiler, bytes_left in itertools.product(SPOILERS, [0, 6]):
        for step in itertools.count(1):
            transfer = Transfer(10)
            transfer.send(0, transfer.pieces)
            copy, part = transfer.copy_of("paris"), transfer.part_of("paris")
            part.write_bytes(b"?" * bytes_left)
            copy.write_bytes(b"old")
            Path("steps").write_text("")
            spoiled.unlink(missing_ok=True)

            settings = dict(PATH=path, SPOIL=spoiler, AT=str(step), PART=str(part), TRANSFER=transfer.url)
            outcome = (transfer.receiver("paris", **settings).wait(), copy.read_bytes())
            case = (spoiler, bytes_left, step, outcome)
            if spoiled.exists():
                assert outcome == (1, b"old"), case
                assert transfer.view() == json.loads(spoiled.read_text()), case
                outcome = (transfer.receiver("paris").wait(), copy.read_bytes())
                assert outcome in [(1, b"old"), (0, transfer.original)], ("run again", case, outcome)
            else:
                assert outcome == (0, transfer.original), case

            transfer.cancel()
            if len(Path("steps").read_text()) < step:
                break


with running_server():
    a_receiver_succeeds_only_with_every_piece_whenever_its_part_is_spoiled()

with running_server(DISK="20", DATA="two-pieces"):
    a_part_that_is_lost_during_a_wait_is_noticed()
    a_part_that_is_swapped_is_set_aside_and_never_trusted()
