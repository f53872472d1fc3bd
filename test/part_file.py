#!/usr/bin/env python3
"""Takes receive.sh's part file away from it, in one way or another, while it runs."""
import os
from pathlib import Path
from harness import Transfer, call, running_server


def part_of(transfer):
    return Path(f"{transfer.file}.{transfer.view()['id']}.part")


def cut_in_half(part):
    os.truncate(part, 10)


def swap(part):
    Path("other").write_bytes(b"x" * 20)
    Path("other").rename(part)


def a_part_that_is_lost_during_a_wait_is_noticed():
    for spoil in [Path.unlink, cut_in_half, swap]:
        transfer = Transfer(40, piece_size=10)
        transfer.send(0, 2)
        copy = transfer.file
        copy.write_bytes(b"old")
        receiver = transfer.receiver()
        transfer.wait_for_paris(2)
        spoil(part_of(transfer))

        transfer.file = Path("original.wav")
        transfer.file.write_bytes(transfer.original)
        sender = transfer.sender()
        outcome = (receiver.wait(), copy.read_bytes(), transfer.view()["recipients"][0]["next_piece"])
        sender.terminate()
        sender.communicate()
        assert outcome == (1, b"old", 2), (spoil, outcome)
        call("studio", "DELETE", transfer.url)


with running_server(DISK="20", DATA="two-pieces"):
    a_part_that_is_lost_during_a_wait_is_noticed()
