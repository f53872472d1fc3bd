#!/usr/bin/env python3
"""Runs transfers through the built server while others compete with them for its disk."""
import contextlib, subprocess
from pathlib import Path
from harness import Transfer, call, running_server


def an_absent_recipient_is_deferred_while_other_transfers_come_and_go():
    transfer = Transfer(400, piece_size=10, recipients=["paris", "rome"], allowance_seconds=2)
    transfer.file.write_bytes(transfer.original)
    sender, paris = transfer.sender(), transfer.receiver_for("paris")
    for _ in range(5):
        brief = Transfer(1, recipients=["tokyo"])
        brief.send(0, 1)
        call("tokyo", "POST", brief.url + "/acks", {"from": 0, "to": 1})
        with contextlib.suppress(subprocess.TimeoutExpired):
            paris.wait(4)

    exit_code = paris.poll()
    for client in sender, paris:
        client.terminate()
    assert exit_code == 0, transfer.view()
    assert Path("paris.wav").read_bytes() == transfer.original
    assert transfer.view()["recipients"][1]["pass"] == 2


with running_server(DISK="105", DATA="comings-and-goings"):
    an_absent_recipient_is_deferred_while_other_transfers_come_and_go()
