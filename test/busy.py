#!/usr/bin/env python3
"""Runs transfers through the built server while others compete with them for its disk."""
import contextlib, subprocess, time
from harness import Transfer, running_server


def an_absent_recipient_is_deferred_while_other_transfers_come_and_go():
    transfer = Transfer(400, piece_size=10, recipients=["paris", "rome"], allowance_seconds=2)
    transfer.source.write_bytes(transfer.original)
    sender, paris = transfer.sender(), transfer.receiver("paris")
    for _ in range(5):
        brief = Transfer(1, recipients=["tokyo"])
        brief.send(0, 1)
        brief.acknowledge("tokyo", 0, 1)
        with contextlib.suppress(subprocess.TimeoutExpired):
            paris.wait(4)

    exit_code = paris.poll()
    for client in sender, paris:
        client.terminate()
    assert exit_code == 0, transfer.view()
    assert transfer.copy_of("paris").read_bytes() == transfer.original
    assert transfer.view()["recipients"][1]["pass"] == 2


def an_upload_keeps_its_room_until_it_ends():
    Transfer(50, piece_size=10, recipients=["tokyo"]).send(0, 5)
    for is_finished in [True, False]:
        busy, slow = Transfer(1000, piece_size=10), Transfer(10, piece_size=10, recipients=["rome"])
        assert slow.next_step() == "send"
        upload = slow.begin_upload(0, slow.original[:5])
        time.sleep(0.3)
        assert busy.next_step() == "wait_for_disk"
        if is_finished:
            upload.send(slow.original[5:])
            assert upload.reply().status == 204
            slow.acknowledge("rome", 0, 10)
        upload.close()
        assert busy.next_step(wait=3) == "send"
        for transfer in busy, slow:
            transfer.cancel()


with running_server(DISK="60", DATA="turns"):
    an_upload_keeps_its_room_until_it_ends()

with running_server(DISK="105", DATA="comings-and-goings"):
    an_absent_recipient_is_deferred_while_other_transfers_come_and_go()
