#!/usr/bin/env python3
"""Runs transfers through the built server while others compete with them for its disk."""
import contextlib, http.client, os, subprocess, time
from pathlib import Path
from harness import Transfer, call, running_server, token_of


def an_absent_recipient_is_deferred_while_other_transfers_come_and_go():
    transfer = Transfer(400, piece_size=10, recipients=["paris", "rome"], allowance_seconds=2)
    transfer.file.write_bytes(transfer.original)
    sender, paris = transfer.sender(), transfer.receiver_for("paris")
    for _ in range(5):
        brief = Transfer(1, recipients=["tokyo"])
        brief.send(0, 1)
        call("tokyo", "POST", brief.url + "/acks", {"from": 0, "to": 1})
        with contextlib.suppress(subprocess.TimeoutExpired):
            paris.wait(4)

    exit_code = paris.poll()
    for client in sender, paris:
        client.terminate()
    assert exit_code == 0, transfer.view()
    assert Path("paris.wav").read_bytes() == transfer.original
    assert transfer.view()["recipients"][1]["pass"] == 2


def upload_half(transfer):
    """Returns the connection that has sent half of the first piece."""
    connection = http.client.HTTPConnection("127.0.0.1", int(os.environ["PORT"]), timeout=60)
    headers = {"Authorization": f"Bearer {token_of('studio')}", "Content-Length": "10"}
    connection.request("PUT", transfer.url.removeprefix(os.environ["URL"]) + "/pieces/0", transfer.original[:5], headers)
    time.sleep(0.3)
    return connection


def an_upload_keeps_its_room_until_it_ends():
    Transfer(50, piece_size=10, recipients=["tokyo"]).send(0, 5)
    for is_finished in [True, False]:
        busy, slow = Transfer(1000, piece_size=10), Transfer(10, piece_size=10, recipients=["rome"])
        assert slow.next_step() == "send"
        upload = upload_half(slow)
        assert busy.next_step() == "wait_for_disk"
        if is_finished:
            upload.send(slow.original[5:])
            assert upload.getresponse().status == 204
            call("rome", "POST", slow.url + "/acks", {"from": 0, "to": 10})
        upload.close()
        assert call("studio", "POST", busy.url + "/next?wait=3")["step"] == "send"
        for transfer in busy, slow:
            call("studio", "DELETE", transfer.url)


with running_server(DISK="60", DATA="turns"):
    an_upload_keeps_its_room_until_it_ends()

with running_server(DISK="105", DATA="comings-and-goings"):
    an_absent_recipient_is_deferred_while_other_transfers_come_and_go()
