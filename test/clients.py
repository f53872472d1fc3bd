#!/usr/bin/env python3
"""Runs the sample clients against the built server, on files and transfers that aren't fresh."""
import json, os, subprocess, urllib.request
from pathlib import Path

CLIENTS = Path(__file__).parent.parent / "clients"
PIECE_SIZE = 4


def call(name, method, url, body=None):
    headers = {"Authorization": f"Bearer [REDACTED]{name}", "Content-Type": "application/json"}
    data = json.dumps(body).encode() if isinstance(body, dict) else body
    with urllib.request.urlopen(urllib.request.Request(url, data, headers, method=method)) as reply:
        return json.loads(reply.read() or "null")


class Transfer:
    """Random bytes on their way from the studio to Paris. `file` is a path for a client to use."""

    def __init__(self, size):
        self.original = os.urandom(size)
        terms = {"name": "voices.wav", "size": size, "piece_size": PIECE_SIZE, "recipients": ["paris"]}
        opened = call("studio", "POST", os.environ["URL"] + "/transfers", terms)
        self.url = f"{os.environ['URL']}/transfers/{opened['id']}"
        self.pieces = opened["pieces"]
        self.file = Path(opened["id"] + ".wav")

    def send(self, start, end):
        for piece in range(start, end):
            contents = self.original[piece * PIECE_SIZE :][:PIECE_SIZE]
            call("studio", "PUT", f"{self.url}/pieces/{piece}", contents)

    def client(self, name, script, *args):
        return subprocess.Popen(
            ["timeout", "60", CLIENTS / script, self.url, *args, self.file],
            env={**os.environ, "TOKEN": f"[REDACTED]{name}"},
            stderr=subprocess.DEVNULL,
        )

    def receiver(self):
        return self.client("paris", "receive.sh", "paris")

    def sender(self):
        return self.client("studio", "send.sh")


def a_longer_file_is_replaced():
    transfer = Transfer(10)
    transfer.send(0, 3)
    transfer.file.write_bytes(b"an earlier and longer take")
    assert transfer.receiver().wait() == 0
    assert transfer.file.read_bytes() == transfer.original


def resuming_without_the_first_pieces_is_refused():
    transfer = Transfer(10)
    transfer.send(0, 3)
    call("paris", "POST", transfer.url + "/acks", {"from": 0, "to": 4})
    assert transfer.receiver().wait() == 1


def a_file_that_is_longer_than_its_transfer_is_refused():
    transfer = Transfer(0)
    transfer.file.write_bytes(b"recorded since the transfer was opened")
    assert transfer.sender().wait() == 1


CHECKS = [
    a_longer_file_is_replaced,
    resuming_without_the_first_pieces_is_refused,
    a_file_that_is_longer_than_its_transfer_is_refused,
]

Path("tokens.txt").write_text("studio 1 [REDACTED]studio\nparis 0 [REDACTED]paris\n")
server = subprocess.Popen(os.environ["PROGRAM"], stdout=subprocess.PIPE, stderr=open("log", "w"))
try:
    server.stdout.readline()
    for check in CHECKS:
        check()
finally:
    server.terminate()
    server.wait()
