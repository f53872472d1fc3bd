#!/usr/bin/env python3
"""Sends 40 MB through a 4 MiB relay with the sample clients.

One recipient comes too late for the first pass, and the relay is killed between the passes.
"""
import subprocess
from harness import Connection, Transfer, running_server

NAMES = ["paris", "tokyo", "rome"]


def expect_health():
    connection = Connection()
    connection.request("GET", "/healthz")
    connection.reply()


with running_server(DISK="4MiB") as server:
    expect_health()
    transfer = Transfer(40_000_000, piece_size=1 << 20, recipients=NAMES, allowance_seconds=4)
    transfer.source.write_bytes(transfer.original)
    sender = transfer.sender()
    assert [receiver.wait() for receiver in [transfer.receiver("paris"), transfer.receiver("tokyo")]] == [0, 0]
    view = transfer.view()
    assert view["pass"] >= 2 and not view["complete"]
    assert int(subprocess.check_output(["du", "-sm", "data"]).split()[0]) < 20

    server.kill()
    sender.wait()  # It's cut off too.

with running_server(DISK="4MiB"):
    expect_health()
    assert [client.wait() for client in [transfer.sender(), transfer.receiver("rome")]] == [0, 0]
    assert all(transfer.copy_of(name).read_bytes() == transfer.original for name in NAMES)
