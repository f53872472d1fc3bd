#!/usr/bin/env python3
"""Runs the largest inputs that the limits allow through the built server.

Only 20 recipients scatter their acknowledgments, unless it's run with --full, which takes longer.
"""
import os, sys, time
from concurrent.futures import ThreadPoolExecutor
from harness import PARTNERS, Transfer, call, refusal_of, running_server, slowest_calls

SCATTERERS = PARTNERS if "--full" in sys.argv else PARTNERS[:20]


def largest_piece():
    transfer = Transfer(10_000 << 30, piece_size=None)
    block = os.urandom(1 << 20)
    transfer.begin_upload(0, [block] * 1024).reply().read()
    transfer.place_embargo()
    assert refusal_of(transfer.begin_download, "paris", 0) == (409, "embargoed")
    transfer.lift_embargo()
    download = transfer.begin_download("paris", 0)
    for _ in range(1024):
        assert download.read(len(block)) == block
    assert download.read() == b""
    transfer.cancel()


def most_pieces():
    def fill(_):
        transfer = Transfer(10_000, piece_size=1)
        transfer.send(0, 10_000)
        return transfer

    with ThreadPoolExecutor(3) as pool:
        read, canceled, left = pool.map(fill, range(3))
    assert read.place_embargo()["embargoed"]
    assert not read.lift_embargo()["embargoed"]
    assert read.acknowledge("paris", 0, 10_000)["complete"]
    assert read.add("rome")["pass"] == 2

    left.add("rome")
    assert left.acknowledge("rome", 0, 10_000)["held_from"] == 0
    left.drop("paris")
    assert left.view()["complete"]
    for transfer in read, canceled, left:
        transfer.cancel()


def most_transfers_and_recipients():
    complete = Transfer(1)
    complete.send(0, 1)
    complete.acknowledge("paris", 0, 1)
    transfers = [Transfer(400, piece_size=200, recipients=PARTNERS) for _ in range(100)]
    scattered = transfers[0]
    scattered.send(0, 1)

    def scatter(name):
        for byte in range(0, 200, 2):
            scattered.acknowledge(name, byte, byte + 1)

    with ThreadPoolExecutor(8) as pool:
        list(pool.map(scatter, SCATTERERS))
    shown = call("studio", "GET", "/transfers")["transfers"][1]
    assert sum(len(person["acknowledged"]) for person in shown["recipients"]) == 100 * len(SCATTERERS)

    assert all(transfer.place_embargo()["embargoed"] for transfer in transfers)
    assert not any(transfer.lift_embargo()["embargoed"] for transfer in transfers)

    assert refusal_of(scattered.add, "studio") == (409, "too_many_recipients")
    assert refusal_of(complete.add, "studio") == (409, "too_many_transfers")
    scattered.drop("paris")
    assert scattered.add("paris")["recipients"][99]["name"] == "paris"
    transfers.pop().cancel()
    assert not complete.add("studio")["complete"]

    for transfer in reversed(transfers):
        assert len(transfer.ready(PARTNERS[-1])["recipients"]) == 100
        assert transfer.next_step() == "send"
        transfer.cancel()


with running_server(DISK="1GiB"):
    for check in largest_piece, most_pieces, most_transfers_and_recipients:
        began = time.monotonic()
        check()
        print(f"{check.__name__}: {time.monotonic() - began:.0f} s, slowest calls: {slowest_calls}")
        slowest_calls.clear()
