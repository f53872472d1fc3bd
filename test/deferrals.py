#!/usr/bin/env python3
"""Has a sender wait for a disk that's full of unread pieces, which are all due to be discarded."""
import time
from concurrent.futures import ThreadPoolExecutor
from harness import PARTNERS, Transfer, running_server


def fill(recipients, piece_size, pieces):
    """Returns a transfer of 10,000 pieces, of which this many have been sent."""
    transfer = Transfer(10_000 * piece_size, piece_size, recipients, allowance_seconds=1)
    transfer.send(0, pieces)
    return transfer


def a_waiting_sender_gets_the_disk(transfers, piece_size=1, pieces=10_000, recipients=1):
    disk = transfers * piece_size * pieces
    with running_server(DISK=str(disk), DATA=f"data-{disk}"):
        with ThreadPoolExecutor(transfers) as pool:
            unread = list(pool.map(lambda _: fill(PARTNERS[:recipients], piece_size, pieces), range(transfers)))

        waiting = Transfer(1000, piece_size=None, recipients=["rome"])
        deadline = time.monotonic() + 5
        while waiting.next_step() != "send":
            time.sleep(0.7)
            assert time.monotonic() < deadline
        for transfer in unread:
            assert all(person["pass"] == 2 for person in transfer.view()["recipients"])

        waiting.send(0, 1)
        for _ in unread:
            waiting.ask()
        assert all(transfer.view()["held_to"] == 0 for transfer in unread)


if __name__ == "__main__":
    a_waiting_sender_gets_the_disk(transfers=2)
