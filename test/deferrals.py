#!/usr/bin/env python3
"""Has a sender wait for a disk that's full of unread pieces, which are all due to be discarded."""
import http.client, os, time
from concurrent.futures import ThreadPoolExecutor
from harness import PARTNERS, call, open_transfer, running_server, token_of


def fill(recipients, piece_size, pieces):
    """Returns the URL of a transfer of 10,000 pieces, of which this many have been sent."""
    url = open_transfer(size=10_000 * piece_size, piece_size=piece_size, recipients=recipients, allowance_seconds=1)
    connection = http.client.HTTPConnection("127.0.0.1", int(os.environ["PORT"]), timeout=120)
    for piece in range(pieces):
        path = f"{url.removeprefix(os.environ['URL'])}/pieces/{piece}"
        connection.request("PUT", path, os.urandom(piece_size), {"Authorization": f"Bearer {token_of('studio')}"})
        reply = connection.getresponse()
        assert (reply.status, reply.read()) == (204, b"")
    return url


def a_waiting_sender_gets_the_disk(transfers, piece_size=1, pieces=10_000, recipients=1):
    disk = transfers * piece_size * pieces
    with running_server(DISK=str(disk), DATA=f"data-{disk}"):
        with ThreadPoolExecutor(transfers) as pool:
            unread = list(pool.map(lambda _: fill(PARTNERS[:recipients], piece_size, pieces), range(transfers)))

        waiting = open_transfer(size=1000, recipients=["rome"])
        deadline = time.monotonic() + 5
        while call("studio", "POST", waiting + "/next")["step"] != "send":
            time.sleep(0.7)
            assert time.monotonic() < deadline
        for url in unread:
            assert all(person["pass"] == 2 for person in call("studio", "GET", url)["recipients"])

        call("studio", "PUT", waiting + "/pieces/0", b"a" * 1000)
        for _ in unread:
            call("studio", "POST", waiting + "/next")
        assert all(call("studio", "GET", url)["held_to"] == 0 for url in unread)


if __name__ == "__main__":
    a_waiting_sender_gets_the_disk(transfers=2)
