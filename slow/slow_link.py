#!/usr/bin/env python3
"""Runs receive.sh through a link that passes 1,000 bytes a second for its first 150 seconds.

Run it in an empty folder, with PROGRAM, PORT and URL set as they are for the scripts in test/.
"""
import contextlib, os, socket, sys, threading, time
from pathlib import Path

sys.path.append(str(Path(__file__).parent.parent / "test"))
from harness import Transfer, running_server, start_client


def forward(source, target, slow_until):
    with contextlib.suppress(OSError):
        while True:
            is_slow = time.monotonic() < slow_until
            chunk = source.recv(1000 if is_slow else 1 << 16)
            if not chunk:
                break
            target.sendall(chunk)
            time.sleep(1 if is_slow else 0)
    with contextlib.suppress(OSError):
        target.shutdown(socket.SHUT_RDWR)


def serve_link(listener):
    slow_until = time.monotonic() + 150
    while True:
        client, _ = listener.accept()
        relay = socket.socket()
        relay.setsockopt(socket.SOL_SOCKET, socket.SO_RCVBUF, 4096)  # so that the relay sees each step
        relay.connect(("127.0.0.1", int(os.environ["PORT"])))
        for direction in [(client, relay, 0), (relay, client, slow_until)]:
            threading.Thread(target=forward, args=direction, daemon=True).start()


with running_server():
    transfer = Transfer(8 << 20, piece_size=4 << 20)
    transfer.send(0, 2)
    link = socket.create_server(("127.0.0.1", 0))
    threading.Thread(target=serve_link, args=[link], daemon=True).start()
    url = transfer.url.replace(os.environ["URL"], f"http://127.0.0.1:{link.getsockname()[1]}")
    receiver = start_client("paris", ["receive.sh", url, "paris", transfer.copy_of("paris")], time_limit=300)
    assert receiver.wait() == 0, receiver.stderr.read()
    assert transfer.copy_of("paris").read_bytes() == transfer.original
