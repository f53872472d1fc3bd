#!/usr/bin/env python3
"""Measures the disk that unfinished downloads keep in use, by the files that the server has open."""
import http.client, os, socket, sys, time
from pathlib import Path
from harness import call, open_transfer, running_server, token_of

PIECE = os.urandom(16 << 20)  # This is more than a connection's buffers take.
SIZE = len(PIECE)


def begin_download(name, url, piece):
    connection = http.client.HTTPConnection("127.0.0.1", int(os.environ["PORT"]), timeout=60)
    connection.connect()
    connection.sock.setsockopt(socket.SOL_SOCKET, socket.SO_RCVBUF, 1 << 18)
    path = url.removeprefix(os.environ["URL"])
    connection.request("GET", f"{path}/pieces/{piece}", headers={"Authorization": f"Bearer {token_of(name)}"})
    reply = connection.getresponse()
    assert reply.status == 200
    return reply


def pieces_on_disk():
    """Counts those that have been deleted too, if the server still has them open."""
    found = set()
    for path in [*Path("data").rglob("*"), *Path(f"/proc/{server.pid}/fd").iterdir()]:
        try:
            file = path.stat()
        except FileNotFoundError:
            continue
        if file.st_size >= SIZE:
            found.add(file.st_ino)
    return len(found)


def expect_pieces_on_disk(count):
    deadline = time.monotonic() + 20  # The server drops a silent download after a minute anyway.
    while pieces_on_disk() != count:
        assert time.monotonic() < deadline, f"{pieces_on_disk()} pieces are on disk, and not {count}"
        time.sleep(0.1)


def a_recipient_cannot_keep_the_whole_file_on_disk():
    url = open_transfer(size=8 * SIZE, piece_size=SIZE, recipients=["paris"])
    downloads = []
    for piece in range(8):
        call("studio", "PUT", f"{url}/pieces/{piece}", PIECE)
        downloads.append(begin_download("paris", url, piece))
        call("paris", "POST", f"{url}/acks", {"from": 0, "to": (piece + 1) * SIZE})
    expect_pieces_on_disk(1)
    for download in downloads:
        download.close()
    expect_pieces_on_disk(0)


if not Path("/proc/self/fd").exists():
    Path(os.environ["SKIP_FILE"]).write_text("There's no /proc to list the server's open files.")
    sys.exit()

with running_server(DISK=str(3 * SIZE)) as server:
    a_recipient_cannot_keep_the_whole_file_on_disk()
