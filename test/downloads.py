#!/usr/bin/env python3
"""Tests which unfinished downloads are cut off, and measures the disk that the rest keep in use."""
import http.client, itertools, json, os, socket, sys, time, urllib.error, urllib.request
from concurrent.futures import ThreadPoolExecutor
from pathlib import Path
from harness import call, open_transfer, running_server, token_of

PIECE = os.urandom(16 << 20)  # This is more than a connection's buffers take.
SIZE = len(PIECE)


def begin_download(name, url, piece):
    connection = http.client.HTTPConnection("127.0.0.1", int(os.environ["PORT"]), timeout=60)
    connection.connect()
    connection.sock.setsockopt(socket.SOL_SOCKET, socket.SO_RCVBUF, 1 << 18)
    path = url.removeprefix(os.environ["URL"])
    connection.request("GET", f"{path}/pieces/{piece}", headers={"Authorization": f"Bearer {token_of(name)}"})
    reply = connection.getresponse()
    assert reply.status == 200
    return reply


def pieces_on_disk():
    """Counts those that have been deleted too, if the server still has them open."""
    found = set()
    for path in [*Path("data").rglob("*"), *Path(f"/proc/{server.pid}/fd").iterdir()]:
        try:
            file = path.stat()
        except FileNotFoundError:
            continue
        if file.st_size >= SIZE:
            found.add(file.st_ino)
    return len(found)


def expect_pieces_on_disk(count):
    deadline = time.monotonic() + 20  # The server drops a silent download after a minute anyway.
    while pieces_on_disk() != count:
        assert time.monotonic() < deadline, f"{pieces_on_disk()} pieces are on disk, and not {count}"
        time.sleep(0.1)


def a_recipient_cannot_keep_the_whole_file_on_disk():
    url = open_transfer(size=8 * SIZE, piece_size=SIZE, recipients=["paris"])
    downloads = []
    for piece in range(8):
        call("studio", "PUT", f"{url}/pieces/{piece}", PIECE)
        downloads.append(begin_download("paris", url, piece))
        call("paris", "POST", f"{url}/acks", {"from": 0, "to": (piece + 1) * SIZE})
    expect_pieces_on_disk(1)
    for download in downloads:
        download.close()
    expect_pieces_on_disk(0)


def is_finished(download, rest=PIECE):
    try:
        assert download.read() == rest
        return True
    except (http.client.IncompleteRead, ConnectionResetError):
        return False


def send(url, pieces):
    for piece in range(pieces):
        call("studio", "PUT", f"{url}/pieces/{piece}", PIECE)


def full_transfer():
    """The studio has filled the disk, and Rome has all of that."""
    url = open_transfer(size=4 * SIZE, piece_size=SIZE, recipients=["paris", "rome"], allowance_seconds=1)
    send(url, 3)
    call("rome", "POST", f"{url}/acks", {"from": 0, "to": 3 * SIZE})
    return url


# Each way to discard the pieces of a full transfer returns how many the relay then holds.
def acknowledge(url):
    call("paris", "POST", f"{url}/acks", {"from": 0, "to": 3 * SIZE})
    return 0


def cancel(url):
    call("studio", "DELETE", url)
    return 0


def defer(url):
    while call("studio", "POST", f"{url}/next?wait=1")["step"] != "send":
        pass
    return 0


def defer_and_send_again(url):
    defer(url)
    call("studio", "PUT", f"{url}/pieces/3", PIECE)
    call("rome", "POST", f"{url}/acks", {"from": 0, "to": 4 * SIZE})
    send(url, 3)
    return 3


def each_person_finishes_just_one_discarded_piece():
    for name, discard in itertools.product(["studio", "paris"], [acknowledge, cancel, defer, defer_and_send_again]):
        url = full_transfer()
        downloads = [begin_download(name, url, piece) for piece in range(3)]
        held = discard(url)
        expect_pieces_on_disk(held + 1)
        assert sum(map(is_finished, downloads)) == 1, (name, discard)
        expect_pieces_on_disk(held)
        if discard != cancel:
            cancel(url)


def nobody_loses_a_download_to_another_or_while_its_piece_is_held():
    url = full_transfer()
    downloads = [begin_download(name, url, 0) for name in ["paris", "rome", "studio"]]
    downloads += [begin_download("paris", url, piece) for piece in [1, 1, 2, 2]]
    call("paris", "POST", f"{url}/acks", {"from": 0, "to": SIZE})
    time.sleep(1)
    assert all(map(is_finished, downloads))
    cancel(url)


def drop(url, name="rome"):
    call("studio", "DELETE", f"{url}/recipients/{name}")


def drop_and_add(url):
    drop(url)
    call("studio", "PUT", f"{url}/recipients/rome")


def drop_and_cancel(url):
    drop(url)
    cancel(url)


def a_drop_ends_all_of_that_persons_downloads_and_nobody_elses():
    """Piece 0 has been discarded or is held, and so has a late download or doesn't."""
    for end, is_late in itertools.product([drop, drop_and_add, drop_and_cancel], [False, True]):
        url = full_transfer()
        kept = begin_download("paris", url, 1)
        downloads = [begin_download("rome", url, piece) for piece in range(3)]
        if is_late:
            call("paris", "POST", f"{url}/acks", {"from": 0, "to": SIZE})
            time.sleep(0.4)
        end(url)
        time.sleep(0.5)
        assert not any(map(is_finished, downloads)) and is_finished(kept), (end, is_late)
        if end != drop_and_cancel:
            cancel(url)
        expect_pieces_on_disk(0)


def a_sender_who_is_dropped_as_a_recipient_keeps_their_downloads():
    url = open_transfer(size=SIZE, piece_size=SIZE, recipients=["paris", "studio"])
    send(url, 1)
    download = begin_download("studio", url, 0)
    drop(url, "studio")
    time.sleep(0.5)
    assert is_finished(download)
    cancel(url)


def a_drop_ends_a_wait_and_a_download_of_a_piece_that_is_still_held():
    piece = os.urandom(40 << 20)
    url = open_transfer(size=2 * len(piece), piece_size=len(piece), recipients=["paris", "rome"])
    call("studio", "PUT", f"{url}/pieces/0", piece)
    paris, rome = [begin_download(name, url, 0) for name in ["paris", "rome"]]
    assert paris.read(1024) == rome.read(1024) == piece[:1024]
    with ThreadPoolExecutor() as pool:
        waiting = pool.submit(call, "rome", "GET", f"{url}/pieces/1?wait=20")
        time.sleep(0.5)
        drop(url)
        assert waiting.exception(timeout=1).code == 404
    assert not is_finished(rome, piece[1024:]) and is_finished(paris, piece[1024:])
    assert call("paris", "GET", url)["held_to"] == len(piece)


def downloads_that_are_sending_bytes_finish_under_an_embargo():
    url = full_transfer()
    downloads = [begin_download(name, url, piece) for name in ["paris", "studio"] for piece in range(3)]
    assert call("studio", "PUT", f"{url}/embargo")["embargoed"]
    time.sleep(0.5)
    assert all(map(is_finished, downloads))
    cancel(url)


def each_download_that_meets_an_embargo_gets_its_piece_or_a_refusal():
    piece = os.urandom(1 << 20)
    url = open_transfer(size=len(piece), recipients=["paris"])
    call("studio", "PUT", f"{url}/pieces/0", piece)
    request = urllib.request.Request(f"{url}/pieces/0", headers={"Authorization": f"Bearer {token_of('paris')}"})
    deadline = time.monotonic() + 8
    deliveries, embargoes = [], []

    def keep_downloading():
        while (began := time.monotonic()) < deadline:
            try:
                with urllib.request.urlopen(request) as reply:
                    assert reply.read() == piece
                deliveries.append((began, time.monotonic()))
            except urllib.error.HTTPError as refusal:
                assert (refusal.code, json.load(refusal)["error"]) == (409, "embargoed")

    with ThreadPoolExecutor(4) as pool:
        readers = [pool.submit(keep_downloading) for _ in range(4)]
        while time.monotonic() < deadline:
            call("studio", "PUT", f"{url}/embargo")
            placed = time.monotonic()
            time.sleep(0.02)
            embargoes.append((placed, time.monotonic()))
            call("studio", "DELETE", f"{url}/embargo")
            time.sleep(0.01)
        for reader in readers:
            reader.result()

    assert deliveries
    assert not any(placed < began and ended < lifted for began, ended in deliveries for placed, lifted in embargoes)
    cancel(url)


if not Path("/proc/self/fd").exists():
    Path(os.environ["SKIP_FILE"]).write_text("There's no /proc to list the server's open files.")
    sys.exit()

with running_server(DISK=str(3 * SIZE)) as server:
    a_recipient_cannot_keep_the_whole_file_on_disk()
    each_person_finishes_just_one_discarded_piece()
    nobody_loses_a_download_to_another_or_while_its_piece_is_held()
    a_drop_ends_all_of_that_persons_downloads_and_nobody_elses()
    a_sender_who_is_dropped_as_a_recipient_keeps_their_downloads()
    downloads_that_are_sending_bytes_finish_under_an_embargo()
    each_download_that_meets_an_embargo_gets_its_piece_or_a_refusal()

with running_server(DISK="128MiB", DATA="large-pieces"):
    a_drop_ends_a_wait_and_a_download_of_a_piece_that_is_still_held()
