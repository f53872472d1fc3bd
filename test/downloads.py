#!/usr/bin/env python3
"""Tests which unfinished downloads are cut off, and measures the disk that the rest keep in use."""
import http.client, itertools, os, sys, time
from concurrent.futures import ThreadPoolExecutor
from pathlib import Path
from harness import Refusal, Transfer, running_server

PIECE = os.urandom(16 << 20)  # This is more than a connection's buffers take.
SIZE = len(PIECE)


def open_repeating(pieces, recipients, **terms):
    """Each of its pieces is PIECE."""
    return Transfer(pieces * SIZE, SIZE, recipients, original=PIECE * pieces, **terms)


def pieces_on_disk():
    """Counts those that have been deleted too, if the server still has them open."""
    found = set()
    for path in [*Path("data").rglob("*"), *Path(f"/proc/{server.pid}/fd").iterdir()]:
        try:
            file = path.stat()
        except FileNotFoundError:
            continue
        if file.st_size >= SIZE:
            found.add(file.st_ino)
    return len(found)


def expect_pieces_on_disk(count):
    deadline = time.monotonic() + 20  # The server drops a silent download after a minute anyway.
    while pieces_on_disk() != count:
        assert time.monotonic() < deadline, f"{pieces_on_disk()} pieces are on disk, and not {count}"
        time.sleep(0.1)


def a_recipient_cannot_keep_the_whole_file_on_disk():
    transfer = open_repeating(8, ["paris"])
    downloads = []
    for piece in range(8):
        transfer.send(piece, piece + 1)
        downloads.append(transfer.begin_download("paris", piece))
        transfer.acknowledge("paris", 0, (piece + 1) * SIZE)
    expect_pieces_on_disk(1)
    for download in downloads:
        download.close()
    expect_pieces_on_disk(0)


def is_finished(download, rest=PIECE):
    try:
        assert download.read() == rest
        return True
    except (http.client.IncompleteRead, ConnectionResetError):
        return False


def full_transfer():
    """The studio has filled the disk, and Rome has all of that."""
    transfer = open_repeating(4, ["paris", "rome"], allowance_seconds=1)
    transfer.send(0, 3)
    transfer.acknowledge("rome", 0, 3 * SIZE)
    return transfer


# Each way to discard the pieces of a full transfer returns how many the relay then holds.
def acknowledge(transfer):
    transfer.acknowledge("paris", 0, 3 * SIZE)
    return 0


def cancel(transfer):
    transfer.cancel()
    return 0


def defer(transfer):
    while transfer.next_step(wait=1) != "send":
        pass
    return 0


def defer_and_send_again(transfer):
    defer(transfer)
    transfer.send(3, 4)
    transfer.acknowledge("rome", 0, 4 * SIZE)
    transfer.send(0, 3)
    return 3


def each_person_finishes_just_one_discarded_piece():
    for name, discard in itertools.product(["studio", "paris"], [acknowledge, cancel, defer, defer_and_send_again]):
        transfer = full_transfer()
        downloads = [transfer.begin_download(name, piece) for piece in range(3)]
        held = discard(transfer)
        expect_pieces_on_disk(held + 1)
        assert sum(map(is_finished, downloads)) == 1, (name, discard)
        expect_pieces_on_disk(held)
        if discard != cancel:
            transfer.cancel()


def nobody_loses_a_download_to_another_or_while_its_piece_is_held():
    transfer = full_transfer()
    downloads = [transfer.begin_download(name, 0) for name in ["paris", "rome", "studio"]]
    downloads += [transfer.begin_download("paris", piece) for piece in [1, 1, 2, 2]]
    transfer.acknowledge("paris", 0, SIZE)
    time.sleep(1)
    assert all(map(is_finished, downloads))
    transfer.cancel()


def drop(transfer):
    transfer.drop("rome")


def drop_and_add(transfer):
    drop(transfer)
    transfer.add("rome")


def drop_and_cancel(transfer):
    drop(transfer)
    transfer.cancel()


def a_drop_ends_all_of_that_persons_downloads_and_nobody_elses():
    """Piece 0 has been discarded or is held, and so has a late download or doesn't."""
    for end, is_late in itertools.product([drop, drop_and_add, drop_and_cancel], [False, True]):
        transfer = full_transfer()
        kept = transfer.begin_download("paris", 1)
        downloads = [transfer.begin_download("rome", piece) for piece in range(3)]
        if is_late:
            transfer.acknowledge("paris", 0, SIZE)
            time.sleep(0.4)
        end(transfer)
        time.sleep(0.5)
        assert not any(map(is_finished, downloads)) and is_finished(kept), (end, is_late)
        if end != drop_and_cancel:
            transfer.cancel()
        expect_pieces_on_disk(0)


def a_sender_who_is_dropped_as_a_recipient_keeps_their_downloads():
    transfer = open_repeating(1, ["paris", "studio"])
    transfer.send(0, 1)
    download = transfer.begin_download("studio", 0)
    transfer.drop("studio")
    time.sleep(0.5)
    assert is_finished(download)
    transfer.cancel()


def a_drop_ends_a_wait_and_a_download_of_a_piece_that_is_still_held():
    transfer = Transfer(80 << 20, piece_size=40 << 20, recipients=["paris", "rome"])
    piece = transfer.piece(0)
    transfer.send(0, 1)
    paris, rome = [transfer.begin_download(name, 0) for name in ["paris", "rome"]]
    assert paris.read(1024) == rome.read(1024) == piece[:1024]
    with ThreadPoolExecutor() as pool:
        waiting = pool.submit(transfer.begin_download, "rome", 1, wait=20)
        time.sleep(0.5)
        drop(transfer)
        assert waiting.exception(timeout=1).status == 404
    assert not is_finished(rome, piece[1024:]) and is_finished(paris, piece[1024:])
    assert transfer.view("paris")["held_to"] == len(piece)


def downloads_that_are_sending_bytes_finish_under_an_embargo():
    transfer = full_transfer()
    downloads = [transfer.begin_download(name, piece) for name in ["paris", "studio"] for piece in range(3)]
    assert transfer.place_embargo()["embargoed"]
    time.sleep(0.5)
    assert all(map(is_finished, downloads))
    transfer.cancel()


def each_download_that_meets_an_embargo_gets_its_piece_or_a_refusal():
    transfer = Transfer(1 << 20, piece_size=None)
    transfer.send(0, 1)
    deadline = time.monotonic() + 8
    deliveries, embargoes = [], []

    def keep_downloading():
        while (began := time.monotonic()) < deadline:
            try:
                with transfer.begin_download("paris", 0) as reply:
                    assert reply.read() == transfer.original
                deliveries.append((began, time.monotonic()))
            except Refusal as refusal:
                assert (refusal.status, refusal.code) == (409, "embargoed")

    with ThreadPoolExecutor(4) as pool:
        readers = [pool.submit(keep_downloading) for _ in range(4)]
        while time.monotonic() < deadline:
            transfer.place_embargo()
            placed = time.monotonic()
            time.sleep(0.02)
            embargoes.append((placed, time.monotonic()))
            transfer.lift_embargo()
            time.sleep(0.01)
        for reader in readers:
            reader.result()

    assert deliveries
    assert not any(placed < began and ended < lifted for began, ended in deliveries for placed, lifted in embargoes)
    transfer.cancel()


if not Path("/proc/self/fd").exists():
    Path(os.environ["SKIP_FILE"]).write_text("There's no /proc to list the server's open files.")
    sys.exit()

with running_server(DISK=str(3 * SIZE)) as server:
    a_recipient_cannot_keep_the_whole_file_on_disk()
    each_person_finishes_just_one_discarded_piece()
    nobody_loses_a_download_to_another_or_while_its_piece_is_held()
    a_drop_ends_all_of_that_persons_downloads_and_nobody_elses()
    a_sender_who_is_dropped_as_a_recipient_keeps_their_downloads()
    downloads_that_are_sending_bytes_finish_under_an_embargo()
    each_download_that_meets_an_embargo_gets_its_piece_or_a_refusal()

with running_server(DISK="128MiB", DATA="large-pieces"):
    a_drop_ends_a_wait_and_a_download_of_a_piece_that_is_still_held()
