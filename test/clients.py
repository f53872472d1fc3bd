#!/usr/bin/env python3
"""Runs the sample clients against the built server, on files and transfers that aren't fresh."""
import hashlib, itertools, os, signal, time
from harness import PIECE_SIZE, Transfer, path_with_stand_ins, running_server, stop

HASH_OF_AAAABBBB = "e5c1edb50ff8b4fcc3ead3a845ffbe1ad51c9dae5d44335a5c333b57ac8df062"


def a_longer_file_is_replaced():
    transfer = Transfer(10)
    transfer.send(0, 3)
    transfer.copy_of("paris").write_bytes(b"an earlier and longer take")
    assert transfer.receiver("paris").wait() == 0
    assert transfer.copy_of("paris").read_bytes() == transfer.original


def resuming_without_the_first_pieces_is_refused():
    transfer = Transfer(10)
    transfer.send(0, 3)
    transfer.acknowledge("paris", 0, 4)
    assert transfer.receiver("paris").wait() == 1


def a_file_that_is_longer_than_its_transfer_is_refused():
    transfer = Transfer(0)
    transfer.source.write_bytes(b"recorded since the transfer was opened")
    assert transfer.sender().wait() == 1


def interrupt_a_download(transfer, pieces):
    transfer.send(0, pieces)
    receiver = transfer.receiver("paris")
    transfer.wait_for("paris", pieces)
    stop(receiver)


def a_receiver_ends_with_the_original_or_leaves_the_file_alone():
    """It has to succeed unless some pieces were acknowledged by another download."""
    histories = ["none", "interrupted", "other transfer", "acknowledged before", "acknowledged during"]
    for size, old_size, history in itertools.product([10, 12], [None, 3, 10, 99], histories):
        transfer = Transfer(size)
        copy = transfer.copy_of("paris")
        old = None if old_size is None else os.urandom(old_size)
        if old is not None:
            copy.write_bytes(old)

        if history == "other transfer":
            other = Transfer(20, file_name=transfer.file_name)
            interrupt_a_download(other, 4)
            other.cancel()

        if history == "interrupted":
            interrupt_a_download(transfer, 1)
        else:
            transfer.send(0, 1)

        if history == "acknowledged before":
            transfer.acknowledge("paris", 0, 4)

        receiver = transfer.receiver("paris")
        if history == "acknowledged during":
            transfer.wait_for("paris", 1)
            os.killpg(receiver.pid, signal.SIGSTOP)
            transfer.send(1, transfer.pieces)
            transfer.acknowledge("paris", 0, size)
            os.killpg(receiver.pid, signal.SIGCONT)
        else:
            transfer.send(1, transfer.pieces)

        outcome = (receiver.wait(), copy.read_bytes() if copy.exists() else None)
        expected = (1, old) if history.startswith("acknowledged") else (0, transfer.original)
        assert outcome == expected, (size, old_size, history, outcome, expected)
        transfer.cancel()


def receivers_that_run_at_once_leave_the_original():
    transfer = Transfer(80)
    receivers = [transfer.receiver("paris") for _ in range(3)]
    transfer.send(0, transfer.pieces)
    assert sorted(receiver.wait() for receiver in receivers) == [0, 1, 1]
    assert transfer.copy_of("paris").read_bytes() == transfer.original


def a_sender_succeeds_just_if_its_whole_file_arrives():
    for size, file_size in itertools.product([0, 4, 10], repeat=2):
        transfer = Transfer(size)
        transfer.source.write_bytes(os.urandom(file_size))
        sender = transfer.sender()
        if size == file_size:
            assert (transfer.receiver("paris").wait(), sender.wait()) == (0, 0), size
            assert transfer.copy_of("paris").read_bytes() == transfer.source.read_bytes(), size
        else:
            assert sender.wait() == 1, (size, file_size)
            assert transfer.view()["held_to"] == 0, (size, file_size)


def a_file_that_is_replaced_partway_is_refused():
    transfer = Transfer(8, sha256=HASH_OF_AAAABBBB.upper())
    transfer.source.write_bytes(b"aaaabbbb")
    sender = transfer.sender()
    transfer.wait_until(lambda view: view["held_to"] == 4)
    transfer.source.write_bytes(b"ccccdddd")

    transfer.copy_of("paris").write_bytes(b"old")
    for _ in range(2):
        receiver = transfer.receiver("paris")
        assert receiver.wait() == 1 and b"SHA-256" in receiver.stderr.read()
        assert transfer.copy_of("paris").read_bytes() == b"old"
        assert transfer.view()["recipients"][0]["acknowledged"] == [{"from": 0, "to": 4}]
        assert transfer.next_step() == "wait_for_recipients"

    stop(sender)
    transfer.cancel()


def a_sender_starts_only_with_the_declared_file():
    for pieces_sent in [0, 1]:
        file_name = f"take \\{pieces_sent}.wav"  # sha256sum marks its output for such a name.
        transfer = Transfer(8, file_name=file_name, original=b"aaaabbbb", sha256=HASH_OF_AAAABBBB.upper())
        receiver = transfer.receiver("paris")
        transfer.send(0, pieces_sent)
        transfer.wait_for("paris", pieces_sent)

        transfer.source.write_bytes(b"ccccdddd")
        assert transfer.sender().wait() == 1
        assert transfer.view()["held_to"] == pieces_sent * PIECE_SIZE

        transfer.source.write_bytes(b"aaaabbbb")
        assert (transfer.sender().wait(), receiver.wait()) == (0, 0)
        assert transfer.copy_of("paris").read_bytes() == b"aaaabbbb"


def with_byte_changed(contents, at):
    return bytes(byte ^ (i == at) for i, byte in enumerate(contents))


def a_receiver_succeeds_just_if_its_file_has_the_declared_hash():
    """Whichever byte is wrong, if any. Only a success lets the sender be told that it's done."""
    for size in [1, 4, 10]:
        for wrong_byte in [None, *range(size)]:
            declared = os.urandom(size)
            sent = with_byte_changed(declared, wrong_byte)
            transfer = Transfer(size, original=sent, sha256=hashlib.sha256(declared).hexdigest())
            transfer.send(0, transfer.pieces)
            transfer.copy_of("paris").write_bytes(b"old")
            outcome = (transfer.receiver("paris").wait(), transfer.copy_of("paris").read_bytes(), transfer.next_step())
            expected = (0, declared, "done") if wrong_byte is None else (1, b"old", "wait_for_recipients")
            assert outcome == expected, (size, wrong_byte, outcome)


def a_receiver_with_nothing_to_acknowledge_checks_the_hash_too():
    """The file is empty, or the last run was stopped just after its last acknowledgment."""
    for size, is_declared in itertools.product([0, 10], [True, False]):
        joined = os.urandom(size)
        transfer = Transfer(size, sha256=hashlib.sha256(joined if is_declared else b"other").hexdigest())
        if size > 0:
            transfer.send(0, transfer.pieces)
            transfer.acknowledge("paris", 0, size)
            transfer.part_of("paris").write_bytes(joined)

        transfer.copy_of("paris").write_bytes(b"old")
        outcome = (transfer.receiver("paris").wait(), transfer.copy_of("paris").read_bytes())
        assert outcome == ((0, joined) if is_declared else (1, b"old")), (size, is_declared, outcome)


def stalled_by_rome(size=100):
    """Tokyo has the two pieces that fill the disk, and the sender has been told to wait."""
    transfer = Transfer(size, piece_size=10, recipients=["rome", "tokyo"], allowance_seconds=1)
    transfer.source.write_bytes(transfer.original)
    transfer.send(0, 2)
    transfer.part_of("tokyo").write_bytes(transfer.original[:20])
    transfer.acknowledge("tokyo", 0, 20)
    assert transfer.next_step() == "wait_for_recipients"
    return transfer


def who_is_away(view):
    return [person["name"] for person in view["recipients"] if person["away"]]


def expect_delivery(transfer, *clients):
    assert [client.wait() for client in clients] == [0, 0, 0]
    assert transfer.copy_of("rome").read_bytes() == transfer.copy_of("tokyo").read_bytes() == transfer.original


def a_receiver_returns_when_it_starts_and_all_finish_after_a_restart():
    with running_server(DISK="20", DATA="restarted"):
        transfer = stalled_by_rome()
        transfer.run_until(transfer.sender(), lambda view: (view["held_to"], who_is_away(view)) == (40, ["rome"]))
        transfer.run_until(transfer.receiver("rome"), lambda view: who_is_away(view) == [])
        transfer.run_until(transfer.sender(), lambda view: (view["pass"], view["held_to"]) == (2, 20))

    with running_server(DISK="20", DATA="restarted"):
        assert who_is_away(transfer.view()) == ["tokyo"]
        expect_delivery(transfer, transfer.sender(), transfer.receiver("rome"), transfer.receiver("tokyo"))


def a_receiver_returns_if_it_is_deferred_while_it_waits():
    transfer = stalled_by_rome()
    time.sleep(1.1)
    rome = transfer.receiver("rome")
    transfer.wait_until(lambda view: view["held_from"] == 20)
    assert transfer.next_step() == "send"  # Only now is Rome's stall counted.
    assert transfer.view()["recipients"][0]["status"] == "deferred"
    transfer.wait_until(lambda view: who_is_away(view) == [])
    expect_delivery(transfer, transfer.sender(), rome, transfer.receiver("tokyo"))


def receivers_that_need_longer_than_the_allowance_for_each_piece_finish():
    path = path_with_stand_ins(dd='sleep $DELAY; exec $real "$@"')
    transfer = stalled_by_rome(size=40)
    rome = transfer.receiver("rome", PATH=path, DELAY="1.5")
    tokyo = transfer.receiver("tokyo", PATH=path, DELAY="4")
    while (told := transfer.ask())["step"] != "done":
        assert not rome.poll() and not tokyo.poll()
        if told["step"] == "send":
            transfer.send(told["piece"], told["piece"] + 1)
        time.sleep(0.1)

    assert told["pass"] > 1
    expect_delivery(transfer, transfer.sender(), rome, tokyo)


def with_rome_one_piece_in(transfer):
    rome = transfer.receiver("rome")
    transfer.wait_for("rome", 1)
    return rome


def expect_rome_to_finish(transfer, rome):
    """It may take one more run."""
    if rome.wait() != 0:
        assert transfer.copy_of("rome").read_bytes() == b"old"
        assert transfer.receiver("rome").wait() == 0
    assert transfer.copy_of("rome").read_bytes() == transfer.original
    assert transfer.view()["recipients"][1]["status"] == "done"
    transfer.cancel()


def a_dropped_receiver_fails_and_succeeds_only_once_it_is_done():
    transfer = Transfer(40, piece_size=10, recipients=["paris", "rome"])
    transfer.send(0, 1)
    transfer.copy_of("rome").write_bytes(b"old")
    rome = with_rome_one_piece_in(transfer)
    transfer.drop("rome")
    assert rome.wait() != 0 and transfer.copy_of("rome").read_bytes() == b"old"

    transfer.add("rome")
    rome = with_rome_one_piece_in(transfer)
    os.killpg(rome.pid, signal.SIGSTOP)
    transfer.drop("rome")
    transfer.add("rome")
    transfer.send(1, 4)
    os.killpg(rome.pid, signal.SIGCONT)
    expect_rome_to_finish(transfer, rome)


def a_receiver_notices_being_dropped_and_added_between_its_requests():
    """That happens as it writes one of the pieces, so none of its requests is refused."""
    path = path_with_stand_ins(dd="""
      case "$*" in *"seek=$PIECE "*)
        for method in DELETE PUT; do as_studio -o /dev/null -X $method "$ROME"; done
      esac
      exec $real "$@"
    """)

    for piece in range(4):
        transfer = Transfer(40, piece_size=10, recipients=["paris", "rome"])
        transfer.send(0, 4)
        transfer.copy_of("rome").write_bytes(b"old")
        rome = transfer.receiver("rome", PATH=path, PIECE=str(piece), ROME=transfer.url + "/recipients/rome")
        assert rome.wait() == (0 if piece == 0 else 1), piece  # Before piece 0, there's nothing to forget.
        expect_rome_to_finish(transfer, rome)


def the_clients_deliver_a_complete_transfer_to_a_newcomer():
    transfer = Transfer(40, piece_size=10)
    transfer.source.write_bytes(transfer.original)
    for name in ["paris", "rome"]:
        transfer.add(name)
        assert [client.wait() for client in [transfer.sender(), transfer.receiver(name)]] == [0, 0]
        assert transfer.copy_of(name).read_bytes() == transfer.original


def the_clients_wait_through_an_embargo():
    transfer = Transfer(40, piece_size=10)
    transfer.source.write_bytes(transfer.original)
    transfer.copy_of("paris").write_bytes(b"old")
    transfer.place_embargo()
    clients = [transfer.sender(), transfer.receiver("paris")]
    time.sleep(7)
    assert [client.poll() for client in clients] == [None, None]
    assert transfer.view()["recipients"][0]["acknowledged"] == [] and transfer.copy_of("paris").read_bytes() == b"old"

    transfer.lift_embargo()
    assert [client.wait() for client in clients] == [0, 0]
    assert transfer.copy_of("paris").read_bytes() == transfer.original


a_receiver_returns_when_it_starts_and_all_finish_after_a_restart()

with running_server(DISK="20", DATA="two-pieces"):
    a_receiver_returns_if_it_is_deferred_while_it_waits()
    receivers_that_need_longer_than_the_allowance_for_each_piece_finish()
    the_clients_deliver_a_complete_transfer_to_a_newcomer()
    the_clients_wait_through_an_embargo()

with running_server(DISK="100", DATA="whole-file"):
    a_dropped_receiver_fails_and_succeeds_only_once_it_is_done()
    a_receiver_notices_being_dropped_and_added_between_its_requests()

with running_server(DISK="4", DATA="one-piece"):
    a_sender_starts_only_with_the_declared_file()
    a_file_that_is_replaced_partway_is_refused()

with running_server():
    a_longer_file_is_replaced()
    resuming_without_the_first_pieces_is_refused()
    a_file_that_is_longer_than_its_transfer_is_refused()
    a_receiver_ends_with_the_original_or_leaves_the_file_alone()
    receivers_that_run_at_once_leave_the_original()
    a_sender_succeeds_just_if_its_whole_file_arrives()
    a_receiver_succeeds_just_if_its_file_has_the_declared_hash()
    a_receiver_with_nothing_to_acknowledge_checks_the_hash_too()
