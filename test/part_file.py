#!/usr/bin/env python3
"""Takes receive.sh's part file away from it, in one way or another, while it runs."""
import itertools, json, os, shutil
from pathlib import Path
from harness import Transfer, running_server, token_of


def part_of(transfer):
    return Path(f"{transfer.file}.{transfer.view()['id']}.part")


def cut_in_half(part):
    os.truncate(part, 10)


def swap(part):
    Path("other").write_bytes(b"x" * 20)
    Path("other").rename(part)


def a_part_that_is_lost_during_a_wait_is_noticed():
    for spoil in [Path.unlink, cut_in_half, swap]:
        transfer = Transfer(40, piece_size=10)
        transfer.send(0, 2)
        copy = transfer.file
        copy.write_bytes(b"old")
        receiver = transfer.receiver()
        transfer.wait_for_paris(2)
        spoil(part_of(transfer))

        transfer.file = Path("original.wav")
        transfer.file.write_bytes(transfer.original)
        sender = transfer.sender()
        outcome = (receiver.wait(), copy.read_bytes(), transfer.view()["recipients"][0]["next_piece"])
        sender.terminate()
        sender.communicate()
        assert outcome == (1, b"old", 2), (spoil, outcome)
        transfer.cancel()


SPOILERS = [
    'rm "$PART"',
    'truncate -s -1 "$PART"',
    'truncate -s 0 "$PART"',
    'head -c "$(wc -c < "$PART")" /dev/zero > other; mv other "$PART"',
]


def meddling_path():
    """Its curl and dd run $SPOIL at step number $AT, if the part has any bytes by then.

    There's a step after each request, and before and after each write.
    """
    Path("meddling").mkdir()
    for program, first_step in [("curl", ""), ("dd", "step")]:
        wrapper = Path("meddling", program)
        wrapper.write_text(f"""#!/bin/sh
step() {{
  echo >> steps
  [ "$(wc -l < steps)" -eq "$AT" ] && [ -s "$PART" ] || return
  eval "$SPOIL"
  {shutil.which("curl")} -s -H "Authorization: Bearer {token_of("studio")}" "$TRANSFER" > view-when-spoiled
}}
{first_step}
{shutil.which(program)} "$@"
code=$?
step
exit $code
""")
        wrapper.chmod(0o755)
    return f"{Path('meddling').absolute()}:{os.environ['PATH']}"


def a_receiver_succeeds_only_with_every_piece_whenever_its_part_is_spoiled():
    """An earlier run may have left bytes that it didn't acknowledge."""
    path, copy, spoiled = meddling_path(), Path("paris.wav"), Path("view-when-spoiled")
    for spoiler, bytes_left in itertools.product(SPOILERS, [0, 6]):
        for step in itertools.count(1):
            transfer = Transfer(10)
            transfer.send(0, transfer.pieces)
            part = Path(f"{copy}.{transfer.view()['id']}.part")
            part.write_bytes(b"?" * bytes_left)
            copy.write_bytes(b"old")
            Path("steps").write_text("")
            spoiled.unlink(missing_ok=True)

            settings = dict(PATH=path, SPOIL=spoiler, AT=str(step), PART=str(part), TRANSFER=transfer.url)
            outcome = (transfer.receiver_for("paris", **settings).wait(), copy.read_bytes())
            case = (spoiler, bytes_left, step, outcome)
            if spoiled.exists():
                assert outcome == (1, b"old"), case
                assert transfer.view() == json.loads(spoiled.read_text()), case
                outcome = (transfer.receiver_for("paris").wait(), copy.read_bytes())
                assert outcome in [(1, b"old"), (0, transfer.original)], ("run again", case, outcome)
            else:
                assert outcome == (0, transfer.original), case

            transfer.cancel()
            if len(Path("steps").read_text()) < step:
                break


with running_server():
    a_receiver_succeeds_only_with_every_piece_whenever_its_part_is_spoiled()

with running_server(DISK="20", DATA="two-pieces"):
    a_part_that_is_lost_during_a_wait_is_noticed()
