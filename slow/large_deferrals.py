#!/usr/bin/env python3
"""Runs test/deferrals.py at larger sizes.

Run it in an empty folder, with PROGRAM, PORT and URL set as they are for the scripts in test/.
"""
import sys
from pathlib import Path

sys.path.append(str(Path(__file__).parent.parent / "test"))
from deferrals import a_waiting_sender_gets_the_disk

a_waiting_sender_gets_the_disk(transfers=4, piece_size=32 << 10, pieces=8192)
a_waiting_sender_gets_the_disk(transfers=12, recipients=100)
a_waiting_sender_gets_the_disk(transfers=99, piece_size=3, pieces=500, recipients=100)
