#!/usr/bin/env python3
"""Has the example controller make full attempts on the built server, which takes over a minute.

    stet build && PROGRAM=$PWD/tmp/main PORT=7000 slow/full_marks.py
"""
import pathlib
import sys
import time

sys.path.insert(0, str(pathlib.Path(__file__).resolve().parent.parent / "test"))
from classroom import Client, finish, server_with_lab1, start_example

with server_with_lab1():
    for terms in ["lab2 attempts=1 delay=40", "lab3 attempts=1 delay=500 loss=10"]:
        assert Client("prof").ask("ASSIGN", terms).startswith("TERMS")

    deadline = time.monotonic() + 70
    options = {"ann": "task=lab2", "bob": "task=lab3", "prof": "loss=100"}
    controllers = [
        start_example("balance.py", name, "60", option) for name, option in options.items()
    ]
    ann, bob, prof = [finish(each, deadline - time.monotonic()) for each in controllers]

for done, summary in [
    (ann, "summary why=time_up ms=60000 balance_ms=60000 "),
    (bob, "summary why=time_up ms=60000 "),
    (prof, "summary why=stopped ms=0 "),
]:
    assert done.returncode == 0 and done.stdout.startswith(summary), (done.stdout[:100], done.stderr)
