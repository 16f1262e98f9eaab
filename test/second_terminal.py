#!/usr/bin/env python3
"""Starts the example controller for a student who already has a run."""
import time

from classroom import Client, field, finish, fresh_server, launch, run


def check_gave_way(done, number):
    assert done.returncode == 1 and not done.stdout, done
    assert f"run {number} " in done.stderr and "--stop-old" in done.stderr, done


def an_attempt_carries_on():
    ann = Client("ann")
    first = launch("balance.py", "ann", "5", "task=lab1")
    while ann.ask("TRACE", "1") != "BUSY run=1":
        assert first.poll() is None, finish(first)
        time.sleep(0.05)

    time.sleep(1)
    second = run("balance.py", "ann", "1")
    done = finish(first)
    check_gave_way(second, 1)
    assert done.returncode == 0, done
    mark = ann.ask("MARKS", "lab1")
    assert field(mark, "used") == field(mark, "run") == "1" and int(field(mark, "best")) > 4500, mark


def a_waiting_run_is_only_stopped_on_request():
    bob = Client("bob")
    assert bob.ask("START", "delay=10") == "STARTED run=1 delay=10 loss=0"
    check_gave_way(run("balance.py", "bob", "1"), 1)
    assert bob.ask("RUNS") == "SAVED none"

    done = run("balance.py", "bob", "1", "--stop-old")
    assert done.returncode == 0 and done.stdout.startswith("summary why=stopped "), done
    assert bob.ask("RUNS") == "SAVED first=1 last=2"


for check in [an_attempt_carries_on, a_waiting_run_is_only_stopped_on_request]:
    with fresh_server():
        check()
