#!/usr/bin/env python3
"""Starts the example controller for a student who already has a run."""
import itertools
import time

from classroom import Client, field, finish, run_example, server_with_lab1, start_example


def check_gave_way(done, number):
    assert done.returncode == 1 and not done.stdout, done
    assert f"run {number} " in done.stderr and "--stop-old" in done.stderr, done


def an_attempt_carries_on():
    ann = Client("ann")
    first = start_example("balance.py", "ann", "5", "task=lab1")
    while ann.ask("TRACE", "1") != "BUSY run=1":
        assert first.poll() is None, finish(first)
        time.sleep(0.05)

    time.sleep(1)
    second = run_example("balance.py", "ann", "1")
    done = finish(first)
    check_gave_way(second, 1)
    assert done.returncode == 0, done
    mark = ann.ask("MARKS", "lab1")
    assert field(mark, "used") == field(mark, "run") == "1" and int(field(mark, "best")) > 4500, mark


def a_waiting_run_is_only_stopped_on_request():
    bob = Client("bob")
    assert bob.ask("START", "delay=10") == "STARTED run=1 delay=10 loss=0"
    check_gave_way(run_example("balance.py", "bob", "1"), 1)
    assert bob.ask("RUNS") == "SAVED none"

    done = run_example("balance.py", "bob", "1", "--stop-old")
    assert done.returncode == 0 and done.stdout.startswith("summary why=stopped "), done
    assert bob.ask("RUNS") == "SAVED first=1 last=2"


def only_stop_old_ends_another_run(old_options, has_begun, new_options):
    """Whatever the old run is, and whatever the new one would be."""
    ann = Client("ann")
    assert Client("prof").ask("ASSIGN", "lab2 attempts=1").startswith("TERMS")
    ann.ask("START")
    ann.ask("STOP", "1")
    assert ann.ask("START", old_options).startswith("STARTED run=2 ")
    if has_begun:
        assert ann.ask("DRIVE", "2 1 0").startswith("READING")

    check_gave_way(run_example("balance.py", "ann", "0.1", *new_options), 2)
    assert ann.ask("RUNS") == "SAVED first=1 last=1"

    # The run is still going, and has had no command from the controller.
    reading = ann.ask("DRIVE", "2 2 0")
    assert field(reading, "command") == "applied" and (has_begun or field(reading, "t") == "0")

    options = [*new_options[:1], "--stop-old", *new_options[1:]]
    done = run_example("balance.py", "ann", "0.1", *options)
    assert done.returncode == 0 and all(word in done.stdout for word in new_options), done
    assert ann.ask("RUNS") == "SAVED first=1 last=3"


for check in [an_attempt_carries_on, a_waiting_run_is_only_stopped_on_request]:
    with server_with_lab1():
        check()

kinds = ["", "delay=10 knock=5", "task=lab1", "task=lab2"]
for old, has_begun, new in itertools.product(kinds[:3], [False, True], kinds):
    # The same START for a run that's waiting is a repeat, which gets STARTED and not BUSY.
    if has_begun or new != old:
        with server_with_lab1():
            only_stop_old_ends_another_run(old, has_begun, new.split())
