#!/usr/bin/env python3
"""Asks instructor.py for a sheet while the built server can't save an attempt, and afterward."""
import os
import pathlib
import resource
import sys
import time

from classroom import Client, check_refused, example_output, server_with_lab1

if not hasattr(resource, "prlimit"):
    pathlib.Path(os.environ["SKIP_FILE"]).write_text("it needs prlimit to make writes fail")
    sys.exit()

with server_with_lab1() as server:
    ann = Client("ann")
    ann.ask("START", "task=lab1")
    ann.ask("DRIVE", "1 1 0")
    usual = resource.prlimit(server.pid, resource.RLIMIT_FSIZE)
    resource.prlimit(server.pid, resource.RLIMIT_FSIZE, (0, usual[1]))
    assert ann.ask("STOP", "1") == "ERR not_saved"
    check_refused("MARKS failed: ERR not_saved", "instructor.py", "prof", "sheet", "lab1")

    resource.prlimit(server.pid, resource.RLIMIT_FSIZE, usual)
    deadline = time.monotonic() + 30
    while ann.ask("STOP", "1") == "ERR not_saved":
        assert time.monotonic() < deadline, "the attempt was never saved"

    sheet = example_output("instructor.py", "prof", "sheet", "lab1")
    student, used, _, number = sheet.splitlines()[1].split(",")
    assert (student, used, number) == ("ann", "1", "1"), sheet
