#!/usr/bin/env python3
"""Checks that each example says why the built server refused it, and prints no trace."""
from classroom import check_refused, server_with_lab1

with server_with_lab1():
    check_refused("START failed: ERR no_task", "balance.py", "ann", "1", "task=lab9")
    check_refused("REVIEW failed: ERR no_run", "instructor.py", "prof", "review", "ann", "1")
