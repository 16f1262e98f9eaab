#!/usr/bin/env python3
"""Grades a class of 500 on the built server, with the two example scripts."""
import csv
import io
import re

from classroom import Client, check_refused, example_output, server

# Some names are as long as they can be, and some could trip up a script or a spreadsheet.
students = ["ann", 'o"neil,jo', "a=b", "zoë", "no\u00a0break\u2028"]
students += [f"{i}".ljust(255, "x") for i in range(20)]
students += [f"student-{i}" for i in range(500 - len(students))]
roles = {"prof": 1, **{name: 0 for name in students}, "ta": 1}


def check_page_sizes():
    ta = Client("ta")
    at = 0
    while at < 500:
        page = ta.ask_bytes("MARKS", f"lab1 {at}")
        heading = re.match(rb"SHEET task=lab1 from=%d next=(\d+) lines=500\n" % at, page)
        assert heading and len(page) <= 1200 and int(heading[1]) > at, page
        at = int(heading[1])


def grade():
    terms = "TERMS task=lab1 state=open attempts=1 delay=40 loss=0 knock=800\n"
    assign = ["assign", "lab1", "attempts=1", "delay=40", "knock=800"]
    assert example_output("instructor.py", "prof", *assign) == terms
    check_refused("ASSIGN failed: ERR forbidden", "instructor.py", "ann", *assign)

    trace = example_output("balance.py", "ann", "3", "task=lab1")
    summary = re.match(r"summary .* balance_ms=(\d+) .* knock=800 task=lab1 attempt=1\n", trace)
    assert summary, trace
    check_refused("START failed: ERR no_attempts", "balance.py", "ann", "3", "task=lab1")
    closed = example_output("instructor.py", "ta", "close", "lab1")
    assert closed == terms.replace("open", "closed")
    assert example_output("instructor.py", "prof", "review", "ann", "1") == trace

    sheet = example_output("instructor.py", "prof", "sheet", "lab1")
    expected = [["student", "used", "best_ms", "run"]]
    for name in sorted(students, key=str.encode):
        expected.append([name, "1", summary[1], "1"] if name == "ann" else [name, "0", "0", "0"])
    assert list(csv.reader(io.StringIO(sheet))) == expected, sheet
    check_page_sizes()


with server(roles):
    grade()
