#!/usr/bin/env python3
"""Grades a class of 500 on the built server, with the two example scripts."""
import csv
import io
import os
import pathlib
import re
import socket
import subprocess
import sys

examples = pathlib.Path(__file__).parent.parent / "examples"
port = int(os.environ["PORT"])

# Some names are as long as they can be, and some could trip up a script or a spreadsheet.
students = ["ann", 'o"neil,jo', "a=b", "zoë", "no\u00a0break\u2028"]
students += [f"{i}".ljust(255, "x") for i in range(20)]
students += [f"student-{i}" for i in range(500 - len(students))]
roles = {"prof": 1, **{name: 0 for name in students}, "ta": 1}
tokens = {name: f"token-number-{i}-0123456789" for i, name in enumerate(roles)}


def run(script, name, *arguments):
    command = [sys.executable, examples / script, f"127.0.0.1:{port}", tokens[name], *arguments]
    return subprocess.run(command, capture_output=True, encoding="utf-8")


def output(script, name, *arguments):
    done = run(script, name, *arguments)
    assert done.returncode == 0, done.stderr
    return done.stdout


def check_refused(word, script, name, *arguments):
    done = run(script, name, *arguments)
    assert done.returncode == 1 and f"ERR {word}" in done.stderr and not done.stdout, done


def check_page_sizes():
    lab = socket.socket(socket.AF_INET, socket.SOCK_DGRAM)
    lab.connect(("127.0.0.1", port))
    lab.settimeout(20)
    lab.send(f"LOGIN {tokens['ta']}".encode())
    key = lab.recv(4096).decode().split()[1]
    at = 0
    while at < 500:
        lab.send(f"MARKS {key} lab1 {at}".encode())
        page = lab.recv(4096)
        heading = re.match(rb"SHEET task=lab1 from=%d next=(\d+) lines=500\n" % at, page)
        assert heading and len(page) <= 1200 and int(heading[1]) > at, page
        at = int(heading[1])


def grade():
    terms = "TERMS task=lab1 state=open attempts=1 delay=40 loss=0 knock=800\n"
    assign = ["assign", "lab1", "attempts=1", "delay=40", "knock=800"]
    assert output("instructor.py", "prof", *assign) == terms
    check_refused("forbidden", "instructor.py", "ann", *assign)

    trace = output("balance.py", "ann", "3", "task=lab1")
    summary = re.match(r"summary .* balance_ms=(\d+) .* knock=800 task=lab1 attempt=1\n", trace)
    assert summary, trace
    check_refused("no_attempts", "balance.py", "ann", "3", "task=lab1")
    assert output("instructor.py", "ta", "close", "lab1") == terms.replace("open", "closed")
    assert output("instructor.py", "prof", "review", "ann", "1") == trace

    sheet = output("instructor.py", "prof", "sheet", "lab1")
    expected = [["student", "used", "best_ms", "run"]]
    for name in sorted(students, key=str.encode):
        expected.append([name, "1", summary[1], "1"] if name == "ann" else [name, "0", "0", "0"])
    assert list(csv.reader(io.StringIO(sheet))) == expected, sheet
    check_page_sizes()


roster = "".join(f"{name} {role} {tokens[name]}\n" for name, role in roles.items())
pathlib.Path("roster").write_text(roster, encoding="utf-8")
command = [os.environ["PROGRAM"], "--listen", f"127.0.0.1:{port}", "--roster", "roster"]
with subprocess.Popen(command, stdout=subprocess.PIPE) as server:
    try:
        assert server.stdout.readline(), "the server didn't start"
        grade()
    finally:
        server.terminate()
