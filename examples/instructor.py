#!/usr/bin/env python3
"""For instructors: sets and closes a task, reviews an attempt, and prints the sheet as CSV.

    instructor.py HOST:PORT TOKEN assign TASK attempts=N [delay=MS] [loss=PERCENT] [knock=K]
        [position=P] [speed=V]
    instructor.py HOST:PORT TOKEN close TASK
    instructor.py HOST:PORT TOKEN review STUDENT RUN
    instructor.py HOST:PORT TOKEN sheet TASK

The cart begins P mm from the middle (-1200 to 1200), rolling at V mm/s (-3000 to 3000). The two have
to leave it room to stop on the rail.
"""
import csv
import socket
import sys
import time

TEMPORARY = ("ERR slow_down\n", "ERR not_saved\n")


def fields(words):
    return dict(word.split("=") for word in words)


def receive(lab, deadline):
    """Yields the datagrams that arrive before the deadline."""
    while (left := deadline - time.monotonic()) > 0:
        lab.settimeout(left)
        try:
            yield lab.recv(2048).decode()
        except socket.timeout:
            return


def ask(lab, request, expected):
    """Repeats a request until its reply comes, or it's refused for good."""
    reply = "no reply"
    for _ in range(10):
        lab.send(request.encode())
        for reply in receive(lab, time.monotonic() + 0.5):
            if reply.startswith(expected):
                return reply
            if reply.startswith("ERR") and reply not in TEMPORARY:
                sys.exit(f"{request.split()[0]} failed: {reply.strip()}")
    sys.exit(f"{request.split()[0]} failed: {reply.strip()}")


def all_lines(lab, request, heading):
    """Fetches every page, so that nothing is printed unless all of it came."""
    lines = []
    while True:
        page = ask(lab, f"{request} {len(lines)}", f"{heading} from={len(lines)} ")
        first, *rest = page.split("\n")[:-1]
        lines += rest
        if len(lines) >= int(fields(first.split()[1:])["lines"]):
            return lines


def print_sheet(lab, key, task):
    lines = all_lines(lab, f"MARKS {key} {task}", f"SHEET task={task}")
    sheet = csv.writer(sys.stdout, lineterminator="\n")
    sheet.writerow(["student", "used", "best_ms", "run"])
    for line in lines:
        _, student, *numbers = line.split(" ")
        mark = fields(numbers)
        sheet.writerow([student, mark["used"], mark["best"], mark["run"]])


def main(address, token, command, name, *rest):
    host, port = address.rsplit(":", 1)
    lab = socket.socket(socket.AF_INET, socket.SOCK_DGRAM)
    lab.connect((host, int(port)))
    key = ask(lab, f"LOGIN {token}", "WELCOME").split()[1]

    if command == "assign":
        print(ask(lab, " ".join(["ASSIGN", key, name, *rest]), "TERMS"), end="")
    elif command == "close" and not rest:
        print(ask(lab, f"CLOSE {key} {name}", "TERMS"), end="")
    elif command == "review" and len(rest) == 1 and rest[0].isdecimal():
        run = int(rest[0])
        print("\n".join(all_lines(lab, f"REVIEW {key} {name} {run}", f"PAGE run={run}")))
    elif command == "sheet" and not rest:
        print_sheet(lab, key, name)
    else:
        sys.exit(__doc__)


if __name__ == "__main__":
    if len(sys.argv) < 5:
        sys.exit(__doc__)
    main(*sys.argv[1:])
