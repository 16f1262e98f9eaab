#!/usr/bin/env python3
"""A starting point for students: balances the pole for one run, and prints its trace.

    balance.py HOST:PORT TOKEN SECONDS [delay=MS] [loss=PERCENT] [knock=K] [position=P] [speed=V]
        [--stop-old]
    balance.py HOST:PORT TOKEN SECONDS task=NAME [--stop-old]

With SECONDS of 60 or more, it drives until the run's time is up.

The cart begins P mm from the middle (-1200 to 1200), rolling at V mm/s (-3000 to 3000). The two have
to leave it room to stop on the rail.

If you have another run that hasn't ended, it's left alone, unless you give --stop-old. An attempt
that's stopped that way still counts.
"""
import socket
import sys
import time

PERIOD = 0.02  # seconds between commands
MAX_PUSH = 10000
RUN_SECONDS = 60
PATIENCE = 5  # seconds to keep driving after the run's time should be up


def fields(line):
    return dict(word.split("=") for word in line.split() if "=" in word)


def receive(lab, deadline):
    """Yields the datagrams that arrive before the deadline."""
    while (left := deadline - time.monotonic()) > 0:
        lab.settimeout(left)
        try:
            yield lab.recv(2048).decode()
        except socket.timeout:
            return


def ask(lab, request, expected):
    """Repeats a request until its reply comes. Every request is safe to repeat."""
    reply = "no reply"
    for _ in range(10):
        lab.send(request.encode())
        for reply in receive(lab, time.monotonic() + 0.5):
            if reply.startswith(expected):
                return reply
    sys.exit(f"{request.split()[0]} failed: {reply.strip()}")


class Controller:
    """State feedback, with the two speeds estimated from the coarse readings."""

    def __init__(self):
        self.last = None
        self.speed = self.spin = 0.0
        self.push = 0

    def update(self, t, position, angle):
        if self.last:
            last_t, last_position, last_angle = self.last
            if t <= last_t:
                return
            seconds = (t - last_t) / 1000
            self.speed = (self.speed + (position - last_position) / seconds) / 2
            self.spin = (self.spin + (angle - last_angle) / seconds) / 2
        self.last = t, position, angle
        push = 22 * angle + 7 * self.spin + 0.6 * position + 1.4 * self.speed
        self.push = round(max(-MAX_PUSH, min(MAX_PUSH, push)))


def give_up_time(elapsed, run_clock):
    """When to give up on a full run, in seconds since our first command.

    The run's clock only starts when a command arrives, so delay and loss leave it behind ours. If it
    shows `run_clock` when ours shows `elapsed`, the run has RUN_SECONDS - run_clock to go. We drive
    for that long, and then a little longer, to hear that it has ended.
    """
    return elapsed + RUN_SECONDS - run_clock + PATIENCE


def drive(lab, key, run, seconds):
    """Sends a command every PERIOD, for that many seconds or until the run ends."""
    controller = Controller()
    start = time.monotonic()
    is_full = seconds >= RUN_SECONDS
    stop_at = give_up_time(elapsed=0, run_clock=0) if is_full else seconds

    seq = 0
    while seq < round(stop_at / PERIOD):
        seq += 1
        elapsed = seq * PERIOD  # by the end of this command's turn
        lab.send(f"DRIVE {key} {run} {seq} {controller.push}".encode())
        for reply in receive(lab, start + elapsed):
            if reply.startswith("ENDED"):
                return
            if reply.startswith("ERR closed"):
                sys.exit("DRIVE failed: ERR closed")
            if reply.startswith("READING"):
                seen = fields(reply)
                controller.update(int(seen["t"]), int(seen["position"]), int(seen["angle"]))
                if is_full:
                    stop_at = give_up_time(elapsed, run_clock=int(seen["t"]) / 1000)


def print_trace(lab, key, run):
    at, lines = 0, 1
    while at < lines:
        page = ask(lab, f"TRACE {key} {run} {at}", f"PAGE run={run} from={at} ")
        heading, body = page.split("\n", 1)
        print(body, end="")
        at, lines = int(fields(heading)["next"]), int(fields(heading)["lines"])


def main(address, token, seconds, *options):
    host, port = address.rsplit(":", 1)
    lab = socket.socket(socket.AF_INET, socket.SOCK_DGRAM)
    lab.connect((host, int(port)))
    key = ask(lab, f"LOGIN {token}", "WELCOME").split()[1]

    # BUSY names an earlier run, which another controller may still be driving.
    start = " ".join(["START", key, *(option for option in options if option != "--stop-old")])
    while (reply := ask(lab, start, ("STARTED", "BUSY"))).startswith("BUSY"):
        old = fields(reply)["run"]
        if "--stop-old" not in options:
            sys.exit(f"Your run {old} hasn't ended, and was left alone. --stop-old would stop it.")
        ask(lab, f"STOP {key} {old}", "ENDED")

    run = fields(reply)["run"]
    drive(lab, key, run, float(seconds))
    ask(lab, f"STOP {key} {run}", "ENDED")
    print_trace(lab, key, run)


if __name__ == "__main__":
    if len(sys.argv) < 4:
        sys.exit(__doc__)
    main(*sys.argv[1:])
