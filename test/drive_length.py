#!/usr/bin/env python3
"""Checks how long the example controller drives, over many drawn links, on a simulated clock."""
import heapq
import math
import pathlib
import random
import socket
import sys

sys.path.insert(0, str(pathlib.Path(__file__).resolve().parent.parent / "examples"))
import balance


class FakeLab:
    """Stands for the controller's socket and its clock. Nothing gets through before `opens_at`."""

    def __init__(self, delay, loss, opens_at, seed):
        self.half_delay, self.loss, self.opens_at = delay / 2000, loss / 100, opens_at
        self.random = random.Random(seed)
        self.now = 0.0
        self.time_up = math.inf
        self.sent, self.replies = [], []
        self.has_replied = False

    def monotonic(self):
        return self.now

    def settimeout(self, timeout):
        self.timeout = timeout

    def send(self, request):
        assert request.startswith(b"DRIVE ") and self.now < 200, "it never ends"
        self.sent.append(self.now)
        if self.now < self.opens_at or self.random.random() < self.loss:
            return
        arrival = self.now + self.half_delay
        self.time_up = min(self.time_up, arrival + 60)
        t = math.floor((arrival + 60 - self.time_up) * 100) * 10
        reply = f"READING t={t} position=0 angle=0" if arrival < self.time_up else "ENDED why=time_up"
        if self.random.random() >= self.loss:
            heapq.heappush(self.replies, (arrival + self.half_delay, reply))

    def recv(self, _size):
        if not self.replies or self.replies[0][0] > self.now + self.timeout:
            self.now += self.timeout
            raise socket.timeout
        arrival, reply = heapq.heappop(self.replies)
        self.now, self.has_replied = max(self.now, arrival), True
        return reply.encode()


def check(seconds, delay, loss, opens_at, seed):
    lab = balance.time = FakeLab(delay, loss, opens_at, seed)
    balance.drive(lab, "key", 1, seconds)
    case = f"{seconds=} {delay=} {loss=} {opens_at=}: drove for {lab.now:.2f} s"
    assert all(math.isclose(at, i * 0.02, abs_tol=1e-6) for i, at in enumerate(lab.sent)), case
    if seconds < 60:
        assert math.isclose(lab.now, seconds) and len(lab.sent) == round(seconds * 50), case
    elif lab.has_replied:
        assert lab.time_up <= lab.now < lab.time_up + 10, case
    else:
        assert 60 <= lab.now < 69, case


draw = random.Random(1)
for seed in range(300):
    check(
        seconds=draw.choice([0.1, 8, 59.98, 60, 60, 60.1, 61, 150]),
        delay=draw.choice([0, 40, 500, draw.randint(0, 500)]),
        loss=draw.choice([0, 10, 99, 100, draw.randint(0, 100)]),
        opens_at=draw.choice([0, 0, draw.uniform(0, 59)]),
        seed=seed,
    )
