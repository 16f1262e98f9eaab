#!/usr/bin/env python3
"""Checks that the example controller keeps the pole up on the built server, over a bad link."""
import re

from classroom import example_output, server

with server():
    trace = example_output("balance.py", "ann", "3", "delay=20", "loss=5")

# Left alone, the pole would fall within a second.
summary = trace.splitlines()[0]
expected = r"summary why=stopped ms=(\d{4}) balance_ms=\1 guardian_ms=0 .* delay=20 loss=5"
assert re.fullmatch(expected, summary), summary
