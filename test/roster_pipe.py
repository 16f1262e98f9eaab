#!/usr/bin/env python3
"""Checks that the built server refuses a named pipe as its roster, and doesn't wait to read it."""
import os
import subprocess

from classroom import server_command

os.mkfifo("roster")
done = subprocess.run(server_command("roster"), capture_output=True, text=True, timeout=20)
assert done.returncode == 2 and "has to be an ordinary file" in done.stderr, done
