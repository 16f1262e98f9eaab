#!/usr/bin/env python3
"""Opens data folders that earlier versions of the server wrote.

Each of these has such a folder, and what the server of the time replied to some requests on it:
- before-tasks/ is from before there were knocks or tasks.
- before-starts/ is from before a cart could start off center or rolling, and has an attempt.
  Its ASSIGN is also repeated with `position=0 speed=0`, which has to get the same reply.
"""
import os
import pathlib
import subprocess

from classroom import Client, server


def check(version):
    given = pathlib.Path(__file__).parent / version
    os.mkdir(version)
    subprocess.run(["tar", "-xzf", given / "data.tar.gz", "--no-same-owner", "-C", version], check=True)
    with server(data=f"{version}/data"):
        for exchange in (given / "replies.txt").read_text().split("> ")[1:]:
            request, expected = exchange.split("\n", 1)
            name, verb, *rest = request.split()
            reply = Client(name).ask_bytes(verb, " ".join(rest)).decode()
            assert reply == expected, f"{version}: {request} got {reply}"


check("before-tasks")
check("before-starts")
