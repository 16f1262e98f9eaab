#!/usr/bin/env python3
"""Opens data folders that earlier versions of the server wrote.

Each of these has such a folder, and what the server of the time replied to some requests on it:
- before-tasks/ is from before there were knocks or tasks.
- before-starts/ is from before a cart could start off center or rolling, and has an attempt.
  Its ASSIGN is also repeated with `position=0 speed=0`, which has to get the same reply.
"""
import os
import pathlib
import socket
import subprocess

port = int(os.environ["PORT"])
roles = {"ann": 0, "bob": 0, "prof": 1}
tokens = {name: f"token-of-{name}-0123456789" for name in roles}


def ask(lab, request):
    lab.send(request.encode())
    return lab.recv(2048).decode()


def check(version):
    given = pathlib.Path(__file__).parent / version
    os.mkdir(version)
    subprocess.run(["tar", "-xzf", given / "data.tar.gz", "--no-same-owner", "-C", version], check=True)
    command = [os.environ["PROGRAM"], "--listen", f"127.0.0.1:{port}", "--roster", "roster"]
    with subprocess.Popen([*command, "--data", f"{version}/data"], stdout=subprocess.PIPE) as server:
        try:
            assert server.stdout.readline(), "the server didn't start"
            lab = socket.socket(socket.AF_INET, socket.SOCK_DGRAM)
            lab.connect(("127.0.0.1", port))
            lab.settimeout(20)
            for exchange in (given / "replies.txt").read_text().split("> ")[1:]:
                request, expected = exchange.split("\n", 1)
                name, verb, *rest = request.split()
                key = ask(lab, f"LOGIN {tokens[name]}").split()[1]
                reply = ask(lab, " ".join([verb, key, *rest]))
                assert reply == expected, f"{version}: {request} got {reply}"
        finally:
            server.terminate()


roster = "".join(f"{name} {role} {tokens[name]}\n" for name, role in roles.items())
pathlib.Path("roster").write_text(roster)
check("before-tasks")
check("before-starts")
