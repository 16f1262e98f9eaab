#!/usr/bin/env python3
"""Opens a data folder that was written before there were knocks or tasks.

before-tasks/ has that folder, and what the server of the time replied to some requests on it.
"""
import os
import pathlib
import socket
import subprocess

given = pathlib.Path(__file__).parent / "before-tasks"
port = int(os.environ["PORT"])
tokens = {name: f"token-of-{name}-0123456789" for name in ("ann", "bob")}


def ask(lab, request):
    lab.send(request.encode())
    return lab.recv(2048).decode()


subprocess.run(["tar", "-xzf", given / "data.tar.gz", "--no-same-owner"], check=True)
pathlib.Path("roster").write_text("".join(f"{name} 0 {token}\n" for name, token in tokens.items()))
command = [os.environ["PROGRAM"], "--listen", f"127.0.0.1:{port}", "--roster", "roster"]
with subprocess.Popen(command, stdout=subprocess.PIPE) as server:
    try:
        assert server.stdout.readline(), "the server didn't start"
        lab = socket.socket(socket.AF_INET, socket.SOCK_DGRAM)
        lab.connect(("127.0.0.1", port))
        lab.settimeout(20)
        for exchange in (given / "replies.txt").read_text().split("> ")[1:]:
            request, expected = exchange.split("\n", 1)
            name, verb, *rest = request.split()
            key = ask(lab, f"LOGIN {tokens[name]}").split()[1]
            reply = ask(lab, " ".join([verb, key, *rest]))
            assert reply == expected, f"{request} got {reply}"
    finally:
        server.terminate()
