"""For scripts to import: the built server, with prof, ann and bob on its roster and lab1 set."""
import contextlib
import os
import pathlib
import socket
import subprocess
import sys
import tempfile

examples = pathlib.Path(__file__).resolve().parent.parent / "examples"
port = int(os.environ["PORT"])
roles = {"prof": 1, "ann": 0, "bob": 0}


def token(name):
    return f"token-of-{name}-0123456789"


def field(reply, name):
    return dict(word.split("=") for word in reply.split() if "=" in word)[name]


class Client:
    """Someone who has logged in, and sends requests by hand."""

    def __init__(self, name):
        self.lab = socket.socket(socket.AF_INET, socket.SOCK_DGRAM)
        self.lab.connect(("127.0.0.1", port))
        self.lab.settimeout(20)
        self.key = self.send(f"LOGIN {token(name)}").split()[1]

    def send(self, request):
        self.lab.send(request.encode())
        return self.lab.recv(2048).decode().rstrip("\n")

    def ask(self, verb, rest=""):
        return self.send(f"{verb} {self.key} {rest}")


def launch(script, name, *arguments):
    command = [sys.executable, examples / script, f"127.0.0.1:{port}", token(name), *arguments]
    return subprocess.Popen(command, stdout=subprocess.PIPE, stderr=subprocess.PIPE, text=True)


def finish(process, limit=60):
    try:
        output, errors = process.communicate(timeout=limit)
    finally:
        process.kill()
    return subprocess.CompletedProcess(process.args, process.returncode, output, errors)


def run(script, name, *arguments):
    return finish(launch(script, name, *arguments))


@contextlib.contextmanager
def fresh_server():
    with tempfile.TemporaryDirectory() as folder:
        roster = pathlib.Path(folder, "roster")
        roster.write_text("".join(f"{name} {role} {token(name)}\n" for name, role in roles.items()))
        command = [os.environ["PROGRAM"], "--listen", f"127.0.0.1:{port}", "--roster", "roster"]

        # SIGXFSZ stays ignored, as Python has it, so that a limit on file size only fails a write.
        with subprocess.Popen(
            command, cwd=folder, stdout=subprocess.PIPE, stderr=subprocess.PIPE, restore_signals=False
        ) as server:
            try:
                assert server.stdout.readline(), server.stderr.read()
                assert Client("prof").ask("ASSIGN", "lab1 attempts=2").startswith("TERMS")
                yield server
            finally:
                server.terminate()
