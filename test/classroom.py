"""For scripts to import: the built server, a client for it, and a way to run the examples."""
import contextlib
import hashlib
import os
import pathlib
import socket
import subprocess
import sys
import tempfile

examples = pathlib.Path(__file__).resolve().parent.parent / "examples"
port = int(os.environ["PORT"])
address = f"127.0.0.1:{port}"
usual_roles = {"prof": 1, "ta": 1, "ann": 0, "bob": 0}


def token(name):
    """Any name gets a short and plain token, however long or odd the name is."""
    return hashlib.sha256(name.encode()).hexdigest()[:32]


def field(reply, name):
    return dict(word.split("=") for word in reply.split() if "=" in word)[name]


def server_command(roster, *options):
    return [os.environ["PROGRAM"], "--listen", address, "--roster", roster, *options]


@contextlib.contextmanager
def server(roles=usual_roles, data=None):
    """Runs the server with these people on its roster. It has no data unless it's given a folder."""
    with tempfile.TemporaryDirectory() as folder:
        roster = "".join(f"{name} {role} {token(name)}\n" for name, role in roles.items())
        pathlib.Path(folder, "roster").write_text(roster, encoding="utf-8")
        options = ["--data", os.path.abspath(data)] if data else []

        # SIGXFSZ stays ignored, as Python has it, so that a limit on file size only fails a write.
        with subprocess.Popen(
            server_command("roster", *options),
            cwd=folder,
            stdout=subprocess.PIPE,
            stderr=subprocess.PIPE,
            restore_signals=False,
        ) as process:
            try:
                assert process.stdout.readline(), process.stderr.read()
                yield process
            finally:
                process.terminate()


@contextlib.contextmanager
def server_with_lab1():
    """Runs a new server on which prof has set lab1, with two attempts."""
    with server() as process:
        assert Client("prof").ask("ASSIGN", "lab1 attempts=2").startswith("TERMS")
        yield process


class Client:
    """Someone who has logged in, and sends requests by hand."""

    def __init__(self, name):
        self.lab = socket.socket(socket.AF_INET, socket.SOCK_DGRAM)
        self.lab.connect(("127.0.0.1", port))
        self.lab.settimeout(20)
        self.key = self.send(f"LOGIN {token(name)}").decode().split()[1]

    def send(self, request):
        self.lab.send(request.encode())
        return self.lab.recv(4096)

    def ask_bytes(self, verb, rest=""):
        """Returns the reply just as it came."""
        return self.send(f"{verb} {self.key} {rest}")

    def ask(self, verb, rest=""):
        return self.ask_bytes(verb, rest).decode().rstrip("\n")


def start_example(script, name, *arguments):
    command = [sys.executable, examples / script, address, token(name), *arguments]
    return subprocess.Popen(command, stdout=subprocess.PIPE, stderr=subprocess.PIPE, encoding="utf-8")


def finish(process, limit=60):
    try:
        output, errors = process.communicate(timeout=limit)
    finally:
        process.kill()
    return subprocess.CompletedProcess(process.args, process.returncode, output, errors)


def run_example(script, name, *arguments):
    return finish(start_example(script, name, *arguments))


def example_output(script, name, *arguments):
    """Runs an example that has to succeed, and returns what it printed."""
    done = run_example(script, name, *arguments)
    assert done.returncode == 0, done.stderr
    return done.stdout


def check_refused(message, script, name, *arguments):
    """Runs an example that has to print nothing, give this message and exit with 1."""
    done = run_example(script, name, *arguments)
    assert done.returncode == 1 and not done.stdout and done.stderr == message + "\n", done
