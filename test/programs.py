"""Starts the built server and client, for the scripts in test/ and slow/."""
import os
import random
import re
import socket
import subprocess
import sys
import tempfile
import threading
from contextlib import contextmanager


class Programs:
    """The two programs, and a free port for the server. It serves "files" in the working folder."""

    def __init__(self, server_path, fetch_path, port):
        self.server_path, self.fetch_path, self.port = server_path, fetch_path, port
        self.address = f"127.0.0.1:{port}"

    @contextmanager
    def server(self, address=None):
        with open("server.log", "w") as log:
            command = [self.server_path, "--listen", address or self.address, "--root", "files"]
            process = subprocess.Popen(command, stdout=subprocess.PIPE, text=True)
            copier = threading.Thread(target=log.writelines, args=(process.stdout,))
            try:
                assert process.stdout.readline().startswith("listening on")
                copier.start()
                yield
            finally:
                process.terminate()
                assert process.wait(10) == 0
            copier.join()

    def fetch(self, address, *arguments):
        """Starts the client, for `finish` to wait for."""
        command = [self.fetch_path, "--server", address, *arguments]
        return subprocess.Popen(command, stdout=subprocess.PIPE, text=True)


def from_gate():
    """The gate names the programs and a port, and starts a script in an empty folder."""
    os.mkdir("files")
    fetch_path = os.path.join(os.environ["BIN"], "fetch")
    return Programs(os.environ["PROGRAM"], fetch_path, int(os.environ["PORT"]))


@contextmanager
def from_arguments():
    """A script that's run by hand is given the two programs, and works in a temporary folder."""
    server_path, fetch_path = map(os.path.abspath, sys.argv[1:])
    with tempfile.TemporaryDirectory() as folder:
        os.chdir(folder)
        os.mkdir("files")
        yield Programs(server_path, fetch_path, free_port())


def write_random(name, size):
    with open(f"files/{name}", "wb") as file:
        file.write(os.urandom(size))


def finish(process, exit_code=0, timeout=120):
    try:
        report = process.communicate(timeout=timeout)[0]
    finally:
        process.kill()
    assert process.returncode == exit_code, report
    return report


def free_port():
    """The system chooses it, so it's none of those that `free_ports` gives."""
    with socket.socket(socket.AF_INET, socket.SOCK_DGRAM) as holder:
        holder.bind(("127.0.0.1", 0))
        return holder.getsockname()[1]


def free_ports(count):
    """Returns the first of so many in a row, below those that the system hands out."""
    while True:
        first = random.randrange(20_000, 30_000)
        try:
            for port in range(first, first + count):
                with socket.socket(socket.AF_INET, socket.SOCK_DGRAM) as holder:
                    holder.bind(("", port))
            return first
        except OSError:
            pass


def served():
    """The callers of the last server's downloads."""
    with open("server.log") as log:
        return re.findall(r'^\S+ to "?(\S+?)"?:$', log.read(), re.MULTILINE)


def has_ipv6():
    try:
        socket.socket(socket.AF_INET6, socket.SOCK_DGRAM).bind(("::1", 0))
        return True
    except OSError:
        return False
