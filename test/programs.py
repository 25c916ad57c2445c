"""Starts the built server and client for the scripts beside this file."""
import os
import random
import re
import socket
import subprocess
import threading
from contextlib import contextmanager

SERVER = os.environ["PROGRAM"]
FETCH = os.path.join(os.environ["BIN"], "fetch")
PORT = int(os.environ["PORT"])
ADDRESS = f"127.0.0.1:{PORT}"


@contextmanager
def server(address):
    with open("server.log", "w") as log:
        command = [SERVER, "--listen", address, "--root", "files"]
        process = subprocess.Popen(command, stdout=subprocess.PIPE, text=True)
        copier = threading.Thread(target=log.writelines, args=(process.stdout,))
        try:
            assert process.stdout.readline().startswith("listening on")
            copier.start()
            yield
        finally:
            process.terminate()
            assert process.wait(10) == 0
        copier.join()


def start(address, *arguments):
    command = [FETCH, "--server", address, *arguments]
    return subprocess.Popen(command, stdout=subprocess.PIPE, text=True)


def finish(process, exit_code=0, timeout=120):
    try:
        report = process.communicate(timeout=timeout)[0]
    finally:
        process.kill()
    assert process.returncode == exit_code, report
    return report


def free_ports(count):
    """Returns the first of so many in a row, below those that the system hands out."""
    while True:
        first = random.randrange(20_000, 30_000)
        try:
            for port in range(first, first + count):
                with socket.socket(socket.AF_INET, socket.SOCK_DGRAM) as holder:
                    holder.bind(("", port))
            return first
        except OSError:
            pass


def served():
    """The callers of the last server's downloads."""
    with open("server.log") as log:
        return re.findall(r'^\S+ to "?(\S+?)"?:$', log.read(), re.MULTILINE)


def has_ipv6():
    try:
        socket.socket(socket.AF_INET6, socket.SOCK_DGRAM).bind(("::1", 0))
        return True
    except OSError:
        return False
