"""Starts the built server and client, and a relay between them, for the scripts beside this file."""
import os
import random
import re
import select
import socket
import subprocess
import threading
from contextlib import contextmanager

SERVER = os.environ["PROGRAM"]
FETCH = os.path.join(os.environ["BIN"], "fetch")
PORT = int(os.environ["PORT"])
ADDRESS = f"127.0.0.1:{PORT}"


@contextmanager
def server(address):
    with open("server.log", "w") as log:
        command = [SERVER, "--listen", address, "--root", "files"]
        process = subprocess.Popen(command, stdout=subprocess.PIPE, text=True)
        copier = threading.Thread(target=log.writelines, args=(process.stdout,))
        try:
            assert process.stdout.readline().startswith("listening on")
            copier.start()
            yield
        finally:
            process.terminate()
            assert process.wait(10) == 0
        copier.join()


def start(address, *arguments):
    command = [FETCH, "--server", address, *arguments]
    return subprocess.Popen(command, stdout=subprocess.PIPE, text=True)


def finish(process, exit_code=0, timeout=120):
    try:
        report = process.communicate(timeout=timeout)[0]
    finally:
        process.kill()
    assert process.returncode == exit_code, report
    return report


@contextmanager
def relay(carries, loss, only_port=None):
    """`carries(datagram, n)` says whether the server's datagram passes, once n bytes have.

    With `only_port`, the caller's other ports have a clean path.
    """
    front, back = (socket.socket(socket.AF_INET, socket.SOCK_DGRAM) for _ in range(2))
    front.bind(("127.0.0.1", 0))
    back.connect(("127.0.0.1", PORT))
    done = threading.Event()

    def forward():
        rng, sent, caller = random.Random(1), 0, None
        while not done.is_set():
            for ready in select.select([front, back], [], [], 0.1)[0]:
                datagram, sender = ready.recvfrom(65536)
                if rng.random() < loss:
                    continue
                if ready is front:
                    caller = sender
                    back.send(datagram)
                elif only_port not in (None, caller[1]) or carries(datagram, sent):
                    sent += len(datagram)
                    front.sendto(datagram, caller)

    thread = threading.Thread(target=forward)
    thread.start()
    try:
        yield "127.0.0.1:%d" % front.getsockname()[1]
    finally:
        done.set()
        thread.join()


def free_ports(count):
    """Returns the first of so many in a row, below those that the system hands out."""
    while True:
        first = random.randrange(20_000, 30_000)
        try:
            for port in range(first, first + count):
                with socket.socket(socket.AF_INET, socket.SOCK_DGRAM) as holder:
                    holder.bind(("", port))
            return first
        except OSError:
            pass


def served():
    """The callers of the last server's downloads."""
    with open("server.log") as log:
        return re.findall(r'^\S+ to "?(\S+?)"?:$', log.read(), re.MULTILINE)


def has_ipv6():
    try:
        socket.socket(socket.AF_INET6, socket.SOCK_DGRAM).bind(("::1", 0))
        return True
    except OSError:
        return False
