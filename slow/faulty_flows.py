#!/usr/bin/env python3
"""Runs the built programs over paths that have a delay, a speed and a fault, on real sockets.

It takes about eight minutes. Usage: slow/faulty_flows.py tmp/main tmp/fetch
"""
import heapq
import itertools
import os
import select
import socket
import sys
import tempfile
import threading
import time
from contextlib import contextmanager

# The gate gives these to the scripts in test/, whose helpers this shares.
SERVER, FETCH = map(os.path.abspath, sys.argv[1:])
with socket.socket(socket.AF_INET, socket.SOCK_DGRAM) as free:
    free.bind(("127.0.0.1", 0))
    os.environ.update(PROGRAM=SERVER, BIN=os.path.dirname(FETCH), PORT=str(free.getsockname()[1]))
sys.path.insert(0, os.path.join(os.path.dirname(os.path.abspath(__file__)), "..", "test"))
sys.dont_write_bytecode = True
from programs import ADDRESS, PORT, finish, free_ports, server, start


@contextmanager
def path(drops, round_trip=0.02, bits_per_second=10e9, queue=10e9):
    """`drops(size, n, seconds, download)` says whether the server's datagram is lost.

    `n` and `seconds` count from its download's first request, and downloads count from 0.
    """
    front, back = (socket.socket(socket.AF_INET, socket.SOCK_DGRAM) for _ in range(2))
    front.bind(("127.0.0.1", 0))
    back.setsockopt(socket.SOL_SOCKET, socket.SO_RCVBUF, 4 << 20)
    back.connect(("127.0.0.1", PORT))
    done = threading.Event()

    def forward():
        downloads, waiting, order, free_at = {}, [], itertools.count(), 0
        while not done.is_set():
            while waiting and waiting[0][0] <= time.monotonic():
                _, _, out, datagram, to = heapq.heappop(waiting)
                out.sendto(datagram, to)
            pause = max(waiting[0][0] - time.monotonic(), 0) if waiting else 0.1
            for ready in select.select([front, back], [], [], pause)[0]:
                datagram, sender = ready.recvfrom(65536)
                now, key = time.monotonic(), datagram[1:9]
                if ready is front:
                    downloads.setdefault(key, (sender, itertools.count(), now, len(downloads)))
                    leaves_at, out, to = now, back, ("127.0.0.1", PORT)
                else:
                    to, counter, began_at, download = downloads[key]
                    if drops(len(datagram), next(counter), now - began_at, download):
                        continue
                    if max(free_at - now, 0) * bits_per_second / 8 + len(datagram) > queue:
                        continue
                    free_at = max(free_at, now) + len(datagram) * 8 / bits_per_second
                    leaves_at, out = free_at, front
                heapq.heappush(waiting, (leaves_at + round_trip / 2, next(order), out, datagram, to))

    thread = threading.Thread(target=forward)
    thread.start()
    try:
        yield "127.0.0.1:%d" % front.getsockname()[1]
    finally:
        done.set()
        thread.join()


def check(link, size, options, exit_code, *wanted):
    with open(f"files/{size}", "wb") as file:
        file.truncate(size)
    began_at = time.monotonic()
    with link as address:
        output = finish(start(address, str(size), *options.split()), exit_code, timeout=300)
    assert all(text in output for text in wanted), output
    print(f"{time.monotonic() - began_at:.1f} s: {options}: {wanted[0]!r}", flush=True)
    return output


def bundle(members, bad, bad_limit=0, limit=8972):
    return path(lambda size, n, *_: size > (bad_limit if n % members == bad else limit))


def fall(begin, end, only_download=0):
    return lambda size, n, at, download: size > 1472 and begin <= at < end and download == only_download


folder = tempfile.TemporaryDirectory()
os.chdir(folder.name)
os.mkdir("files")
with folder, server(ADDRESS):
    # One member drops large packets.
    for members in [2, 3, 4]:
        for bad in range(members):
            link = bundle(members, bad, bad_limit=1472)
            check(link, 3_000_000, "--expect 8972", 3, "lossy, limit 8972.", "probes of 8972 bytes were lost,")

    # A fall comes and goes.
    fell = ["fell, limit 8972.", "(IP packet 9000) stopped getting through.\n  8 probes"]
    for end in [5.8, 7.8]:
        check(path(fall(1.8, end), round_trip=0.3), 3_000_000, "--expect 8972", 3, *fell)
    check(path(fall(2, 4.5), 0.08, 30e6, 400_000), 30_000_000, "--expect 8972", 3, *fell)

    # A download begins during one.
    for options, exit_code, summary in [
        ("--expect 8972", 3, "rose, limit 8972.\nFlows ok: 0 of 1."),
        ("--flows 1", 3, "rose, limit 8972.\nFlows ok: 0 of 1."),
        ("--expect 1472", 0, "ok, limit 8972."),
    ]:
        check(path(fall(0, 20), 0.02, 10e6, 100_000), 30_000_000, options, exit_code, summary)

    good = free_ports(2)
    summary = f"""Port {good}: ok, limit 8972.
Port {good + 1}: rose, limit 8972.
Port {good + 1} again: ok, limit 8972.
Port {good} again: ok, limit 8972.
Flows ok: 1 of 2.
The fault didn't follow the flow.
"""
    link = path(fall(0, 20, only_download=1), 0.02, 10e6, 100_000)
    check(link, 30_000_000, f"--flows 2 --source-port {good} --expect 8972", 3, summary)

    # One member is dead.
    for members, limit, size, options in [
        (4, 8972, 10_000, "--expect 1472"),
        (3, 8972, 100, "--expect 8972"),
        (3, 8972, 100_000, "--minimum 8972"),
        (3, 1472, 100_000, "--flows 1"),
        (4, 1472, 100_000, "--flows 1"),
    ]:
        for bad in range(members):
            output = check(bundle(members, bad, limit=limit), size, options, 0, f"the limit is {limit} ")
            assert output.count("\nAt ") == 1 and "Warning" not in output, output
