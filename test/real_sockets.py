#!/usr/bin/env python3
"""Runs the built server and client on real sockets, with a relay that silently drops big packets."""
import filecmp
import itertools
import os
import re
import signal
import socket
import time
import zlib
from collections import Counter

from programs import finish, free_ports, from_gate, has_ipv6, write_random
from relay import relay

PIECE = 4  # the first byte of a datagram of file data


def shrink_halfway(packet):
    return packet.size <= (8972 if packet.carried < 15_000_000 else 1472)


def limit_one_flow(port):
    return lambda packet: packet.port != port or packet.size <= 1472


def compress_to_1472(packet):
    return min(packet.size, len(zlib.compress(packet.datagram))) <= 1472


def drop_every_second_large():
    turns = itertools.cycle([True, False])
    return lambda packet: packet.size <= 1472 or next(turns)


def withhold_first_piece():
    """Drops the file's first piece until the client's 64 MiB are full, and it refuses others.

    A refused piece shows by being sent over and over. It may lie anywhere in the file, since the
    client can fill up before a lost piece has been sent again.
    """
    sizes, times_sent = Counter(), Counter()

    def carries(packet):
        if packet.datagram[0] != PIECE:
            return True
        offset = int.from_bytes(packet.datagram[17:25], "big")
        if offset == 0:
            return max(times_sent.values(), default=0) >= 3
        sizes[offset] = max(sizes[offset], packet.size)
        if times_sent or sum(sizes.values()) > 63 << 20:
            times_sent[offset] += 1
        return True

    return carries


def overwrite_partway(path):
    """Gives the file new contents once 1 MB has passed, and keeps its time, as `cp -p` may."""
    is_done = False

    def carries(packet):
        nonlocal is_done
        if packet.carried > 1_000_000 and not is_done:
            is_done, before = True, os.stat(path)
            with open(path, "r+b") as file:
                file.write(os.urandom(before.st_size))
            os.utime(path, ns=(before.st_atime_ns, before.st_mtime_ns))
        return True

    return carries


def limits(report):
    return [int(size) for size in re.findall(r"the limit is (\d+) bytes", report)]


def is_copied(name, copy):
    return filecmp.cmp(f"files/{name}", copy, shallow=False)


programs = from_gate()
for name, size in [("small", 2_000_000), ("medium", 30_000_000), ("large", 80_000_000)]:
    write_random(name, size)
with open("files/huge", "wb") as file:
    file.truncate(5 << 30)
os.symlink("../server.log", "files/link")

# The client doesn't wait out its 30 seconds when nothing is listening.
finish(programs.fetch(programs.address, "small"), exit_code=1, timeout=10)

with programs.server():
    # A link shrinks halfway through, on a path that also loses packets of every size.
    with relay(programs.port, shrink_halfway, loss=0.005) as address:
        report = finish(programs.fetch(address, "medium", "--out", "copy"))
    print(report)
    assert limits(report) == [8972, 1472] and is_copied("medium", "copy")
    assert "8972 bytes (IP packet 9000) stopped getting through" in report
    assert "8 packets of 1472 bytes, sent beside those probes, arrived." in report
    assert "of 100 probes of 1472 bytes" in report and "busy port" not in report

    # A link that drops half of its large packets gets a warning, and the file still arrives.
    with relay(programs.port, drop_every_second_large()) as address:
        report = finish(programs.fetch(address, "small", "--out", "copy"))
    assert "50 of 100 probes of 8972 bytes were lost, and 0 of the 200" in report, report
    assert "Warning: large packets" in report and is_copied("small", "copy")

    # A link that compresses carries no larger a probe than it would of real data.
    with relay(programs.port, compress_to_1472) as address:
        assert limits(finish(programs.fetch(address, "small"))) == [1472]

    # A link that drops even the minimum is reported, and nothing is saved.
    with relay(programs.port, lambda packet: packet.size <= 1000) as address:
        report = finish(programs.fetch(address, "small", "--out", "unsaved"), exit_code=1)
    assert "drops even the agreed minimum" in report and not os.path.exists("unsaved")

    # The pieces that a full client refuses are sent again, after the one that it's waiting for.
    with relay(programs.port, withhold_first_piece()) as address:
        finish(programs.fetch(address, "large", "--maximum", "65507", "--out", "copy"))
    assert is_copied("large", "copy")

    # A file that's overwritten isn't saved as a mix of two versions, even if its time is put back.
    with relay(programs.port, overwrite_partway("files/medium")) as address:
        finish(programs.fetch(address, "medium", "--out", "mixed"), exit_code=1)
    assert not os.path.exists("mixed")

    finish(programs.fetch(programs.address, "link"), exit_code=1)

    # A sweep finds the one flow whose link drops big packets.
    good = free_ports(2)
    sweep = ["small", "--flows", "2", "--source-port", str(good)]
    with relay(programs.port, limit_one_flow(good + 1)) as address:
        report = finish(programs.fetch(address, *sweep), exit_code=3)
    assert report.endswith(f"Bad twice, while port {good} stayed ok: {good + 1}.\n"), report

    # It doesn't share a port, even with a program that's willing to.
    with socket.socket(socket.AF_INET, socket.SOCK_DGRAM) as holder:
        holder.setsockopt(socket.SOL_SOCKET, socket.SO_REUSEADDR, 1)
        holder.setsockopt(socket.SOL_SOCKET, socket.SO_REUSEPORT, 1)
        holder.bind(("127.0.0.1", good + 1))
        assert finish(programs.fetch(programs.address, *sweep), exit_code=1) == ""

    # A client that's told to stop leaves no part of the file behind.
    for number in [signal.SIGINT, signal.SIGTERM, signal.SIGHUP]:
        signal.signal(number, signal.SIG_DFL)  # The client would inherit one that's ignored.
        os.mkdir(number.name)
        client = programs.fetch(programs.address, "huge", "--out", f"{number.name}/copy")
        while client.poll() is None and not any(f.stat().st_size for f in os.scandir(number.name)):
            time.sleep(0.001)
        client.send_signal(number)
        finish(client, exit_code=-number)
        assert os.listdir(number.name) == [], os.listdir(number.name)

    # Offsets go past 32 bits, in the largest packets that there are.
    report = finish(programs.fetch(programs.address, "huge", "--maximum", "65507"))
    assert "5,368,709,120 of 5,368,709,120 bytes" in report

    # Many callers at once, each with a size of its own.
    sizes = [1200 + 500 * index for index in range(15)]
    options = [("--maximum", str(size), "--out", f"copy-{size}") for size in sizes]
    callers = [programs.fetch(programs.address, "small", *option) for option in options]
    for size, caller in zip(sizes, callers):
        assert limits(finish(caller)) == [size] and is_copied("small", f"copy-{size}")

# Over IPv6 the largest probe is too big for the loopback link, so it would only arrive in fragments.
if has_ipv6():
    with programs.server(f"[::1]:{programs.port}"), open("/sys/class/net/lo/mtu") as mtu:
        report = finish(programs.fetch(f"[::1]:{programs.port}", "small", "--maximum", "65507"))
        assert limits(report) == [int(mtu.read()) - 48], report
        assert "own system refused to send" in report, report
