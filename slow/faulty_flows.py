#!/usr/bin/env python3
"""Runs the built programs over paths that have a delay, a speed and a fault, on real sockets.

It takes about eight minutes. Usage: slow/faulty_flows.py tmp/main tmp/fetch
"""
import os
import sys
import time

sys.path.insert(0, os.path.join(os.path.dirname(os.path.abspath(__file__)), "..", "test"))
sys.dont_write_bytecode = True
from programs import finish, free_ports, from_arguments
from relay import bundle, relay


def path(carries, round_trip=0.02, bits_per_second=10e9, queue=10e9):
    return relay(programs.port, carries, 0, round_trip, bits_per_second, queue)


def check(link, size, options, exit_code, *wanted):
    with open(f"files/{size}", "wb") as file:
        file.truncate(size)
    began_at = time.monotonic()
    with link as address:
        client = programs.fetch(address, str(size), *options.split())
        output = finish(client, exit_code, timeout=300)
    assert all(text in output for text in wanted), output
    print(f"{time.monotonic() - began_at:.1f} s: {options}: {wanted[0]!r}", flush=True)
    return output


def fall(begin, end, only_download=0):
    def carries(packet):
        is_falling = begin <= packet.seconds < end and packet.download == only_download
        return packet.size <= 1472 or not is_falling

    return carries


with from_arguments() as programs, programs.server():
    # One member drops large packets.
    for members in [2, 3, 4]:
        for bad in range(members):
            link = path(bundle(members, bad, bad_limit=1472))
            check(link, 3_000_000, "--expect 8972", 3, "lossy, limit 8972.", "probes of 8972 bytes were lost,")

    # A fall comes and goes.
    fell = ["fell, limit 8972.", "(IP packet 9000) stopped getting through.\n  8 probes"]
    for end in [5.8, 7.8]:
        check(path(fall(1.8, end), round_trip=0.3), 3_000_000, "--expect 8972", 3, *fell)
    check(path(fall(2, 4.5), 0.08, 30e6, 400_000), 30_000_000, "--expect 8972", 3, *fell)

    # A download begins during one.
    for options, exit_code, summary in [
        ("--expect 8972", 3, "rose, limit 8972.\nFlows ok: 0 of 1."),
        ("--flows 1", 3, "rose, limit 8972.\nFlows ok: 0 of 1."),
        ("--expect 1472", 0, "ok, limit 8972."),
    ]:
        check(path(fall(0, 20), 0.02, 10e6, 100_000), 30_000_000, options, exit_code, summary)

    good = free_ports(2)
    summary = f"""Port {good}: ok, limit 8972.
Port {good + 1}: rose, limit 8972.
Port {good + 1} again: ok, limit 8972.
Port {good} again: ok, limit 8972.
Flows ok: 1 of 2.
The fault didn't follow the flow.
"""
    link = path(fall(0, 20, only_download=1), 0.02, 10e6, 100_000)
    check(link, 30_000_000, f"--flows 2 --source-port {good} --expect 8972", 3, summary)

    # One member is dead.
    for members, limit, size, options in [
        (4, 8972, 10_000, "--expect 1472"),
        (3, 8972, 100, "--expect 8972"),
        (3, 8972, 100_000, "--minimum 8972"),
        (3, 1472, 100_000, "--flows 1"),
        (4, 1472, 100_000, "--flows 1"),
    ]:
        for bad in range(members):
            link = path(bundle(members, bad, limit=limit))
            output = check(link, size, options, 0, f"the limit is {limit} ")
            assert output.count("\nAt ") == 1 and "Warning" not in output, output
