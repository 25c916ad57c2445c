#!/usr/bin/env python3
"""Runs the built server and client on real sockets, through a round-robin bundle."""
import itertools
import os

from programs import ADDRESS, finish, relay, server, start


def bundle_of_three(bad_limit, limit):
    """Its members take turns, and one of them has a limit of its own."""
    turns = itertools.cycle([bad_limit, limit, limit])
    return lambda datagram, sent: len(datagram) <= next(turns)


os.mkdir("files")
for name, size in [("tiny", 100_000), ("small", 2_000_000)]:
    with open(f"files/{name}", "wb") as file:
        file.write(os.urandom(size))

with server(ADDRESS):
    # A member that drops large packets gets the warning.
    with relay(bundle_of_three(1472, 8972), loss=0) as address:
        report = finish(start(address, "small", "--expect", "8972"), exit_code=3)
    assert "lossy, limit 8972." in report, report

    # A dead one gets none, and doesn't hide the others' limit.
    with relay(bundle_of_three(0, 1472), loss=0) as address:
        report = finish(start(address, "tiny", "--flows", "1"))
    assert report.count("\nAt ") == 1 and "ok, limit 1472." in report, report
