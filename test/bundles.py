#!/usr/bin/env python3
"""Runs the built server and client on real sockets, through a round-robin bundle."""
import os

from programs import ADDRESS, PORT, finish, server, start
from relay import bundle, relay

os.mkdir("files")
for name, size in [("tiny", 100_000), ("small", 2_000_000)]:
    with open(f"files/{name}", "wb") as file:
        file.write(os.urandom(size))

with server(ADDRESS):
    # A member that drops large packets gets the warning.
    with relay(PORT, bundle(3, bad=0, bad_limit=1472)) as address:
        report = finish(start(address, "small", "--expect", "8972"), exit_code=3)
    assert "lossy, limit 8972." in report, report

    # A dead one gets none, and doesn't hide the others' limit.
    with relay(PORT, bundle(3, bad=0, limit=1472)) as address:
        report = finish(start(address, "tiny", "--flows", "1"))
    assert report.count("\nAt ") == 1 and "ok, limit 1472." in report, report
