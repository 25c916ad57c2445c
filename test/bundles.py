#!/usr/bin/env python3
"""Runs the built server and client on real sockets, through a round-robin bundle."""
from programs import finish, from_gate, write_random
from relay import bundle, relay

programs = from_gate()
write_random("tiny", 100_000)
write_random("small", 2_000_000)

with programs.server():
    # A member that drops large packets gets the warning.
    with relay(programs.port, bundle(3, bad=0, bad_limit=1472)) as address:
        report = finish(programs.fetch(address, "small", "--expect", "8972"), exit_code=3)
    assert "lossy, limit 8972." in report, report

    # A dead one gets none, and doesn't hide the others' limit.
    with relay(programs.port, bundle(3, bad=0, limit=1472)) as address:
        report = finish(programs.fetch(address, "tiny", "--flows", "1"))
    assert report.count("\nAt ") == 1 and "ok, limit 1472." in report, report
