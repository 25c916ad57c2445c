#!/usr/bin/env python3
"""Runs the built client on real sockets, with each way of naming its server."""
import re

from programs import finish, free_ports, from_gate, has_ipv6, served, write_random

programs = from_gate()
write_random("small", 100_000)

# A name only does for a download that chooses no flow.
by_name = f"localhost:{programs.port}"
with programs.server():
    for option in [("--flows", "2"), ("--expect", "1472"), ("--source-port", str(free_ports(1)))]:
        assert finish(programs.fetch(by_name, "small", *option), exit_code=2) == ""
    finish(programs.fetch(by_name, "small"))
assert len(served()) == 1, served()

# A numeric address does for each of them, and a download comes from the port that's asked for.
for host in ["127.0.0.1"] + ["[::1]"] * has_ipv6():
    port = free_ports(1)
    options = [("--source-port", str(port)), ("--flows", "2"), ("--expect", "1472")]
    with programs.server(f"{host}:{programs.port}"):
        callers = [programs.fetch(f"{host}:{programs.port}", "small", *option) for option in options]
        reports = [finish(caller) for caller in callers]
    assert reports[0].startswith("Download complete."), reports[0]
    ports = [port] + re.findall(r"From port (\d+):", "".join(reports))
    assert len(ports) == 4 and sorted(served()) == sorted(f"{host}:{n}" for n in ports), served()
