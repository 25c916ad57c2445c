#!/usr/bin/env python3
"""Runs the built client on real sockets, with each way of naming its server."""
import os
import re

from programs import ADDRESS, PORT, finish, free_ports, has_ipv6, served, server, start

os.mkdir("files")
with open("files/small", "wb") as file:
    file.write(os.urandom(100_000))

# A name only does for a download that chooses no flow.
with server(ADDRESS):
    for option in [("--flows", "2"), ("--expect", "1472"), ("--source-port", str(free_ports(1)))]:
        assert finish(start(f"localhost:{PORT}", "small", *option), exit_code=2) == ""
    finish(start(f"localhost:{PORT}", "small"))
assert len(served()) == 1, served()

# A numeric address does for each of them, and a download comes from the port that's asked for.
for host in ["127.0.0.1"] + ["[::1]"] * has_ipv6():
    port = free_ports(1)
    options = [("--source-port", str(port)), ("--flows", "2"), ("--expect", "1472")]
    with server(f"{host}:{PORT}"):
        callers = [start(f"{host}:{PORT}", "small", *option) for option in options]
        reports = [finish(caller) for caller in callers]
    assert reports[0].startswith("Download complete."), reports[0]
    ports = [port] + re.findall(r"From port (\d+):", "".join(reports))
    assert len(ports) == 4 and sorted(served()) == sorted(f"{host}:{n}" for n in ports), served()
