#!/usr/bin/env python3
"""Sweeps 256 flows on real sockets, which takes about nine minutes.

Usage: slow/largest_sweep.py tmp/main tmp/fetch
"""
import os
import sys

sys.path.insert(0, os.path.join(os.path.dirname(os.path.abspath(__file__)), "..", "test"))
sys.dont_write_bytecode = True
from programs import finish, from_arguments, served, write_random

with from_arguments() as programs:
    write_random("file", 100_000)
    with programs.server():
        output = finish(programs.fetch(programs.address, "file", "--flows", "256"), timeout=1800)
    ports = [caller.removeprefix("127.0.0.1:") for caller in served()]

summary = "".join(f"Port {port}: ok, limit 8972.\n" for port in ports) + "Flows ok: 256 of 256.\n"
assert len(set(ports)) == 256 and output.endswith(summary), output
