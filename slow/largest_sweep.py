#!/usr/bin/env python3
"""Sweeps 256 flows on real sockets, which takes about nine minutes.

Usage: slow/largest_sweep.py tmp/main tmp/fetch
"""
import os
import re
import socket
import subprocess
import sys
import tempfile
import time

SERVER, FETCH = sys.argv[1:]

with socket.socket(socket.AF_INET, socket.SOCK_DGRAM) as free:
    free.bind(("127.0.0.1", 0))
    address = "127.0.0.1:%d" % free.getsockname()[1]

with tempfile.TemporaryDirectory() as root, tempfile.TemporaryFile("w+") as log:
    with open(f"{root}/file", "wb") as file:
        file.write(os.urandom(100_000))
    server = subprocess.Popen([SERVER, "--listen", address, "--root", root], stdout=log)
    try:
        while server.poll() is None and os.fstat(log.fileno()).st_size == 0:
            time.sleep(0.01)
        command = [FETCH, "--server", address, "file", "--flows", "256"]
        output = subprocess.check_output(command, text=True, timeout=1800)
    finally:
        server.terminate()
        server.wait(10)
    log.seek(0)
    served = re.findall(r" to 127\.0\.0\.1:(\d+):$", log.read(), re.MULTILINE)

summary = "".join(f"Port {port}: ok, limit 8972.\n" for port in served) + "Flows ok: 256 of 256.\n"
assert len(set(served)) == 256 and output.endswith(summary), output
