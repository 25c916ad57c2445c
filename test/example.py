#!/usr/bin/env python3
"""Makes the download of README.md's example, and expects the report that's shown there."""
import filecmp
import re

from programs import finish, from_gate, write_random

REPORT = """\
Download complete.
30,000,000 of 30,000,000 bytes were acknowledged in # s, and # were sent again.
At # s, byte #: the limit is 8972 bytes (IP packet 9000).
  The caller asked for nothing larger.
  The caller then acknowledged a packet of 8972 bytes.
Last check: 0 of 100 probes of 8972 bytes were lost, and 0 of the 200 small packets beside them.
"""

programs = from_gate()
write_random("test.bin", 30_000_000)
with programs.server():
    report = finish(programs.fetch(programs.address, "test.bin", "--out", "copy.bin"))
assert re.fullmatch(r"[\d.,]+".join(map(re.escape, REPORT.split("#"))), report), report
assert filecmp.cmp("files/test.bin", "copy.bin", shallow=False)
