# Reviews

## 2027-01-07, at 817de55
Three bugs. None lost or changed a byte of a file, and nothing panicked. Each was seen with the built
programs, through a UDP relay on the loopback address, with the default minimum and maximum.

### Bugs
**1. A path that drops a third of its large packets is "ok", with nothing lost in the last check.**
- Input: a round trip of 20 ms. The server's datagrams go to three members in turn, as in a round-robin
  bond, and one member drops those over 1472 bytes. So the relay drops datagram n if n mod 3 = 0 and
  it's over 1472, counting the challenge as 0. Fetch 3,000,000 bytes with `--expect 8972`.
- Right: the warning, "lossy, limit 8972." and exit 3. This is the kind of link that SPEC.md is there to
  find, and README.md says that one which drops 25% of its large packets nearly always gets the warning.
  It only mentions a fault that's in step with the trials as a cause of false limits.
- Seen: 1,493,481 bytes were sent again, and yet "Last check: 0 of 100 probes of 8972 bytes were lost",
  "ok, limit 8972." and exit 0. So it was with each of the three as the bad member, and with `--flows 1`
  in place of `--expect`. Of 15 downloads, from 100,000 bytes to 30 MB, all counted 0 of 100. Ten were
  "ok", and five "fell". With two or four members, the same options gave the warning every time.

**2. A fall that lasts for several seconds isn't reported, and the flow is "ok".**
- Input: a round trip of 300 ms, and 3,000,000 bytes with `--expect 8972`. Every packet over 1472 bytes
  is dropped for six seconds, from 1.8 s to 7.8 s after the first request, while the file is being sent.
- Right: "8972 bytes (IP packet 9000) stopped getting through.", "fell, limit 8972." and exit 3. In
  NOTES.md, the owner only excuses a fall "that's over within about a second".
- Seen: the file stood still for those six seconds, but the report has no fall. "ok, limit 8972." and
  exit 0. A fall of seven seconds was reported. At 80 ms, one of 2.5 s was missed and one of 3 s wasn't.

**3. A probe that's acknowledged late doesn't always confirm its size.** This one only cost time.
- Input: a round trip of 20 ms, no loss, and packets over 1472 bytes take 500 ms longer. Fetch 3,000,000
  bytes with `--expect 8972`.
- Right: the first probe's acknowledgment confirms 8972, after about half a second. NOTES.md says that a
  late probe "still confirms its size, unless that has already been reported as too big".
- Seen: nothing had been reported, but the server went on to probe 4115, 4601, 4844 and so on up to 5085,
  from 0.95 s to 5.6 s. It named the right limit, 8972, only at 7.7 s.

### For the owner to decide
These are gaps that README.md or NOTES.md names, and that could mislead a user.
- **A starting size can hide a link that drops half of its large packets.** Take bug 1's path with two
  members, dropping where n mod 2 = 1. With 100,000 bytes, `--flows 1` gives "lossy, limit 8972." and
  exit 3, but `--expect 1472` gives "ok, limit 1472." and exit 0. So does a flow that takes its starting
  size from an earlier one. README.md's odds are 17 in 6,000 for random loss. Here it's one member in two.
- **A limit that falls during the last check is never named.** A lasting fall from 8972 to 1472 gave
  "lossy, limit 8972." when it came early in the check. In the last ten trials it gave "ok, limit 8972."
  and exit 0. With a small file, the last check is most of the download.
- **"ok" says nothing about ordinary loss.** A flow that lost 30% of all its packets was "ok", and so was
  one that carried nothing for 19 seconds. The summary doesn't show either.
- **Rule 14 on a very slow path,** which is an open question in NOTES.md. In simulation, at 1 Mbit/s with
  a round trip of 4.8 s and `--maximum 65507`, a path was unsettled with no starting size and ok with one.

### Also tried, with nothing wrong
- The ticket's cases 1, 2 and 5, most of 4 and 6, other spellings of an address, and the ends of the
  sizes' and ports' ranges, over IPv4 and IPv6.
- 6,000 simulated paths with a steady limit and no loss, each with and without a starting size. The
  limit or the gist was only seen to be off at 1 Mbit/s, with a round trip of 4 s or more and `--maximum 65507`.
- Two falls among lost, repeated and reordered packets, 19 seconds without acknowledgments, round trips
  of 4 and 4.5 s, and a tiny file on a path that drops the minimum.
- Names with `..`, links, a pipe, a newline or 461 bytes. `--out` as a link, a folder, a pipe, the served
  file itself, and one file for several callers.
- 18 callers at once among 5,000 junk datagrams. A file that's cut short, replaced or written to. Either
  end paused in a 3 GiB download, Ctrl-C, and a server that's stopped, or killed and restarted, in a sweep.

Nothing was tried through a real router, bundle or NAT.
