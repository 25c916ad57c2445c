# Reviews

## 2027-01-07, at 817de55
Three bugs. None lost or changed a byte of a file, and nothing panicked. Each was seen with the built
programs, through a UDP relay on the loopback address, with the default minimum and maximum.

### Bugs
**1. A path that drops a third of its large packets is "ok", with nothing lost in the last check.**
- Input: a round trip of 20 ms. The server's datagrams go to three members in turn, as in a round-robin
  bond, and one member drops those over 1472 bytes. So the relay drops datagram n if n mod 3 = 0 and
  it's over 1472, counting the challenge as 0. Fetch 3,000,000 bytes with `--expect 8972`.
- Right: the warning, "lossy, limit 8972." and exit 3. This is the kind of link that SPEC.md is there to
  find, and README.md says that one which drops 25% of its large packets nearly always gets the warning.
  It only mentions a fault that's in step with the trials as a cause of false limits.
- Seen: 1,493,481 bytes were sent again, and yet "Last check: 0 of 100 probes of 8972 bytes were lost",
  "ok, limit 8972." and exit 0. So it was with each of the three as the bad member, and with `--flows 1`
  in place of `--expect`. Of 15 downloads, from 100,000 bytes to 30 MB, all counted 0 of 100. Ten were
  "ok", and five "fell". With two or four members, the same options gave the warning every time.

**2. A fall that lasts for several seconds isn't reported, and the flow is "ok".**
- Input: a round trip of 300 ms, and 3,000,000 bytes with `--expect 8972`. Every packet over 1472 bytes
  is dropped for six seconds, from 1.8 s to 7.8 s after the first request, while the file is being sent.
- Right: "8972 bytes (IP packet 9000) stopped getting through.", "fell, limit 8972." and exit 3. In
  NOTES.md, the owner only excuses a fall "that's over within about a second".
- Seen: the file stood still for those six seconds, but the report has no fall. "ok, limit 8972." and
  exit 0. A fall of seven seconds was reported. At 80 ms, one of 2.5 s was missed and one of 3 s wasn't.

**3. A probe that's acknowledged late doesn't always confirm its size.** This one only cost time.
- Input: a round trip of 20 ms, no loss, and packets over 1472 bytes take 500 ms longer. Fetch 3,000,000
  bytes with `--expect 8972`.
- Right: the first probe's acknowledgment confirms 8972, after about half a second. NOTES.md says that a
  late probe "still confirms its size, unless that has already been reported as too big".
- Seen: nothing had been reported, but the server went on to probe 4115, 4601, 4844 and so on up to 5085,
  from 0.95 s to 5.6 s. It named the right limit, 8972, only at 7.7 s.

### For the owner to decide
These are gaps that README.md or NOTES.md names, and that could mislead a user.
- **A starting size can hide a link that drops half of its large packets.** Take bug 1's path with two
  members, dropping where n mod 2 = 1. With 100,000 bytes, `--flows 1` gives "lossy, limit 8972." and
  exit 3, but `--expect 1472` gives "ok, limit 1472." and exit 0. So does a flow that takes its starting
  size from an earlier one. README.md's odds are 17 in 6,000 for random loss. Here it's one member in two.
- **A limit that falls during the last check is never named.** A lasting fall from 8972 to 1472 gave
  "lossy, limit 8972." when it came early in the check. In the last ten trials it gave "ok, limit 8972."
  and exit 0. With a small file, the last check is most of the download.
- **"ok" says nothing about ordinary loss.** A flow that lost 30% of all its packets was "ok", and so was
  one that carried nothing for 19 seconds. The summary doesn't show either.
- **Rule 14 on a very slow path,** which is an open question in NOTES.md. In simulation, at 1 Mbit/s with
  a round trip of 4.8 s and `--maximum 65507`, a path was unsettled with no starting size and ok with one.

### Also tried, with nothing wrong
- The ticket's cases 1, 2 and 5, most of 4 and 6, other spellings of an address, and the ends of the
  sizes' and ports' ranges, over IPv4 and IPv6.
- 6,000 simulated paths with a steady limit and no loss, each with and without a starting size. The
  limit or the gist was only seen to be off at 1 Mbit/s, with a round trip of 4 s or more and `--maximum 65507`.
- Two falls among lost, repeated and reordered packets, 19 seconds without acknowledgments, round trips
  of 4 and 4.5 s, and a tiny file on a path that drops the minimum.
- Names with `..`, links, a pipe, a newline or 461 bytes. `--out` as a link, a folder, a pipe, the served
  file itself, and one file for several callers.
- 18 callers at once among 5,000 junk datagrams. A file that's cut short, replaced or written to. Either
  end paused in a 3 GiB download, Ctrl-C, and a server that's stopped, or killed and restarted, in a sweep.

Nothing was tried through a real router, bundle or NAT.

## 2027-01-08, at a309733
Four more bugs. None lost or changed a byte of a file. The programs are the same as in the review above,
and were tried in the same way. The round trip is 20 ms, and the minimum and maximum are the defaults,
unless others are given. Again, n counts the server's datagrams, with the challenge as 0.

### Bugs
**1. Loss that ignores size is reported as a limit, a fall or a dropped minimum.**
- Input: the path has no limit, but drops every fourth or every third datagram whatever its size, as a
  round-robin bundle with a dead member does. (In the last review, the bad member only dropped large ones.)
- Right: a limit of 8972, and no other finding. SPEC.md says that the server "separates ordinary loss from
  a size limit", and NOTES.md's rule 4 that "ordinary loss isn't blamed on size". README.md does allow that
  a fault in step with the trials could give a false limit, but says nothing of the other two rows.

  | Dropped | File and options | Seen |
  |-|-|-|
  | n mod 4 = 1 | 10,000 bytes, `--expect 1472` | "the limit is 1472 bytes (IP packet 1500)" with full evidence, no warning, "ok, limit 1472." and exit 0 |
  | n mod 3 = 1 | 100 bytes, `--expect 8972` | "8972 bytes (IP packet 9000) stopped getting through.", 100 of 100 probes and 0 of 200 small packets lost, the warning, and "unsettled" after 304 s |
  | n mod 3 = 0 | 100,000 bytes, `--minimum 8972` | "the minimum of 8972 bytes (IP packet 9000) doesn't get through.", though the whole file had just come in that size |

- Each row came out so every time, in six, four and two runs. The first also did at 2 and 80 ms, and gave
  8972 with `--flows 1` in place of `--expect`. It depends on the file's size and the dead member: most
  other choices gave 8972 with four members, and about half did with three.

**2. The same loss makes the search for a real limit run for five minutes, and name none.**
- Input: a limit of 1472, and datagram n is dropped if n mod 4 = 1. Fetch 100,000 bytes with `--flows 1`.
- Right: "ok, limit 1472." in seconds. Losing 25% at random gave that in 10 s, 50% in 18 to 23 s, and every
  fifth datagram in under 9 s.
- Seen: the file took 1.3 s. After 304 s came "The search didn't finish.", "unsettled" and exit 3. So it
  was with each of four members dead, and each of two. With three, one gave that, and the other two
  named the limit after 277 s. A sweep would spend that long on each such flow.

**3. If half of the acknowledgments are lost, a small download takes minutes, and may fail.**
- Input: a limit of 1472, and no other loss from the server to the caller. Each of the caller's datagrams
  is dropped at random, one time in two. Fetch 3,000,000 bytes with `--flows 1`.
- Right: "ok, limit 1472.", and no later than if the file itself were being lost. README.md says that only
  the direction to the caller is measured. Losing half in that direction took 89 to 108 s, and was ok in
  all five runs. Losing 30% of the caller's datagrams took 5 s.
- Seen: of ten runs, three took 274 to 495 s, and five were still going when I stopped them at 520 s. Two
  were "failed", with exit 3 and "No report: nothing came from the server for 30s." The server's reason was
  "nothing more was heard from the caller". By then it was only sending every five seconds, and all of it arrived.

**4. The report says that a finished search didn't finish.** This one is only a wrong line.
- Input: no relay. Start to fetch a 9 GiB file, and end `fetch` with `kill -9` after a second. Cutting the
  path from the caller in the middle of a file does the same.
- Right: the server's report says that the caller fell silent, and gives the limit. NOTES.md has it mention
  the search "if the search hadn't finished", and this one had reached the caller's maximum.
- Seen: "the limit is 8972 bytes" and "The caller asked for nothing larger.", and then "The search didn't
  finish. The size in use was 8972 bytes (IP packet 9000)."

### For the owner to decide
Both follow what README.md or NOTES.md says, and could hurt a user.
- **A flow is "ok" though its own report names a limit below `--expect`.** A 10 Mbit/s path dropped packets
  over 1472 bytes for its first 20 seconds. With 30 MB and `--expect 8972`, the report has "the limit is
  1472 bytes" at 5.4 s, and 8972 only after the file. The summary is "ok, limit 8972.", with exit 0. Only
  the last limit counts, so a fault that comes and goes is left out if the download begins during it.
- **One late probe slows all the rest of a download.** At 30 Mbit/s, 30 MB with a fall to 1472 at 4 s took
  14 s, and the fall was found in under 2 s. With just the first probe delayed by 3 s, it took 188 s, and
  finding the fall took 60 s. A delay of 0.9 s made it 57 s. The longer wait never wears off.

### Also tried, with nothing wrong
- 200 downloads of 1 MB through random mixes of loss in bursts, jitter, members with unequal delays, repeated
  and truncated datagrams, lost acknowledgments, queues and falls. Each had the right file and last limit.
- Queues of 2 and 1,000 packets, links of 64 and 128 kbit/s, a new route that's both slower and smaller,
  outages of up to 28 s, an empty file, and a minimum that equals the maximum.
- 272 callers at once from 17 addresses, with different limits. 256 got the file, 16 were refused, and the
  server printed each caller's own limit under its address.
- A 9 GiB file, compared byte for byte. Names in a subfolder, or with dots, a dash, spaces or accents.
- `--out` with a 255-byte name, in a missing folder, and past a limit on file size, which kept the old
  copy. A sweep under `nohup`, and `--listen` as `localhost` or an IPv4-mapped address.

Not tried: a real router, bundle or NAT, or a server that listens on every address.
