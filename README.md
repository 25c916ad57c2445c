# Largest Packet That Fits

Some network links silently drop big packets. This project finds them, by downloading a test file over
UDP and reporting the largest packet that reached the caller. That size is the path's *limit*. If it
falls during the download, the server sends the rest of the file in smaller packets, and reports that too.

There are two programs, a file server and its client, `fetch`. They have a protocol of their own.

It's proved that file data only travels in a confirmed size or the agreed minimum, that one lost probe
never lowers the limit, and that recutting leaves every byte at its offset. That a path's limit is found
at all, and that a fault is noticed, is only tested. The full lists are [below](#whats-proved).

## Running it
You need Linux and Stet. These commands build both programs, serve a folder, and download a file:

    stet build && stet build src/fetch/main.stet
    mkdir -p tmp/files && head -c 30000000 /dev/urandom > tmp/files/test.bin
    tmp/main --listen 127.0.0.1:7070 --root tmp/files > tmp/server.log &
    sleep 1
    tmp/fetch --server 127.0.0.1:7070 test.bin --out tmp/copy.bin
    kill $!

`fetch` saves the copy and prints this report, and the server prints the same one to its log. The times,
the finding's byte and the bytes sent again vary from run to run.

    Download complete.
    30,000,000 of 30,000,000 bytes were acknowledged in 0.027 s, and 0 were sent again.
    At 0.000 s, byte 29,596: the limit is 8972 bytes (IP packet 9000).
      The caller asked for nothing larger.
      The caller then acknowledged a packet of 8972 bytes.
    Last check: 0 of 100 probes of 8972 bytes were lost, and 0 of the 200 small packets beside them.

To test a real path, run the server at one end and `fetch` at the other. Only the direction from the
server to the caller is measured. Anyone who can reach the port can read the folder, and nothing is
encrypted. The protocol has no versions, so build both ends together.

Without `--out`, the file is thrown away. `--minimum` is the size that file data may always travel in,
and is 1200 unless you give it. `--maximum` is the largest size to try, and is 8972. Sizes are UDP
payloads, from 512 to 65,507 bytes.

## Reading the report
The server tests a size by sending a *probe*, a packet that's padded to that size, between two small
packets. Each line that begins with "At" is a *finding*, and its evidence is below it.

- "The limit is 1472 bytes" means that a packet of that size arrived, and eight probes of one byte more
  didn't. In the example, nothing larger was tried, since the limit is the maximum.
- "8972 bytes (IP packet 9000) stopped getting through" is a *fall*. That size had been confirmed, and
  then eight probes of it were lost. A lower limit usually follows.
- "The search didn't finish" means that the size in use at the end wasn't shown to be the limit. A busy
  port can cause that.

The *last check* comes after the file and the search. It sends 100 more probes of the size in use, which
take about two seconds and are only counted. If their share lost is at least 15 percentage points above
the small packets', the report ends with this line:

    Warning: large packets are lost more often than small ones. A faulty link, a busy port or a rate limit can do this.

A download that stops before or during the last check has neither the count nor the warning.

## Sweeping a bundle
A *bundle* is several links that act as one, and they're its *members*. A flow's addresses and ports
pick its member, so one download tests one member. `--source-port P` downloads from that local port.
`--flows N` makes a *sweep* of up to 256 downloads, one at a time, from P, P+1 and so on, or else from
ports that the system chooses. While the server above is running, this sweeps three flows:

    tmp/fetch --server 127.0.0.1:7070 test.bin --flows 3 --source-port 40000

With `--source-port`, `--flows` or `--expect`, the server has to be a numeric address, such as
`127.0.0.1:7070` or `[::1]:7070`.

Each report is printed under a line such as "From port 40000:". If some flows are ok and some aren't,
a *second look* downloads again from each that wasn't, and then from the first that was. The summary
comes last, and for that command it ends with "Flows ok: 3 of 3." Here's one from a bundle in which one
member dropped packets over 1472 bytes, and another dropped everything:

    Port 40000: ok, limit 8972.
    Port 40001: low, limit 1472.
    Port 40002: failed.
    Port 40001 again: low, limit 1472.
    Port 40002 again: failed.
    Port 40000 again: ok, limit 8972.
    Flows ok: 1 of 3.
    Bad twice, while port 40000 stayed ok: 40001, 40002.

If no port was bad twice, or the good one didn't stay ok, the last line is "The fault didn't follow
the flow." A download gets the first verdict that applies:

| Verdict | Meaning |
|-|-|
| failed | The whole file or the report didn't arrive, the download stopped, or the minimum didn't get through |
| unsettled | The search didn't finish |
| low | Its last limit is below the target |
| fell | Some size stopped getting through |
| lossy | Its last check has the warning |
| rose | Its report names an earlier limit that's below the target |
| ok | None of those applies |

A *round-robin* bundle gives packets to its members in turn, so every flow meets them all. There, one bad
member of eight leaves a flow ok. It loses 12 or 13 of the last check's 100 probes, and the warning
needs 15, so read the count too.

The *target* is `--expect SIZE`, or else the highest last limit in the first N downloads, leaving out
the failed and the unsettled. So without `--expect`, flows that all have the same low limit are all ok.
`--expect` alone makes a sweep of one flow. `--out` needs a single flow, and saves a whole file whatever
the verdict.

Each download has a *starting size*: `--expect`, or else the last limit of the latest download that was
neither failed nor unsettled, if there's been one. The server probes that size first, and the file waits
a round trip for the answer, so it travels in that size from its first byte. The search then tries one
byte more. With a round trip of 80 ms, it names a limit of 1472 in just over two seconds instead of six.
A flow with another limit is searched as usual, and if that's lower, its file starts in the minimum.

A sweep exits with 0 if its first N downloads were all ok, and else with 3. A refusal, nothing listening
or a port that can't be had stops it with 1 and no summary. Each download takes at least two seconds,
and one that hears nothing takes 30.

**A sweep can miss a member.** If flows fall on M members evenly and at random, N flows all miss a
given one with a chance of (1 − 1/M)^N. A real hash may spread consecutive ports better or worse,
and one that ignores ports puts every flow on the same member.

| Members | 4 flows | 8 | 16 | 32 | 64 | Flows for under 1% |
|-|-|-|-|-|-|-|
| 2 | 6% | 0.4% | under 0.1% | under 0.1% | under 0.1% | 7 |
| 4 | 32% | 10% | 1% | under 0.1% | under 0.1% | 17 |
| 8 | 59% | 34% | 12% | 1.4% | under 0.1% | 35 |
| 16 | 77% | 60% | 36% | 13% | 1.6% | 72 |

**A NAT may change the port.** `fetch` names its own ports, but a bundle beyond a NAT goes by the NAT's,
which are those that the server prints. A NAT also forgets an idle port, sometimes within 30 seconds,
and may give it another number next time. A second look or a later run can then take another member,
and a real fault may not seem to follow the flow. Check that the server printed the same port both times.

## Known limits
- "ok" says nothing of ordinary loss or outages.
- A fall during the last check is only counted among that check's lost probes, and isn't named.
- A starting size can hide a link that drops only some of the larger packets.
- One late probe slows the rest of a download. With one that was 0.9 seconds late, a download of
  14 seconds took 49.
- A late probe may not confirm its size once the search has moved on. That only costs time.
- Losing half of the acknowledgments can make a download much slower, or fail it.
- If the caller vanishes, the server's report may say "The search didn't finish", though it had.

## How it works
A probe and its two small packets are a *trial*, and go out with "don't fragment" set. If only the probe
is lost, that's a *strike* against its size. If a small packet is lost too, it's ordinary loss and isn't
counted. The *search* tries larger sizes, and reports a limit after eight strikes at one byte more.
When file data goes missing, a *verification* probes the limit itself. Eight strikes drop it to the
minimum, from where the search starts again.

A busy queue or policer also drops large packets first, so the download pauses for a second before
the eighth trial of each finding. Once a fall seems likely, its trials don't wait for each other. So on
an otherwise clean path, every fall that holds up the file for two seconds plus five round trips is
reported. Those round trips include any wait in a queue. A shorter fall may be missed.

The pause doesn't empty a port that others keep busy. But a real limit has an *edge*: one size arrives
where one byte more doesn't. So each of a limit's eight strikes needs a *witness*, a packet of exactly
the limit that's sent next to the trial and arrives. If there's no edge, the report names no limit and
says that the search didn't finish. A fall that no lower limit explains ends with "No lower limit was
found. A busy port can do this too."

Trials could keep step with a round-robin bundle, and all meet a bad member in the same way. *Spacers*
prevent that. They're small packets that only take a turn. Up to five, at random, follow each repeated
trial. More go before a finding's last trial if its probes would otherwise all be in step, and two shift
the last check so that each member gets its share.

## What can still fool it
Limits and warnings are both a matter of odds. These figures are from simulated paths.
- **A false limit** needs witnesses that arrive while every probe is lost. None came in 3,200 downloads
  through busy ports, or in 6,000 through a link that drops half of its large packets, though it can. A
  fault that keeps time with the trials could do it more often. One that drops nine in ten of the packets
  over some size can be reported as a limit there, and so can a delay of over a second for large packets.
  A starting size at the very edge of such a fault shortens the odds. A link that drops half of the
  packets over 1472 bytes gave a limit of 1472, with no warning, in 22 of 6,000 downloads that started there.
- **A real limit is missed** if packets of that size seldom arrive. At a 100 Mbit/s port that's offered
  150, a limit of 1472 was always found, one of 3000 about nine times in ten, and one of 6000 hardly ever.
- **A fall** needs no edge, so a busy port causes them. One that's followed by a real lower limit
  doesn't mention the port.
- **The warning misses slight faults.** A link that drops 5% of its large packets almost never gets it.
  At 10% it does about one time in 14, at 15% half the time, at 20% nine times in ten, and at 25% nearly
  always. Read the count for those. The last check only sees one size, for those few seconds.
- **A false warning** comes about once in 500 downloads where a quarter of all packets are lost, and once
  in 100 at 40%.

### Round-robin bundles
Each figure is from 1,000 simulated downloads, with one bad member and a round trip of 20 ms. The
download has the bundle to itself.

| Members | 2 | 3 | 4 | 5 | 6 | 7 | 8 |
|-|-|-|-|-|-|-|-|
| One drops large packets: the warning comes | 100% | 100% | 100% | 100% | 100% | 68% | 0% |
| The last check's lost probes | 50 | 32–34 | 24–26 | 19–21 | 16–17 | 13–15 | 12–13 |
| One is dead: a false finding or warning | 0% | 0% | 0% | 0% | 0% | 0% | 0% |
| One is dead: a limit of 1472 is named within 30 s | 0% | 100% | 100% | 100% | 100% | 100% | 100% |
| That download's usual time | 23 s | 11 s | 11 s | 8 s | 8 s | 7 s | 7 s |

One member of seven or eight loses less than the warning's 15 points, so read the count. If one of two
is dead, a witness always shares its probe's fate, and the search for a real limit ends unsettled. With
three or four, a long search can pass 30 seconds, though none of these did.

Other traffic takes turns too. If it comes between the trials at random, each probe's member is down to
chance, and these are the odds by calculation. Traffic that keeps time with the trials can be worse.

| Members | 2 | 3 | 4 | 5 | 6 | 7 | 8 |
|-|-|-|-|-|-|-|-|
| One drops large packets: the warning comes | 100% | 100% | 99.5% | 92% | 71% | 46% | 26% |
| One is dead: a false warning | 6.7% | 1.7% | 0.9% | 0.5% | 0.2% | 0.1% | 0.1% |
| One is dead: eight strikes in a row, one series in | 256 | 6,561 | 65,536 | 390,625 | 1.7 million | 5.8 million | 17 million |

## What's proved
The server and the client are proved separately. To the server, a packet has arrived if the caller
acknowledged it, and is lost if it hasn't yet. Nothing is proved about why a packet was lost, or that
a fault is noticed. So a report with no fall and no warning, or an "ok", doesn't prove a path healthy.

These things are proved of the server:
- No datagram of file data is larger than the limit. The limit is the agreed minimum, or the size of
  a probe that was acknowledged since the limit last fell. No two packets of a download have the same
  number, and acknowledging a number before it's used confirms nothing. That a repeated request
  doesn't begin the download and its numbers again is only tested.
- One lost probe never lowers the limit. That takes strikes on eight different probes of its size,
  each with the packets on both sides acknowledged. An acknowledged probe clears them.
- Each probe is handed to the system between its two small packets. Nothing is served until the socket
  is set to send with "don't fragment", whatever ICMP has said.
- Each finding in a report had its evidence when it was made. At least eight different probes were
  unacknowledged, each between two small packets that were acknowledged. For a limit, those probes were
  one byte larger, and a packet of exactly the limit was sent after them and acknowledged. A limit at
  the caller's maximum only needs that packet. That no finding is left out is only tested.
- A limit below the caller's maximum is never reported unless each of its lost probes had a witness: a
  packet of exactly the limit that was sent just before its trial or just after, and acknowledged.
  That's by the order of packets. Nothing is proved about the time between them.
- On a steady path, no limit can be named but the real one, or `--maximum` if that's lower, whatever the
  starting size. *Steady* means that it drops every packet over one size and nothing else, and that no
  probe is acknowledged later than the small packet behind it. That a limit is named at all is only tested.
- The server finds a download complete only with a last check. Its figures count just the packets of the
  last 100 trials that were unacknowledged when the report was written. Those trials are all of the size
  in use, and change neither it nor the findings. Whether a warning is due follows from the two figures,
  by the 15 points. Printing them and the warning is only tested.
- Each piece holds the bytes that were read at the offset it's labeled with. However pieces are lost
  and recut, the server only finds a download complete once every byte was in an acknowledged piece.
  The earliest bytes that are waiting are always sent first.
- Beside its text, a report has a *gist*, the few facts that a sweep judges it by. The gist leaves out no
  fall or dropped minimum that's in the report, and no limit there is below the one that it gives as the
  lowest. If it has a last limit, that's the report's, and the report has the search as finished. Whether it shows a stopped download or a warning is only tested, and
  so is that the server sends this very gist.
- A request is only admitted if its token was accepted for its address and id, and its download is only
  sent to that address. Which tokens are accepted is only tested.

These are proved of the two together:
- Pieces, probes, reports and acknowledgments are read just as they were written.
- A download that's judged by its report's gist is never ok if that report names a limit below the target.

These are proved of the client:
- It only acknowledges a piece that it has kept. Each such piece is written or is still held, and it
  never refuses the piece that it needs next.
- If the pieces that it receives were all cut from one file, and the report gives that file's size, then
  a download that succeeds has written exactly that file, however the pieces overlap, repeat or are
  reordered. The proof stops at the function that it writes to. Saving the whole file or nothing is
  only tested.
- A sweep only calls a download ok if the whole file came, and the gist of its own report shows a
  complete download that reached the target, with no dropped minimum, no fall and no warning.
- A sweep's result is only 0 if every flow had a download that was ok. With no size expected, they also
  all had the same limit. That an ok second look can't make up for a bad first download is only tested,
  and so is that the result becomes the exit code.
- A port is only found bad twice if two downloads on its own socket weren't ok, and the good port was ok
  both in the first round and in the last download of all. A flow's port is the one that the system
  gave for its socket. Printing the summary is only tested.

`fetch` can only connect to `--server`, though it may listen on any local port. That's set in
package.stet, and is checked on every call.

## What's only tested
Tests cover the following, and nothing proves it.
- That the search finds the exact limit and that downloads finish, on simulated paths with loss,
  reordering, outages, full queues, busy ports, policers from 1 Mbit/s, large packets that lag by up
  to a second and changing limits, and on real sockets through a relay that loses, compresses or
  withholds packets. With 10% loss, eight strikes in a row come by chance about once in a hundred
  million series.
- That a fall of two seconds plus five round trips is reported, and that a second's pause comes before
  each finding's last trial.
- That a round-robin bundle's dead member gives no false finding and hides no limit, and that the last
  check counts a bad member's share. `slow/faulty_flows.py` runs bundles and falls on real sockets,
  with delays and queues, and isn't part of the gate.
- That a busy port gets no false limit, which falls mention one, and how long the last check takes.
- Which verdict a download gets if it isn't ok, that a second look leaves no bad flow out and is in
  order, and what stops a sweep. `slow/largest_sweep.py` runs 256 flows, and isn't part of the gate.
- Which starting size a download gets, that the file travels in it from the first byte, how quick the
  search is then, and that a steady path gets the same verdict from any starting size.
- That a probe's padding can't be compressed.
- The report's text and its other figures, the other messages' format, and ignoring damaged datagrams.
- Passing an acknowledgment from the socket to its own download, and noticing that a file has changed.
  That goes by its size and times, which a write through a memory mapping may leave as they were.
- Quotas, and keeping requests inside the folder.

No test has a router in its path, so none shows the system ignoring a real ICMP message.

## Finding your way in the code
`stet prove --thorough` proves the claims, and `stet test --thorough --scripts` runs the tests. The
rules that this page doesn't give are in NOTES.md.

| File | Its job |
|-|-|
| share/wire.stet | The protocol's datagrams |
| src/main.stet, serve.stet, tokens.stet, inboxes.stet | The server's options, requests, proof of the caller's address, and quotas |
| src/transfer.stet, download.stet, packet.stet | One download: its input and output, its phases, and what it sends |
| src/prober.stet | The limit, and what may raise or lower it |
| src/search.stet, verifier.stet, pacer.stet | Trying larger sizes, trying the limit itself, and whose turn it is to send |
| src/trial.stet, series.stet | A trial's packets, and the trials of one size |
| src/last_check.stet, report.stet | The 100 trials at the end and their warning, and the evidence |
| src/sender.stet, ledger.stet, window.stet, round_trip.stet | Resending, recutting and congestion |
| src/history.stet | A download's packets and what counts as evidence, for the claims |
| src/end_to_end.stet | A claim that runs from the server's report to the client's verdict |
| src/fetch/main.stet, options.stet | The client and its options |
| src/fetch/retrieval.stet, receiver.stet, reassembly.stet | Its side of one download |
| src/fetch/rounds.stet, flows.stet, verdict.stet, sweep.stet | A sweep's downloads, ports and verdicts, and its starting sizes and summary |
| src/paths.tests, links.tests, referee.tests, inputs.tests, wording.tests | Helpers for tests of one download over a simulated path |
| src/machines.tests | Helpers for tests of the two programs on simulated machines |
| test/programs.py, relay.py | Helpers for the scripts in test/ and slow/, which use real sockets |
