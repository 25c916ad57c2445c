# Notes

## Open questions
- **Do a fall's "five round trips" include the wait in a queue?** Yes, as the limit of 5 seconds does.
  That only matters once the file keeps a queue of about 150 ms or more filled.
- **Should one bad member of seven or eight get the warning?** It loses under 15 points, and that rule
  is unchanged. So with eight the flow is ok, and only the last check's count shows it.

## Decided by the owner
- **Which protocol?** It names none, so this project has its own, and a client for it.
- **What is "the agreed minimum"?** The caller names it in its request, with the largest size to try.
- **Does a confirmed size cover smaller ones?** Yes. The last piece of a file is as short as it is.
- **May the limit rise again?** Yes, on the same evidence as at first: an acknowledged probe.
- **What if even the minimum is dropped?** The download stops, and the caller gets the evidence.
  The report needs packets of up to 512 bytes, so if those are dropped too, only the server prints it.
- **Are callers trusted?** Yes, once they've shown their address. One that acknowledges what it never
  got is sent data at the server's full speed, and 16 addresses can hold every download's place.
- **How slow may a path be?** A round trip has to take under 5 seconds, or the download stalls.
- **Is every fall reported?** On an otherwise clean path, every one that holds up the file for two
  seconds plus five round trips. Shorter ones may be missed.
- **May a delay read as a limit?** Yes, one of over a second for large packets alone.
- **Is a slow link a "healthy path"?** Not for the last check's three seconds. A hundred probes of
  8972 bytes need about 3 Mbit/s to fit in them, so a slower link takes longer. A policer that slow
  can get the warning, which names a rate limit.
- **What is "the size in use" when the search gives up at a fall?** The minimum, so a busy port's last
  check is often of that size, and may have no warning.
- **Is a file "whole" if its report never comes?** No, so `--out` doesn't save it, even in a sweep.
  Only the report gives the file's size, and says that it didn't change on the way.
- **What's the verdict if the whole file came, but the report says that the download stopped?**
  `failed`. The server never heard that the file arrived, and there was no last check, so nothing
  shows that the flow isn't lossy.
- **May `--server` be a name in a sweep, or with `--source-port`?** No, that's a bad option. It has to
  be a numeric IPv4 or IPv6 address, which also makes a flow repeatable.
- **May a file travel in its starting size before this flow has confirmed it?** No, rule 1 outranks
  that. The file waits for one probe of that size to be acknowledged, which takes a round trip. On a
  flow that doesn't carry the size, the file starts in the minimum instead.
- **Does rule 14 cover a path whose queue takes the round trip past 5 seconds?** No, that counts as too
  slow, as decided above. Such a download may stall with a starting size and finish without one, or the
  reverse. Packets of 34,000 bytes at 240 kbit/s are enough for that.
- **Does "ok" say anything of ordinary loss or outages?** No.
- **Is a fall during the last check named?** No, it's only counted.
- **May a starting size hide a link that drops only some larger packets?** Yes.
- **Must a limit be found where one member of two is dead?** No, "unsettled" will do.

## Rules that must always hold
1. File data never travels in a size that hasn't been confirmed, apart from the agreed minimum.
2. One lost probe never lowers the limit.
3. Recutting leaves every byte at its original offset, with none skipped.
4. Ordinary loss isn't blamed on size, whether it comes at random or in turn. A lost probe only counts
   if the small packets on both sides of it arrived. The last trial before a finding follows a second
   in which the download sent nothing.
5. A download ends with the evidence for each limit that was found.
6. Nobody can aim a download at someone else's address, or fetch a file from outside the folder.
7. No two packets of a download have the same number.
8. The client only acknowledges bytes that it has kept, since they are never sent again.
9. A probe is never fragmented, and its padding can't be compressed.
10. A limit below the caller's maximum is never reported unless packets of that size arrived beside
    the lost probes.
11. The last check's figures count just what was sent and acknowledged, and the warning follows from
    them alone. Its trials never move the limit.
12. A download is only called ok on its own evidence, and a sweep only exits with 0 if every flow was ok.
13. A port is only named as bad twice if two downloads from that very port weren't ok, and the good
    port was ok afterwards.
14. On a path with a steady limit and no other loss, the starting size never changes the limit that's
    reported, or the verdict.
15. `fetch` can only connect to `--server`.
16. A download is never ok if its own report names a limit below the target.

## Other rules
- The report waits for the search and the last check, but its time is that of the file alone. Five
  minutes after the file, the search gives up.
- The last check sends a trial every 20 ms, or one at a time once five probes are unacknowledged. If
  any packet is still missing, it waits for a timeout and another second.
- A file that fits in a packet below the minimum is complete even if the minimum doesn't get through.
  It gets that finding, and a last check.
- A probe that's acknowledged late still confirms its size, unless that has already been reported as
  too big. From then on, the download waits that long for every packet, up to 5 seconds.
- The search gives up once 48 trials have failed though their witness went first. It also gives up
  at a second fall with no edge found in between, if meanwhile a size got through after a strike.
  The file goes on in the size in use.
- A settled limit is tested again every 30 seconds, and after the file, and a search that gave up is
  tried again then. Only a change is reported.
- Where witnesses are lost, a limit takes up to 16 strikes, and its evidence gives the last eight.
- Lost data or witnesses only have the limit probed once a round trip and a second have passed since it
  last was, so that those probes can't starve the file. A file that then stands still for 200 ms has it
  probed early, but not again until it has moved.
- Lost bytes are sent again earliest first, since `fetch` refuses pieces that come early once it
  holds 64 MiB of them.
- A download stops after 30 seconds of silence, 5 minutes in which no more of the file is
  acknowledged, or 10,000 findings. The report says so if the search hadn't finished.
- If the file changes or can't be read, or the server shuts down, the caller only gets the reason.
  The server still prints the evidence so far. Renaming, replacing or deleting the file counts as a
  change, and so does a new owner, mode or hard link.
- There are at most 256 downloads at once, and 16 for one IPv4 address or IPv6 /64.
- A late copy of a request doesn't begin its download again. Up to 100,000 are remembered for that.
- A server on an IPv6 address refuses IPv4 callers, since it couldn't stop their probes from being
  fragmented. Run a second one, on another port, for IPv4.
- A probe that's too big for the server's own link counts as lost, and a finding says so.
- Links in the folder aren't followed, and a name has at most 461 bytes.
- A datagram that's damaged, cut short or not of this protocol gets no answer.
- `fetch` saves the whole file or nothing. It exits with 2 for a bad option, and outside a sweep with
  1 if it didn't get the file. At Ctrl-C it tells the server, which prints the evidence so far.
- A sweep takes all of its ports before it sends anything, and holds them until it ends. It never
  uses another port in place of one that it can't have.
- The file stops waiting for its starting size once the search tries another size or checks the minimum,
  or when a trial ends over five seconds into the download. A size that never got through isn't a fall.
- In a sweep, a download with no report has "No report:" and the reason on standard output. What stops
  the whole sweep goes to standard error.
- Ctrl-C ends the whole sweep, with no summary.
