# Notes

## Rules that must always hold
1. File data never travels in a size that this download hasn't confirmed, apart from the agreed minimum.
   That goes for a starting size too. A confirmed size covers all smaller ones.
2. One lost probe never lowers the limit.
3. Recutting leaves every byte at its original offset, with none skipped.
4. Ordinary loss isn't blamed on size, whether it comes at random or in turn. A lost probe only counts
   if the small packets on both sides of it arrived. The last trial before a finding follows a second
   in which the download sent nothing.
5. A download ends with the evidence for each limit that was found. A limit below the caller's maximum
   is never reported unless packets of that size arrived beside the lost probes.
6. Nobody can aim a download at someone else's address, or fetch a file from outside the folder.
7. No two packets of a download have the same number.
8. The client only acknowledges bytes that it has kept, since they are never sent again.
9. A probe is never fragmented, and its padding can't be compressed.
10. The last check's figures count just what was sent and acknowledged, and the warning follows from
    them alone, at 15 points. Its trials never move the limit.
11. A download is only called ok on its own evidence, and never if its report names a limit below the
    target. A sweep only exits with 0 if every flow was ok.
12. A port is only named as bad twice if two downloads from that very port weren't ok, and the good
    port was ok afterwards.
13. On a path with a steady limit, no other loss and a round trip of under 5 seconds, the starting size
    never changes the limit that's reported, or the verdict.
14. `fetch` can only connect to `--server`.

## Other rules
### Finding the limit
- The limit may rise again, on the same evidence as at first: an acknowledged probe.
- A settled limit is tested again every 30 seconds, and after the file, and a search that gave up is
  tried again then. Only a change is reported.
- A probe that's acknowledged late only confirms its size if the search hasn't moved on, to another size
  or by reporting that one as too big. If it had counted as lost, the download then waits that long for
  every packet, up to 5 seconds.
- Where witnesses are lost, a limit takes up to 16 strikes, and its evidence gives the last eight.
- The search gives up once 48 trials have failed though their witness went first. It also gives up at a
  second fall with no edge found in between, if meanwhile a size got through after a strike, and five
  minutes after the file. The file and the last check go on in the size in use. After a fall that's the
  minimum, so a busy port's last check may have no warning.
- Lost data or witnesses only have the limit probed once a round trip and a second have passed since it
  last was, so that those probes can't starve the file. A file that then stands still for 200 ms has it
  probed early, but not again until it has moved.
- The file stops waiting for its starting size once the search tries another size or the minimum is
  probed, or when a trial ends over five seconds into the download. A size that never got through isn't
  a fall.
- A probe that's too big for the server's own link counts as lost, and a finding says so.

### How a download ends
- The last check sends a trial every 20 ms, or one at a time once five probes are unacknowledged. If
  any packet is still missing, it waits for a timeout and another second.
- On a healthy path the last check takes under three seconds. For 8972 bytes that needs about 3 Mbit/s,
  so a slower link takes longer, and a policer that slow can get the warning.
- The report waits for the search and the last check, but its time is that of the file alone.
- If even the minimum is dropped, the download stops, and the caller gets the evidence. But a file that
  fits in a packet that does get through is complete, with that finding and a last check.
- The report needs packets of up to 512 bytes. If those are dropped, only the server prints it.
- A round trip, with any wait in a queue, has to take under 5 seconds, or the download may stall.
  Packets of 34,000 bytes at 240 kbit/s are enough to pass that.
- A download stops after 30 seconds of silence, 5 minutes in which no more of the file is
  acknowledged, or 10,000 findings. The report says so if the search hadn't finished.
- If the file changes or can't be read, or the server shuts down, the caller only gets the reason.
  The server still prints the evidence so far. Renaming, replacing or deleting the file counts as a
  change, and so does a new owner, mode or hard link.

### The server
- Callers are trusted once they've shown their address. One that acknowledges what it never got is sent
  data at the server's full speed.
- There are at most 256 downloads at once, and 16 for one IPv4 address or IPv6 /64. So 16 addresses can
  hold every place.
- A late copy of a request doesn't begin its download again. Up to 100,000 are remembered for that.
- A server on an IPv6 address refuses IPv4 callers, since it couldn't stop their probes from being
  fragmented. Run a second one, on another port, for IPv4.
- Links in the folder aren't followed, and a name has at most 461 bytes.
- A datagram that's damaged, cut short or not of this protocol gets no answer.
- Lost bytes are sent again earliest first, since `fetch` refuses pieces that come early once it
  holds 64 MiB of them.

### The client
- `fetch` saves the whole file or nothing, even in a sweep. A file isn't whole until its report has
  come, since only that gives its size and says that it didn't change on the way.
- It exits with 2 for a bad option, which includes a name for `--server` where that has to be numeric.
  Outside a sweep, it exits with 1 if it didn't get the file.
- At Ctrl-C it tells the server, which prints the evidence so far. That ends a whole sweep, with no summary.
- A sweep takes all of its ports before it sends anything, and holds them until it ends. It never
  uses another port in place of one that it can't have.
- In a sweep, a download with no report has "No report:" and the reason on standard output. What stops
  the whole sweep goes to standard error.
