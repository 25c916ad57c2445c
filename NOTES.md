# Notes

## Open questions
The spec is a short brief, so these were decided without the owner.
- **Which protocol?** It names none, so this project has its own, and a client for it.
- **What is "the agreed minimum"?** The caller names it in its request, with the largest size to try.
- **Does a confirmed size cover smaller ones?** Yes. The last piece of a file is as short as it is.
- **May the limit rise again?** Yes, on the same evidence as at first: an acknowledged probe.
- **What if even the minimum is dropped?** The download stops, and the caller gets the evidence.

## Rules that must always hold
1. File data never travels in a size that hasn't been confirmed, apart from the agreed minimum.
2. One lost probe never lowers the limit.
3. Recutting leaves every byte at its original offset, with none skipped.
4. Ordinary loss isn't blamed on size: a lost probe only counts if the small packets on both sides
   of it arrived.
5. A download ends with the evidence for each limit that was found.
6. Nobody can aim a download at someone else's address, or fetch a file from outside the folder.
