# Notes

## Open questions about the spec
- **What is a location?** The spec doesn't say. It's a 32-bit number here, such as a bin's, and any value is allowed.
- **Does "between two shelf marks" include them?** `Range.between` includes both. `Range.half_open` leaves out the second.
- **Does a cursor see a book that arrives while it's walking?** The spec only speaks of books that stayed. Here it sees one that arrives ahead of its last mark, and not one that arrives behind.
- **May a leaf hold more than one mark?** The spec leaves node layouts and how keys are stored to the builder. Here a leaf packs up to 64, under inner nodes of four sizes with compressed paths, so an index of a few books is one node and one leaf.
- **How low must the bytes per mark stay after withdrawals?** Leaves are only joined, or moved up, if that leaves a quarter of their room, so that a book that comes and goes doesn't rebuild them each time. So a thinned chain of prefixes can keep 48 bytes a mark where a fresh load takes 13, even after `compact`. The alternative is for `compact` to load the books afresh, which would be slower.
- **Can a mark be very long?** Any size is accepted, and a path is stored in one piece. So an arrival or a withdrawal that splits or joins a path copies all of it, even if its own mark is short: about 0.3 ms beside a mark of a megabyte. The alternatives are a limit on a mark's size, or paths in pieces.

## Rules that must always hold
1. A lookup gives the location that the book was last put at, and nothing for a book that isn't there, even when one mark is a prefix of another.
2. A scan gives exactly the books in its range or under its prefix, in order, in either direction.
3. A cursor that outlives a change carries on from its last mark. It never repeats or skips a book that stayed.
4. An index that was loaded in bulk answers like one that was filled a book at a time.
5. A mark that's refused changes nothing.
6. Memory follows the books that are there: nodes grow and shrink, small leaves are joined, no chain of single children is left, and freed blocks are used again.

## Other rules that a user would notice
- The empty string is a mark like any other.
- A cursor that turns around doesn't return its last book again. That's so even after it has run off the end, since it stays at its last mark.
- A cursor can be used with a copy of its index, or a reloaded one, and resumes from its last mark there too. It tells such indexes apart by a 128-bit digest of their contents and changes, made of two SipHashes. A cursor could skip books if two had the same one, which takes a search of some 2^64 tries to arrange. Within one index, it doesn't rely on that.
- A loader refuses a repeated mark, and doesn't choose between its locations. It can carry on after any refusal.
- A full index still lets books move and leave. `max_bytes` is compared with the bytes in use plus the new mark's size, and free bytes don't count. So the last mark's nodes can take an index past it, by a few KiB and a sixteenth of that mark. A loader counts what its index would use if it were finished, or 32 bytes more.
- `memory().free` includes the room that withdrawals have left inside leaves. Neither count includes a few KiB that every index has, or the room that its two lists of bytes keep to grow into, which `compact` gives back.
