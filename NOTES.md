# Notes

## Open questions about the spec
There are none.

## Rules that must always hold
1. A lookup gives the location that the book was last put at, and nothing for a book that isn't there, even when one mark is a prefix of another.
2. Scans, jumps and range withdrawals cover exactly the books in their range or under their prefix, however long the marks at its edges are. A scan gives them in order, in either direction.
3. A cursor that outlives a change carries on from its last mark, and its steps never repeat or skip a book that stayed. A jump that finds a book counts as a step that returned it, and one that finds none leaves the cursor as it was.
4. Counts, positions and jumps agree exactly with a scan made at that moment. They don't change the index, or walk the books that they pass over.
5. A shortcut answers like the single calls that it stands for. An index that was loaded in bulk answers like one that was filled a book at a time. Withdrawing a range is like withdrawing each of its books. Relabelling a book is like withdrawing it and having it arrive under its new mark, at the same location.
6. A call that's refused, or has nothing to do, changes nothing, and a relabelling never changes another book. So a book keeps its old mark if the new one is the same, is taken or has no room. It has no room exactly when a withdrawal and then an arrival would have none, even if the new mark is shorter.
7. A withdrawal of a book or a range is never refused, even if it takes the index past `max_bytes`.
8. Memory follows the books that are there, whether they leave singly or by the range. Nodes grow and shrink, small leaves are joined, no chain of single children is left, and freed blocks are used again.
9. A call doesn't pay for the length of a mark that it neither returns nor changes, unless it splits or joins that mark's path, or compacts the index. A relabelling costs about as much as the calls that it replaces, however full the index is.

## Other rules that a user would notice
- A cursor's own mark and its range's edges count as a step's arguments. So each step from a very long mark reads it, even one that finds nothing.
- A cursor can be used with a copy of its index, or a reloaded one, and resumes from its last mark there too. It tells such indexes apart by a 128-bit digest of their contents and changes, made of two SipHashes. A cursor could skip books if two had the same one, which takes a search of some 2^64 tries to arrange. Within one index, it doesn't rely on that.
- No book has a negative number, so a jump to one returns none.
- A mark can be of any size, and a path is stored in one piece. So an arrival or a withdrawal that splits or joins a path copies all of it, even if its own mark is short: about 0.3 ms beside a mark of a megabyte.
- A loader refuses a repeated mark, and doesn't choose between its locations. It can carry on after any refusal.
- For `max_bytes`, a loader counts what its index would use if it were finished, or 48 bytes more.
- A relabelling looks for the old mark first, then at whether the new one is the same or taken, and last for room. The bytes that the withdrawal would free count as room.
- Leaves are only joined, or moved up, if that leaves a quarter of their room, and `compact` doesn't reload the books. So a thinned chain of prefixes can keep a small node for each mark.
- `memory().free` includes the room that withdrawals have left inside leaves. Neither count includes a few KiB that every index has, or the room that its two lists of bytes keep to grow into, which `compact` gives back.
