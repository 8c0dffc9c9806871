# Notes

## Open questions about the spec
- **May a range withdrawal leave slightly different bytes in use, to be faster beside a deep chain of prefixes?** It goes down to the book on each side of its gap, to tidy there. That reads no paths, but takes a step for each node, so it's slower if thousands of marks branch off that book's. Stopping short would now and then change `memory()`, and so which marks a full index refuses. The ticket keeps every answer as it is, so it goes all the way.

## Rules that must always hold
1. A lookup gives the location that the book was last put at, and nothing for a book that isn't there, even when one mark is a prefix of another.
2. A scan gives exactly the books in its range or under its prefix, in order, in either direction.
3. A cursor that outlives a change carries on from its last mark. Its steps never repeat or skip a book that stayed, whatever was withdrawn around it.
4. An index that was loaded in bulk answers like one that was filled a book at a time.
5. A mark that's refused changes nothing. So a book whose new mark is taken, or has no room, keeps its old one.
6. Memory follows the books that are there: nodes grow and shrink, small leaves are joined, no chain of single children is left, and freed blocks are used again. That's so whether they leave singly or by the range.
7. After any changes, counts, positions and jumps agree exactly with a scan made at that moment. They don't change the index, or walk the books that they pass over.
8. A jump that finds a book counts as a step that returned it. One that finds none leaves the cursor as it was.
9. Withdrawing a range leaves the same books, at the same locations, as withdrawing each of its books in turn. It's never refused, and changes nothing if the range has no books.
10. After a book is relabelled, lookups, scans, counts, positions, jumps and cursors answer as if it had been withdrawn and had arrived under its new mark, at the same location.
11. Relabelling a book never changes another book's mark or location. It changes nothing at all if no book has the old mark, or the two marks are the same.
12. A relabelling is refused for lack of room exactly when a withdrawal and then an arrival would be, even if the new mark is shorter. The book then keeps its old mark.
13. A withdrawal is never refused, even if it takes the index past `max_bytes`. A full index may refuse the same book when it comes back.
14. Scans, jumps and range withdrawals cover exactly the books in their range, however long the marks at its edges are.
15. A call doesn't pay for the length of a mark that it neither returns nor changes, unless it splits or joins that mark's path, or compacts the index. A relabelling costs about as much as the calls that it replaces, however full the index is.

## Other rules that a user would notice
- The empty string is a mark like any other.
- A mark can be of any size, and a path is stored in one piece. So an arrival or a withdrawal that splits or joins a path copies all of it, even if its own mark is short: about 0.3 ms beside a mark of a megabyte.
- A cursor's own mark and its range's edges count as a step's arguments. So each step from a very long mark reads it, even one that finds nothing.
- A cursor sees a book that arrives ahead of its last mark, and not one that arrives behind. A relabelled book has left and arrived, so a cursor can meet it under both marks.
- No book has a negative number, so a jump to one returns none.
- A cursor that turns around doesn't return its last book again. That's so even after it has run off the end, since it stays at its last mark. Seeking to that mark first includes the book.
- A cursor can be used with a copy of its index, or a reloaded one, and resumes from its last mark there too. It tells such indexes apart by a 128-bit digest of their contents and changes, made of two SipHashes. A cursor could skip books if two had the same one, which takes a search of some 2^64 tries to arrange. Within one index, it doesn't rely on that.
- A loader refuses a repeated mark, and doesn't choose between its locations. It can carry on after any refusal.
- For `max_bytes`, a loader counts what its index would use if it were finished, or 48 bytes more.
- A relabelling looks for the old mark first, then at whether the new one is the same or taken, and last for room. The bytes that the withdrawal would free count as room.
- A range withdrawal doesn't put off compacting, even where that leaves it less than five times as fast as single withdrawals.
- Leaves are only joined, or moved up, if that leaves a quarter of their room, and `compact` doesn't reload the books. So a thinned chain of prefixes can keep a small node for each mark.
- `memory().free` includes the room that withdrawals have left inside leaves. Neither count includes a few KiB that every index has, or the room that its two lists of bytes keep to grow into, which `compact` gives back.
