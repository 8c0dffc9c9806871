# Reviews

## 2027-01-07, at f974813
I found no wrong answer, lost book or panic. There's one bug of speed, near `max_bytes`.

### What I tried
All of it ran in optimized builds, mostly of a caller that added the package with `stet add`.
- 23,000 random histories beside a plain list, with every call, on up to some 3,000 marks: empty ones, chains of prefixes, runs of 0x00 or 0xff, full nodes, and sizes around a leaf's limit. Cursors were passed between two copies that went their own ways. Half had a tight `max_bytes`, and each relabelling's outcome and bytes were compared with a `remove` and a `put` on a copy.
- The largest inputs: 495 million marks loaded up to 4 GiB, then a third withdrawn as a range, refilled, compacted and scanned. Also a mark of 3 GiB, and a chain of 30,000 prefixes.
- Relabelling timed against the calls that it replaces, for ten kinds of marks, with and without a near limit.
- Both of README.md's examples, the benchmark, whose figures match the table, and the ticket's case 8.

### Bug
**Near `max_bytes`, a relabelling can take 200 times as long as the calls that it replaces.** It's minor, since the answers are right, and the worst case needs a very long mark.
- Input: in `Index.new(1_150_000)`, put "A", a mark of 1,048,576 "M"s, and "Z". Relabel "A" as "B" and back again, a million calls in all.
- Right: about half a second. TICKET.md says that a relabelling should cost about as much as the lookups, withdrawal and arrival that it replaces, and in the same index those take 0.45 s. With the default `max_bytes`, relabelling is as fast as they are.
- Seen: 93 s. With 100,000 "M"s and `max_bytes` at 105,587, it's 7.7 s against 0.26 s.
- A milder form needs no huge mark. Load a million random marks of 150 bytes, with `max_bytes` 5% above what they use, and change the last byte of each of the first 100,000. That takes 0.30 s against 0.09 s. README.md only gives 1.2 to 1.5 times, for numbered marks.

### For the owner to decide
README.md, NOTES.md or the ticket allows each of these, but they could hurt a user.
1. **A full index can refuse a shorter mark, or a book that has just left.** In `Index.new(10_000)`, put "QA0 K53", "QA1 K53" and so on until one is refused, which leaves 769 books. Relabelling "QA16 K53" as "QA16 K5" fails with `Full`. So does putting "QA16 K53" back after removing it, so a caller can't undo that withdrawal. Both happen for 264 of the 769. Should a change that needs no more bytes be let through?
2. **`max_bytes` doesn't cap the program's memory.** The run at the 4 GiB limit peaked at 9.3 GiB, with its free bytes and compacting's copy. A withdrawal can also pass the limit: in `Index.new(1_050_000)`, put 400 "x"s and 1,048,956 "x"s, and remove the first, and 1,114,144 bytes are in use. Should README.md say how much memory to allow?
3. **A loop that relabels what a cursor returns may never end.** Walk the prefix "QA", and add " x" to each mark. The cursor meets the first book again at every step, and I stopped it at 5,000. The ticket asks for this, but it's the obvious way to correct a whole shelf. Should README.md warn of it?
4. **A cursor that turns around at the end misses the last book.** Over a range with one book, `next` returns it, `next` returns none, and then `previous` returns none too. A robot that sweeps out and back sees that book only once. Is that wanted?
