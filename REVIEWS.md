# Reviews

## 2027-01-07, at f974813
I found no wrong answer, lost book or panic. There's one bug of speed, near `max_bytes`.

### What I tried
All of it ran in optimized builds, mostly of a caller that added the package with `stet add`.
- 23,000 random histories beside a plain list, with every call, on up to some 3,000 marks: empty ones, chains of prefixes, runs of 0x00 or 0xff, full nodes, and sizes around a leaf's limit. Cursors were passed between two copies that went their own ways. Half had a tight `max_bytes`, and each relabelling's outcome and bytes were compared with a `remove` and a `put` on a copy.
- The largest inputs: 495 million marks loaded up to 4 GiB, then a third withdrawn as a range, refilled, compacted and scanned. Also a mark of 3 GiB, and a chain of 30,000 prefixes.
- Relabelling timed against the calls that it replaces, for ten kinds of marks, with and without a near limit.
- Both of README.md's examples, the benchmark, whose figures match the table, and the ticket's case 8.

### Bug
**Near `max_bytes`, a relabelling can take 200 times as long as the calls that it replaces.** It's minor, since the answers are right, and the worst case needs a very long mark.
- Input: in `Index.new(1_150_000)`, put "A", a mark of 1,048,576 "M"s, and "Z". Relabel "A" as "B" and back again, a million calls in all.
- Right: about half a second. TICKET.md says that a relabelling should cost about as much as the lookups, withdrawal and arrival that it replaces, and in the same index those take 0.45 s. With the default `max_bytes`, relabelling is as fast as they are.
- Seen: 93 s. With 100,000 "M"s and `max_bytes` at 105,587, it's 7.7 s against 0.26 s.
- A milder form needs no huge mark. Load a million random marks of 150 bytes, with `max_bytes` 5% above what they use, and change the last byte of each of the first 100,000. That takes 0.30 s against 0.09 s. README.md only gives 1.2 to 1.5 times, for numbered marks.

### For the owner to decide
README.md, NOTES.md or the ticket allows each of these, but they could hurt a user.
1. **A full index can refuse a shorter mark, or a book that has just left.** In `Index.new(10_000)`, put "QA0 K53", "QA1 K53" and so on until one is refused, which leaves 769 books. Relabelling "QA16 K53" as "QA16 K5" fails with `Full`. So does putting "QA16 K53" back after removing it, so a caller can't undo that withdrawal. Both happen for 264 of the 769. Should a change that needs no more bytes be let through?
2. **`max_bytes` doesn't cap the program's memory.** The run at the 4 GiB limit peaked at 9.3 GiB, with its free bytes and compacting's copy. A withdrawal can also pass the limit: in `Index.new(1_050_000)`, put 400 "x"s and 1,048,956 "x"s, and remove the first, and 1,114,144 bytes are in use. Should README.md say how much memory to allow?
3. **A loop that relabels what a cursor returns may never end.** Walk the prefix "QA", and add " x" to each mark. The cursor meets the first book again at every step, and I stopped it at 5,000. The ticket asks for this, but it's the obvious way to correct a whole shelf. Should README.md warn of it?
4. **A cursor that turns around at the end misses the last book.** Over a range with one book, `next` returns it, `next` returns none, and then `previous` returns none too. A robot that sweeps out and back sees that book only once. Is that wanted?

## 2027-01-07, at d845e95
A second look, where the review above didn't go. I found no new bug. The code hasn't changed, so its bug and its questions still stand.

### What I tried
All of it ran in a caller that added the package with `stet add`.
- 42,000 random histories beside a plain list, with other marks: ones that all have the same quick hash, ones that differ by a bit around the 56th byte, UTF-8 cut at any byte, and sizes around a word, a vector and a block. Along the way the index was reloaded under its cursors, loaders were refused and copied partway, cursors were copied, and jumps went to the least and greatest Int. NOTES.md's bounds on a loader's count, and on passing `max_bytes` by an arrival, held.
- Other builds: 2,000 of those histories gave the same answers and counts of bytes in a plain build, a release, `--dev`, `--min` and `--no-avx512`. I didn't try JavaScript, Wasm or another processor.
- The two steps that README.md calls only tested: after the next book has moved, and back and forth between two indexes with the same version but different locations.
- Eight tasks that share one index, each walking all of it while they put, relabel, withdraw ranges and compact. None skipped or repeated a book.
- Four to five million marks of each of eight kinds, such as UUIDs, binary numbers and long Cyrillic paths: loaded, filled in four orders, walked backward, thinned, and used as a queue. A count or a jump took under 5 µs, and withdrawing a range of one book at most 21 µs.
- 1,600 indexes thinned by ranges. They used under 2% more bytes than after single withdrawals, and at most 20% more than a fresh load.

### For the owner to decide
5. **A full index may not fit in a new one with the same `max_bytes`.** Scanning into a loader is the way to restore an index, since it can't be saved, but the bytes depend on the order of arrival. I put random marks like "QA 0076 K53 1998" in `Index.new(50_000_000)` until one was refused, which left 4,208,037 books. `Loader.new(50_000_000)` then refused 8,218 of them as `Full`, and putting them in a new index in order refused 77,777. NOTES.md's rule on `max_bytes` allows it. Should README.md say to leave room for a reload?
6. **A very long mark slows calls on the range next to it.** Put "A1", "A2", a mark of 1,048,576 "M"s, and "Z". Then 100,000 scans of the prefix "A" take 7.0 s, against 0.02 s with 20 "M"s. As many jumps past that range's end take 6.7 s, against 0.01 s, and withdrawing the prefix "A2" and putting it back takes 12 s, against 0.06 s. NOTES.md only gives such a cost for splitting or joining a path. I don't count it as a bug, since with 4,096 "M"s each takes under 0.1 s. Should NOTES.md name these calls too?
