# shelfmark
An ordered map from shelf marks to locations, built as an adaptive radix tree. A mark is any string of bytes, in byte order, and a location is a `u32`.

Add it to a program with `stet add DIR library/shelfmark`, where DIR is this folder.

```stet
import library/shelfmark { Cursor, Loader, Range }

fn main() {
  var loader = Loader.new()
  loader.add("QA76 K53", 112)
  loader.add("QA76 K53 c2", 113)
  loader.add("QB44 S24", 9)
  var index = loader.finish()
  index.put("QA9 H37", 455)

  // The index can change between a cursor's steps.
  var cursor = Cursor.new(Range.prefix("QA"))
  while cursor.next(index) is some(bin) {
    Console.print("{cursor.mark.utf8_lossy()} leaves bin {bin}")
    index.remove(cursor.mark)
  }
}
```

It prints:

```text
QA76 K53 leaves bin 112
QA76 K53 c2 leaves bin 113
QA9 H37 leaves bin 455
```

demo/main.stet is a longer example. Build and run it with `stet build demo/main.stet -o tmp/demo && tmp/demo`.

| Call | What it does |
|-|-|
| `Index.new()` | Makes an empty index. |
| `index.get(mark)`, `index.size()` | Return a book's location, or none, and the number of books. |
| `index.put(mark, location)` | Adds or moves a book, and returns where it was. Fails with `Full`. |
| `index.remove(mark)` | Withdraws a book, and returns where it was. |
| `index.relabel(old_mark, new_mark)` | Gives a book a new mark, and returns its location, or none if no book has the old one. Fails with `Taken` if another book has the new one, or with `Full`, and then changes nothing. |
| `index.remove_range(range)` | Withdraws all the books in a range, and returns how many there were. |
| `index.count(range)`, `index.position(mark)` | Return how many books are in a range, and how many come strictly before a mark. |
| `index.memory()`, `index.compact()` | Count the bytes that are in use and those that were freed, and give the freed ones back. |
| `Loader.new()`, `add(mark, location)`, `finish()` | Build an index from rising marks. `add` fails with `OutOfOrder` or `Full`. |
| `Range.all()`, `starting_at(a)`, `between(a, b)`, `half_open(a, b)`, `prefix(p)` | Say what a cursor, a count or a withdrawal covers. `between` includes `b`, and `half_open` doesn't. |
| `Cursor.new(range)` | Makes a cursor that starts from either end of the range. |
| `cursor.next(index)`, `previous(index)` | Move to the nearest book after or before the last one, and return its location, or none. Its mark is `cursor.mark`. A cursor that turns around doesn't return its last book again, even after running off the end, unless it first seeks to that mark. |
| `cursor.seek(mark)` | Makes the next step, in either direction, start at that mark and include it. |
| `cursor.jump(index, number)` | Steps to the book with that number in the range, from 0, and returns its location. If there's none, the cursor stays as it was. |

An index holds up to 4 GiB, which is about 300 million marks like those below. `Index.new` and `Loader.new` take a lower `max_bytes`.

## The byte limit
`max_bytes` decides when a new mark is refused, and isn't a cap on memory. It counts `memory().used`, the nodes and leaves that hold the books. A new mark is refused as `Full` if that plus its own size is over the limit. Freed bytes don't count, and nor do copies, cursors or the room that's kept to grow into. Moving or withdrawing a book is never refused.

**A full index can refuse what seems to need no room,** since a withdrawal may free no bytes.
- It refuses a relabelling whenever it would refuse the arrival after the withdrawal, even for a shorter mark. The book keeps its old mark.
- It may refuse a book that has just left, so you can't count on undoing a withdrawal.

**The bytes in use can pass the limit.**
- An arrival can pass it by a sixteenth of its mark's size, plus 8 KiB.
- A withdrawal that joins two long paths can add up to a sixteenth of the bytes in use, since a large block is rounded up. With a limit of 1,050,000, put 400 "x"s and 1,048,956 "x"s and withdraw the first. That leaves 1,114,144 bytes in use, and 1,049,472 free besides.
- Whatever the changes, they stay within a sixteenth over `max_bytes`, plus 8 KiB.

**Allow 3.5 times `max_bytes` of memory in all, plus four times the longest mark and 256 KiB.** Free bytes can be as many as those in use, plus 64 KiB. Compacting then copies those in use, and an arrival or a withdrawal can start that by itself. Splitting or joining a path copies it too. On Linux, full indexes of 70 to 130 MB peaked at about three times their limit. Allow twice as much under a limit that also counts memory that's reserved but untouched, such as a `tasks.Limits`, since a list doubles its room as it grows. Each copy of the index needs its own allowance, and each cursor can hold two marks and its range.

**Leave room for a reload: 5% more, plus the longest mark and 8 KiB.** The bytes that books take depend on the order in which they arrived. So if you scan a full index into a loader with the same limit, the loader may refuse some with `Full`. That was measured for random marks like "QA 0076 K53 1998", with limits from 100 KB to 250 MB, and they needed up to 2.2% more. Marks of 4 to 300 random bytes needed up to 3.5% more, except that those of 120 to 128 bytes needed up to 10%. For other marks, load them once with no limit, and look at `memory().used`.

## Relabelling a whole shelf
**Don't relabel books as a cursor returns them.** A cursor meets a book again if its new mark is ahead, so a loop that adds " x" to each mark that `next` returns never ends. Collect the marks first, and each book is relabelled exactly once.

```stet
import library/shelfmark { Cursor, Index, Range }

fn add_suffix(edit index: Index, range: Range, suffix: [u8]) {
  var cursor = Cursor.new(range), marks = List<List<u8>>()
  while cursor.previous(index) is not none { marks.push(cursor.mark) }
  for mark in marks { index.relabel(mark, concat([mark, suffix])) }
}

fn main() {
  var index = Index.new(), cursor = Cursor.new()
  for i, mark in ["QA1", "QA2", "QB1"] { index.put(mark, u32(i + 1)) }
  add_suffix(edit index, Range.prefix("QA"), " x")
  while cursor.next(index) is some(bin) { Console.print("{cursor.mark.utf8_lossy()} at {bin}") }
}
```

It prints:

```text
QA1 x at 1
QA2 x at 2
QB1 at 3
```

It goes from the last mark to the first, so that a book that's already at "QA1 x" has moved on before "QA1" needs that mark. If the new marks come before the old ones, collect them with `next`. A refusal, as `Taken` or `Full`, stops the loop, and the books that were already relabelled stay so.

## Dividing a range among robots
Count its books, and jump to the first and the last of each robot's share. The shares differ by at most one book, and each robot can walk its own with `Cursor.new(share)`.

```stet
import library/shelfmark { Cursor, Index, Range }

fn divide(index: Index, range: Range, robot_count: Size) -> List<Range> {
  count = index.count(range)
  var cursor = Cursor.new(range), shares = List<Range>()
  for robot in 0..robot_count {
    (first, end) = (count * robot / robot_count, count * (robot + 1) / robot_count)
    if first == end { continue }  // There are more robots than books.

    _ = cursor.jump(index, first)
    first_mark = copy cursor.mark
    _ = cursor.jump(index, end - 1)
    shares.push(Range.between(first_mark, cursor.mark))
  }

  shares
}

fn main() {
  var index = Index.new()
  for n in 1..=5 { index.put("QA{n}", u32(n)) }
  for share in divide(index, Range.prefix("QA"), 2) {
    Console.print("{index.count(share)} books from {share.start.utf8_lossy()}")
  }
}
```

It prints:

```text
2 books from QA1
3 books from QA3
```

These are shares of the books that are there now. One that arrives later may fall between two.

## How it works
Inner nodes hold up to 4, 16, 48 or 256 branches, and each stores just its own stretch of the marks, so a shared prefix is kept once. A leaf packs up to 64 neighboring marks, each as what it adds to the one before, and a branch to a leaf can cover several bytes. A lookup finds its mark in the leaf by a byte of its hash, and then compares it in full. tree/node.stet and tree/leaf.stet have the layouts.

Each node keeps the total of the books at or below it, so a count, a position or a jump only adds up the branches beside a descent or two. Withdrawing a range frees the branches inside it whole, and edits just the nodes and leaves at its two edges. A step or a jump compares each path with the range's edge before it copies it, and stops if the path leads outside.

A relabelling is a withdrawal and then an arrival, and a cursor sees it as those. It checks first that the arrival won't be refused. Near `max_bytes`, that means working out what the withdrawal would free, from the sizes of the blocks that it would touch (tree/forecast.stet).

A full leaf is cut in two, or goes under a new node, and small ones are joined again. The nodes live in one list of bytes and the leaves in another, and they link to each other by 32-bit offsets. A freed block is reused by the next one of its size. Once over half of the bytes are free, the change that made it so also compacts them. That's a pause of about 40 ms for five million marks, and needs room for a copy of the bytes in use.

## Speed
`stet build bench/main.stet -o tmp/bench && tmp/bench` runs a large library's busy day, with marks of about 20 bytes such as `AKD 0076.73 K53 1998 v1`. It checks every answer, and times only the calls on the index. These times are the medians of 21 runs on one core of a shared 2.1 GHz Xeon. The mixed operations mostly wait for memory, and take longer when the machine is busy. The first three rows follow each other, and each of the others starts from the loaded index.

| Work | Time | Bytes for each mark afterward |
|-|-|-|
| Loading 5,000,000 marks | 0.29 s | 13.6 |
| 10,000,000 lookups, arrivals, withdrawals and scans of ten, at random places | 4.8 s | 16.3 |
| A stocktake that walks every mark and withdraws one in ten | 0.33 s | 18.1 |
| 1,000,000 counts, positions and jumps over random ranges, with an arrival or a withdrawal before each | 2.3 s | 15.8 |
| Withdrawing 1,000,000 neighboring books one by one | 0.23 s | 17.0 |
| Withdrawing the same books as one range | 0.003 s | 17.0 |
| Withdrawing 100,000 ranges of about five books | 0.41 s | 15.1 |

The bytes include the mark itself, its location and what's free. After the stocktake, `compact` brings them back to 14.0. Marks that have less in common take more, such as 23 bytes for 16 random ones.

A withdrawal that leaves over half of the bytes free also compacts the rest, whether its books leave as a range or one by one. If hundreds of megabytes remain, that's most of the time: with marks of 150 bytes or more, such a range of a million was only about three times as fast.

A relabelling takes as long as the two lookups, the withdrawal and the arrival that it replaces: 0.6 to 1.0 s for a million of five million numbered marks. Within a sixteenth of `max_bytes` it takes 1.1 to 1.6 times as long as they do, even in a full index or beside a mark of a megabyte.

A scan, a jump or a range withdrawal takes no longer for a very long mark beside its range. Splitting or joining a long path does copy it. A range withdrawal may be slower beside a deep chain of prefixes, since it goes all the way down to the book on each side of its gap to free what it can there.

## What's proved and what's tested
Reading an index is proved right if its tree is in good order, and a new, empty one is proved to be. That loading and changes keep it so, with the right books, is only tested.

Good order has two parts. A tree is *sound* if its nodes and leaves are well formed and sorted, no branch is a dead end, each branch covers the marks under it, and each mark in a leaf has the right byte of its hash (tree/meaning.stet). It's *counted* if, as well, each node's total of books adds up, and the root's is `size` (tree/ranking.stet).

Two gaps apply to all the rules below. The proofs are about calls that return, so they don't rule out a panic or a hang. And a rule about the bytes that are in use or free is proved for the index's or the loader's own count of them. That those counts are true is only tested.

**Proved for any index:**
- Each kind of range holds exactly the marks that it says, so a prefix's holds just those that start with it.
- A cursor never returns a mark outside its range. A step or a jump that finds nothing leaves the cursor at its mark, and a jump that finds a book counts as a step that returned it.
- `put` fails with `Full` exactly when `get` doesn't find the mark, and the mark's size plus the bytes in use is over `max_bytes`.
- A loader fails with `OutOfOrder` exactly when a mark doesn't come after the last one accepted. Otherwise it fails with `Full` exactly when the mark's size plus the bytes in use is over `max_bytes`.
- `relabel` fails with `Taken` exactly when the marks differ and `get` finds both. It can only fail with `Full` if `get` finds the old mark and not the new one. If it doesn't fail, it returns what `get` gave for the old mark.
- A refused call changes nothing. Nor does a `remove` or a `relabel` that returns none, a `relabel` to the same mark, or a `remove_range` that returns 0.
- `remove_range` is never refused, and returns what `count` gave just before it.
- `size` rises by one for a `put` that returns none, falls by one for a `remove` that returns a location, and falls by what `remove_range` returns. Moving a book and compacting leave it alone. That relabelling does too is only tested.
- An index has a *version*, which tells a cursor when to search for its place again. An arrival by `put`, a withdrawal by `remove` or `remove_range`, and `compact` each give it a new one. No call brings an old one back.
- After such an arrival or withdrawal, `memory().free` is at most `memory().used` plus 64 KiB. After `compact` it's 0.

**Proved for a sound tree:**
- `get` returns the location that the tree has for the mark, or none if it has none. `remove` returns the same, and so does `put` for a book that's there.
- Relabelling a book with a different mark gives the index a new version.
- A cursor's step returns the nearest book of its range that's beyond its last mark, with that book's location, and returns none only if there's no such book. After a `seek`, the sought mark counts too. So a step can't repeat or skip a book, whatever has arrived or left since the last one. Two cases are only tested, since the cursor trusts the place that it saved: a step after books have only moved, and a step in another index that has the same version.

**Proved for a counted tree,** against a sorted list of its `size` books:
- `position` is how many of them come before the mark, and `count` is how many the range has.
- A jump returns the range's book with that number, with its mark and location, and returns none only if there's no such book.

**Proved for one well-formed leaf or node:**
- A new one holds exactly what it was given, if that's in order. The rule for choosing a node's kind gives the smallest that holds its branches.
- Adding, moving or removing a book in a leaf changes just that book, and keeps the marks in order.
- Editing a node in place changes just that branch, location or total, if the branches are still in order afterward. Edits that rewrite the node are only tested: growing or shrinking it, splitting or merging its path, adding or removing its own book, and cutting a range out of it.
- The proved edits write only inside their own block, or the new one that a leaf moves to, and what a leaf holds doesn't depend on the bytes beyond it. A block's size class is large enough for it. That each block really has the room that its header gives, isn't also free, and never overlaps another, is only tested.
- Leaves are loaded, cut, joined and moved by way of a list of their books (tree/pile.stet). Each step on that list keeps the books' marks and locations, if it's given them in order and cut where a branch can start.

**Checked on every call:** reads and writes are checked against the ends of the two lists of bytes, but not against the ends of a block.

**Only tested:**
- That `put`, `remove`, `relabel`, `remove_range`, `compact` and a loader put those pieces together rightly, so that the tree stays sound and counted, and has just the `size` books that it should. Lookups, scans, counts, positions, jumps, range withdrawals, loading and cursors that outlive changes are compared with a plain sorted list, over generated changes, and at five million marks by test/five_million.sh, which also checks that a range of a million leaves five times as fast. tree/tree.tests checks soundness and the totals after each change of a generated run, and now and then tries the proofs' own definitions of both.
- That a relabelled book is under its new mark alone, and that no other book's mark or location changes. Relabellings are among those generated changes, and test/numbered.stet makes a million.
- That a relabelling is refused as `Full` just when its arrival would be. In nearly full indexes, it's compared with a `remove` and a `put` on a copy, and tree/tree.tests compares the bytes that it expects to free with a real withdrawal.
- That a long mark or a near limit doesn't slow a call. test/long_mark.stet and test/near_limit.stet time them, and tests/long_marks.tests leaves scans and jumps too little memory to copy a mark from outside their range.
- The figures under "The byte limit", by tests/limit.tests and test/reloaded.stet. The peak on Linux, and reloads at other limits and of other marks, were measured by hand.
- That nodes grow, shrink, merge and are reused, that leaves are cut and joined, and that no block is leaked.
- That memory follows the books. With seven kinds of marks, an index that was filled a book at a time takes at most 10% more bytes than a fresh load of its books, plus 128. One that was thinned evenly, at random, by ranges or of its long marks takes at most 30% more, or 70% if its marks are chains of prefixes. Those aren't limits for every way of thinning: a chain of prefixes can be left at four times a fresh load, with a node of 48 bytes for each mark.

## Where the tests are
- **tests/** tests the public calls, with one file for each subject. `stet test` runs these. The plain sorted list and the other shared helpers are in tests/support/.
- **test/** has scripts, for what only a built program shows, such as speed and millions of marks. `stet test --scripts` runs these too.
- A module's insides are tested beside it, as tree/leaf.stet is by tree/leaf.tests.
