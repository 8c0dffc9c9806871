# shelfmark
This package keeps a library's books in shelf order, so that its robots can ask where a book is and what lies between two shelf marks. It's an ordered map from marks to locations, and stays quick and small with millions of books. A mark is any string of bytes, even an empty one, and marks are ordered byte by byte. A location is a `u32`, such as a bin's number.

## Getting started
Add the package to a program with `stet add DIR library/shelfmark`, where DIR is this folder. This example loads three sorted books, adds a fourth, and withdraws all those whose marks start with "QA".

```stet
import library/shelfmark { Cursor, Loader, Range }

fn main() {
  var loader = Loader.new()
  loader.add("QA76 K53", 112)
  loader.add("QA76 K53 c2", 113)
  loader.add("QB44 S24", 9)
  var index = loader.finish()
  index.put("QA9 H37", 455)

  // The index can change between a cursor's steps.
  var cursor = Cursor.new(Range.prefix("QA"))
  while cursor.next(index) is some(bin) {
    Console.print("{cursor.mark.utf8_lossy()} leaves bin {bin}")
    index.remove(cursor.mark)
  }
}
```

It prints:

```text
QA76 K53 leaves bin 112
QA76 K53 c2 leaves bin 113
QA9 H37 leaves bin 455
```

demo/main.stet is a longer example, which `stet run demo/main.stet` runs.

## The calls
| Call | What it does |
|-|-|
| `Index.new()` | It makes an empty index. |
| `Loader.new()`, `add(mark, location)`, `finish()` | They build an index from rising marks. `add` fails with `OutOfOrder` or `Full`. |
| `index.get(mark)`, `size()` | They return a book's location, or none, and the number of books. |
| `index.put(mark, location)` | It adds or moves a book, and returns where it was. It fails with `Full`. |
| `index.remove(mark)` | It withdraws a book, and returns where it was. |
| `index.remove_range(range)` | It withdraws a range's books, and returns how many there were. |
| `index.relabel(old_mark, new_mark)` | It gives a book a new mark, and returns its location, or none if it isn't there. It fails with `Taken` if another book has the new mark, or with `Full`. |
| `index.count(range)`, `position(mark)` | They return how many books are in a range, and how many come before a mark. |
| `index.memory()`, `compact()` | They count the bytes that are in use or free, and give the free ones back. |
| `Range.all()`, `starting_at(a)`, `between(a, b)`, `half_open(a, b)`, `prefix(p)` | They make a range. `between` includes `b`, and `half_open` doesn't. |
| `Cursor.new(range)` | It makes a cursor, which can start from either end of the range. |
| `cursor.next(index)`, `previous(index)` | They step to the nearest book, and return its location, or none. Its mark is `cursor.mark`. |
| `cursor.seek(mark)` | It makes the next step, in either direction, start at that mark and include it. |
| `cursor.jump(index, number)` | It steps to the range's book with that number, from 0, and returns its location, or none. |

A cursor carries on from its last mark when the index changes, so it sees a book that arrives ahead of it and not one that arrives behind. If it turns around, even after running off the end, it doesn't return its last book again unless it first seeks to that mark.

## Relabelling a whole shelf
**Don't relabel books as a cursor returns them.** A cursor meets a book again if its new mark is ahead, so a loop that adds " x" to each mark that `next` returns never ends. Collect the marks first, and each book is relabelled exactly once.

```stet
import library/shelfmark { Cursor, Index, Range }

fn add_suffix(edit index: Index, range: Range, suffix: [u8]) {
  var cursor = Cursor.new(range), marks = List<List<u8>>()
  while cursor.previous(index) is not none { marks.push(cursor.mark) }
  for mark in marks { index.relabel(mark, concat([mark, suffix])) }
}

fn main() {
  var index = Index.new(), cursor = Cursor.new()
  for i, mark in ["QA1", "QA2", "QB1"] { index.put(mark, u32(i + 1)) }
  add_suffix(edit index, Range.prefix("QA"), " x")
  while cursor.next(index) is some(bin) { Console.print("{cursor.mark.utf8_lossy()} at {bin}") }
}
```

It prints:

```text
QA1 x at 1
QA2 x at 2
QB1 at 3
```

This goes from the last mark to the first, so that a book that's already at "QA1 x" has moved on before "QA1" needs that mark. If the new marks come before the old ones, collect them with `next`. A refusal stops the loop, and the books that were already relabelled stay so.

## Dividing a range among robots
Count its books, and jump to the first and the last of each robot's share. The shares differ by at most one book, and a book that arrives later may fall between two of them.

```stet
import library/shelfmark { Cursor, Index, Range }

fn divide(index: Index, range: Range, robot_count: Size) -> List<Range> {
  count = index.count(range)
  var cursor = Cursor.new(range), shares = List<Range>()
  for robot in 0..robot_count {
    (first, end) = (count * robot / robot_count, count * (robot + 1) / robot_count)
    if first == end { continue }  // There are more robots than books.

    _ = cursor.jump(index, first)
    first_mark = copy cursor.mark
    _ = cursor.jump(index, end - 1)
    shares.push(Range.between(first_mark, cursor.mark))
  }

  shares
}

fn main() {
  var index = Index.new()
  for n in 1..=5 { index.put("QA{n}", u32(n)) }
  for share in divide(index, Range.prefix("QA"), 2) {
    Console.print("{index.count(share)} books from {share.start.utf8_lossy()}")
  }
}
```

It prints:

```text
2 books from QA1
3 books from QA3
```

## The byte limit
An index holds up to 4 GiB, which is about 300 million marks of 20 bytes. `Index.new` and `Loader.new` take a lower `max_bytes`. A new mark is refused as `Full` if its size plus `memory().used` is over that limit. Moving or withdrawing a book is never refused.

**The limit isn't a cap on memory. Allow 3.5 times `max_bytes`, plus four times the longest mark and 256 KiB.** Free bytes don't count toward the limit, and can be as many as those in use, plus 64 KiB. An arrival or a withdrawal then compacts the index by itself, which copies it. Allow twice as much under a limit that counts reserved memory, such as a `tasks.Limits`. Each copy of the index needs its own allowance, and each cursor holds two marks and its range.

**The bytes in use can pass the limit,** by at most a sixteenth of it plus 8 KiB, since large blocks are rounded up. An arrival can pass it by a sixteenth of its mark's size plus 8 KiB. Even a withdrawal can add up to a sixteenth of the bytes in use, if it joins what two long marks had stored apart.

**A full index can refuse what seems to need no room,** since a withdrawal may free no bytes. It may refuse a book that has just left, so you can't count on undoing a withdrawal. It may also refuse a relabelling to a shorter mark, and the book then keeps its old one.

**Leave room for a reload: 5% more, plus the longest mark and 8 KiB.** The bytes that books take depend on the order in which they arrived, so a loader with the same limit may refuse some of a full index's. Marks like "QA 0076 K53 1998" needed up to 2.2% more. Random ones of 4 to 300 bytes needed up to 3.5%, except that those of 120 to 128 bytes needed 10%. For other marks, load them once with no limit, and look at `memory().used`.

## Speed
`stet build bench/main.stet -o tmp/bench && tmp/bench` runs a large library's busy day, with marks of about 20 bytes. These are its median times on one core of a shared 2.1 GHz Xeon. The first three rows follow each other, and the others each start from the loaded index. The bytes include the mark, its location and what's free.

| Work | Time | Bytes for each mark afterward |
|-|-|-|
| Loading 5,000,000 marks | 0.29 s | 13.6 |
| 10,000,000 lookups, arrivals, withdrawals and scans of ten, at random places | 4.8 s | 16.3 |
| A stocktake that walks every mark and withdraws one in ten | 0.33 s | 18.1 |
| 1,000,000 counts, positions and jumps over random ranges, with an arrival or a withdrawal before each | 2.3 s | 15.8 |
| Withdrawing 1,000,000 neighboring books one by one | 0.23 s | 17.0 |
| Withdrawing the same books as one range | 0.003 s | 17.0 |
| Withdrawing 100,000 ranges of about five books | 0.41 s | 15.1 |

A relabelling takes as long as the two lookups, the withdrawal and the arrival that it replaces, or up to 1.6 times as long near `max_bytes`. A change that compacts the index pauses for about 40 ms at five million marks. With marks of 150 bytes or more, that pause can leave a large range withdrawal only three times as fast as single ones.

A scan, a jump or a range withdrawal takes no longer for a very long mark beside its range. A range withdrawal may be slower beside a deep chain of prefixes, since it goes all the way down to the book on each side of its gap, to free what it can there.

## What's proved and what's only tested
Reading an index is proved right if its tree is in good order, which means that it's well formed and sorted, and its counts of books add up. A new index is proved to be so. **That loading and changes keep it so, with the right books, is only tested.** The proofs don't rule out a panic or a hang, and they take the package's own count of its bytes on trust.

**These are proved for any index:**
- Each kind of range holds exactly the marks that it says, and a cursor never returns a mark outside its range. A step or a jump that finds nothing leaves the cursor at its mark.
- `put` fails with `Full` exactly when `get` doesn't find the mark and it's over the limit. A loader fails with `OutOfOrder` exactly when a mark doesn't rise, and otherwise with `Full` exactly when it's over the limit. `relabel` fails with `Taken` exactly when the marks differ and `get` finds both.
- A refused call changes nothing, and nor does a withdrawal or a relabelling that returns none or 0.
- `size` rises or falls by as many books as `put`, `remove` or `remove_range` says that it added or withdrew. `remove_range` is never refused, and returns what `count` gave just before.
- After `put` adds a book or a withdrawal removes any, the free bytes are at most those in use plus 64 KiB. After `compact` there are none.

**These are proved for a tree in good order:**
- `get` finds a mark's location exactly when the tree has one. `remove` returns the same, and so does `put` for a book that's there.
- A cursor's step returns the nearest book of its range beyond its last mark, or none if there isn't one. So it can't repeat or skip a book, whatever has arrived or left. A step after books have only moved is only tested, and so is one in another index that the cursor takes for the same.
- Counts, positions and jumps agree with a sorted list of the books.

Adding, moving or removing a book in one well-formed leaf is also proved to change just that book. So is editing one branch of a node in place, if the branches stay in order.

**These are only tested:**
- Loading and every kind of change leave the right books, and a relabelling touches no other. Generated changes are compared with a plain sorted list, and scripts check five million marks.
- A relabelling is refused as `Full` just when its arrival would be.
- Blocks of memory never overlap or leak, and `memory()` is true. Each read and write is checked against the ends of the index's memory as it runs, but not against its own block.
- Memory follows the books. In the tests, a filled index takes at most about 10% more than a fresh load, and a thinned one 30% more, or 70% for chains of prefixes. Other ways of thinning such a chain can leave it at four times a fresh load.
- The limits under "The byte limit" hold, and a long mark or a near limit doesn't slow a call much. Most of the figures for reloads were measured by hand.

## Where the tests are
- **tests/** tests the public calls, with one file for each subject, and `stet test` runs them. The plain sorted list and the other shared helpers are in tests/support/.
- **test/** has scripts for what only a built program shows, such as speed, millions of marks and this page's examples. `stet test --scripts` runs them too.
- A module's insides are tested beside it, as tree/leaf.stet is by tree/leaf.tests.

## How it works
The index is an adaptive radix tree. Its nodes hold up to 4, 16, 48 or 256 branches, and each stores a *path*, the bytes that all its marks share next. A leaf packs up to 64 neighboring marks, each as what it adds to the one before. A full leaf is cut in two or goes under a new node, and small ones are joined again. Nodes and leaves live in two lists of bytes, where a freed block is reused by the next one of its size.

Each node keeps the total of the books below it, so a count, a position or a jump only adds up the branches beside a descent or two. Withdrawing a range frees the branches inside it whole.

Start reading at tree/tree.stet. tree/node.stet and tree/leaf.stet have the layouts, and tree/meaning.stet and tree/ranking.stet define good order.
