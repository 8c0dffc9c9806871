# shelfmark
An ordered map from shelf marks to locations, built as an adaptive radix tree. A mark is any string of bytes, in byte order, and a location is a `u32`.

Add it to a program with `stet add DIR library/shelfmark`, where DIR is this folder.

```stet
import library/shelfmark { Cursor, Loader, Range }

fn main() {
  var loader = Loader.new()
  loader.add("QA76 K53", 112)
  loader.add("QA76 K53 c2", 113)
  loader.add("QB44 S24", 9)
  var index = loader.finish()
  index.put("QA9 H37", 455)

  // The index can change between a cursor's steps.
  var cursor = Cursor.new(Range.prefix("QA"))
  while cursor.next(index) is some(bin) {
    Console.print("{cursor.mark.utf8_lossy()} leaves bin {bin}")
    index.remove(cursor.mark)
  }
}
```

demo/main.stet is a longer example. Build and run it with `stet build demo/main.stet -o tmp/demo && tmp/demo`.

| Call | What it does |
|-|-|
| `Index.new()` | Makes an empty index. |
| `index.get(mark)`, `index.size()` | Return a book's location, or none, and the number of books. |
| `index.put(mark, location)` | Adds or moves a book, and returns where it was. Fails with `Full`. |
| `index.remove(mark)` | Withdraws a book, and returns where it was. |
| `index.memory()`, `index.compact()` | Count the bytes that are in use and those that were freed, and give the freed ones back. |
| `Loader.new()`, `add(mark, location)`, `finish()` | Build an index from rising marks. `add` fails with `OutOfOrder` or `Full`. |
| `Range.all()`, `starting_at(a)`, `between(a, b)`, `half_open(a, b)`, `prefix(p)` | Say what a cursor covers. `between` includes `b`, and `half_open` doesn't. |
| `Cursor.new(range)` | Makes a cursor that starts from either end of the range. |
| `cursor.next(index)`, `previous(index)` | Move to the nearest book after or before the last one, and return its location, or none. Its mark is `cursor.mark`. |
| `cursor.seek(mark)` | Makes the next step, in either direction, start at that mark and include it. |

An index holds up to 4 GiB, which is about 300 million marks like those below. `Index.new` and `Loader.new` take a lower `max_bytes`.

## How it works
Inner nodes hold up to 4, 16, 48 or 256 branches, and each stores just its own stretch of the marks, so a shared prefix is kept once. A leaf packs up to 64 neighboring marks, each as what it adds to the one before, and a branch to a leaf can cover several bytes. A lookup finds its mark in the leaf by a byte of its hash, and then compares it in full. tree/node.stet and tree/leaf.stet have the layouts.

A full leaf is cut in two, or goes under a new node, and small ones are joined again. The nodes live in one list of bytes and the leaves in another, and they link to each other by 32-bit offsets. A freed block is reused by the next one of its size. Once over half of the bytes are free, the change that made it so also compacts them. That's a pause of about 30 ms for five million marks, and needs room for a copy of the bytes in use.

## Speed
`stet build bench/main.stet -o tmp/bench && tmp/bench` runs a large library's busy day, with marks of about 20 bytes such as `AKD 0076.73 K53 1998 v1`. It checks every answer, and times only the calls on the index. These times are from one core of a shared 2.1 GHz Xeon. The mixed operations mostly wait for memory, and take longer when the machine is busy.

| Work | Time | Bytes for each mark afterward |
|-|-|-|
| Loading 5,000,000 marks | 0.15 s | 13.3 |
| 10,000,000 lookups, arrivals, withdrawals and scans of ten, at random places | 2.8 s | 16.0 |
| A stocktake that walks every mark and withdraws one in ten | 0.2 s | 17.8 |

The bytes include the mark itself, its location and what's free. `compact` brings them back to 13.7. Marks that have less in common take more, such as 23 bytes for 16 random ones.

## What's proved and what's tested
**Proved,** for calls that return:
- Each kind of range holds exactly the marks that it says, so a prefix's holds just those that start with it.
- `put` refuses a mark exactly when `get` doesn't find it and its size and the bytes in use exceed `max_bytes`. A loader refuses a mark as out of order exactly when it doesn't come after the last one accepted. A refusal changes nothing.
- A cursor never returns a mark outside its range, and a step that finds nothing leaves its mark as it was.
- A block's size class is large enough for it, and the kind chosen for a node is the smallest that holds its branches.

**Checked on every call:** a change that leaves more free bytes than used ones, plus 64 KiB, compacts the index. Reads and writes in the lists of bytes are bounds-checked, so a bug there could panic.

**Only tested:** the tree itself. Lookups, scans, loading and cursors that outlive changes are compared with a plain sorted list, over generated changes, and at five million marks by test/five_million.sh. Other tests check that nodes grow, shrink, merge and are reused, that leaves are cut and joined, and that no block is leaked.
