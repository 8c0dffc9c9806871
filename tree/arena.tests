test "a freed block is reused by the next one of its class" {
  var arena = Arena.new()
  first = arena.store("seven b")
  _ = arena.store("another")
  size = arena.bytes.size
  arena.free(first, 7)
  expect arena.free_size == 16
  expect arena.store("five!") == first
  expect arena.bytes.size == size and arena.free_size == 0
}

test "a link reaches the last unit of 32 GiB" {
  var arena = Arena.new()
  arena.set_link(0, link_to((32 << 30) - unit_size))
  expect target_of(arena.link_at(0)) == (32 << 30) - unit_size
}

expect class_of(max_units) == max_class

type BlockSize = Int where 1 <= it <= 1200
type Step = store(BlockSize) | free(u8)

test "blocks keep their contents as others come and go" (steps: List<Step>) {
  var arena = Arena.new(), blocks = List<(Size, List<u8>)>()
  for number, step in steps {
    match step {
      :store(size) => {
        contents = List.filled(size, u8.wrap(number + 1))
        blocks.push((arena.store(contents), contents))
      }
      :free(pick) => if not blocks.is_empty() {
        (at, contents) = blocks.swap_remove(Int(pick) % blocks.size)
        arena.free(at, contents.size)
      }
    }
  }

  for (at, contents) in blocks {
    expect arena.bytes[at..at + contents.size] == contents
    arena.free(at, contents.size)
  }

  expect arena.used_size() == unit_size
}
