test "a freed block is reused by the next one of its class" {
  var arena = Arena.new()
  first = arena.store("seven b")
  _ = arena.store("another")
  size = arena.bytes.size
  arena.free(first, 7)
  expect arena.free_size == 8
  expect arena.store("five!") == first
  expect arena.bytes.size == size and arena.free_size == 0
}

test "a link reaches the last word of 16 GiB" {
  var arena = Arena.new()
  expect arena.follow(root_link) == no_block
  arena.point(root_link, (16 << 30) - 4)
  expect arena.follow(root_link) == (16 << 30) - 4
}

type BlockSize = Int where 1 <= it <= 300
type Step = store(BlockSize) | free(u8)

test "blocks keep their contents as others come and go" (steps: List<Step>) {
  var arena = Arena.new(), blocks = List<(Size, List<u8>)>()
  for number, step in steps {
    match step {
      :store(size) => {
        contents = List.filled(size, u8.wrap(number + 1))
        blocks.push((arena.store(contents), contents))
      }
      :free(pick) => if not blocks.is_empty() {
        (at, contents) = blocks.swap_remove(Int(pick) % blocks.size)
        arena.free(at, contents.size)
      }
    }
  }

  for (at, contents) in blocks {
    expect arena.bytes[at..at + contents.size] == contents
    arena.free(at, contents.size)
  }

  expect arena.used_size() == link_size
}
