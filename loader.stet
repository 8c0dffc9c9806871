part of shelfmark

// A mark didn't come after the one before it. `position` is how many had been accepted.
pub data OutOfOrder { position: Size, is_repeat: Bool }

OutOfOrder is Shown {
  fn text(self) -> Text {
    problem = if @is_repeat { "repeats" } else { "sorts before" }
    "the mark at position {@position} {problem} the previous one"
  }
}

// Builds an index straight from sorted marks. It takes them one at a time, so they needn't all be
// in memory.
pub type Loader { builder: Builder, max_bytes: MaxBytes }

// `max_bytes` applies while loading, and to the finished index.
pub fn Loader.new(max_bytes: MaxBytes = most_bytes) -> Loader {
  claim result.builder.size == 0, result.max_bytes == max_bytes

  Loader { builder: Builder.new(), max_bytes }
}

// Adds a mark that comes after all the earlier ones. If it's refused, loading can carry on.
pub fn Loader.add(edit self, mark: [u8], location: Location) fails OutOfOrder | Full {
  spec is_in_order = old @builder.size == 0 or old @builder.latest[..] < mark

  claim (fails OutOfOrder(_)) == not is_in_order
  claim (fails Full(_)) == (is_in_order and old @builder.used_size() + mark.size > @max_bytes)
  claim @max_bytes == old @max_bytes
  claim if fails { identical(self, old self) }
  claim if succeeds {
    @builder.latest == mark and @builder.size == old @builder.size + 1
  }

  latest = @builder.latest[..]
  shared = common_size(latest, mark)
  rises = shared < mark.size and (shared == latest.size or latest[shared] < mark[shared])
  if @builder.size > 0 and not rises {
    fail OutOfOrder { position: @builder.size, is_repeat: mark == latest }
  }

  if @builder.used_size() + mark.size > @max_bytes { fail Full { max_bytes: @max_bytes } }
  @builder.add(mark, shared, location)
}

pub fn Loader.finish(take self) -> Index {
  claim result.size() == old @builder.size, result.max_bytes == old @max_bytes

  Index { max_bytes: @max_bytes, tree: (take @builder).finish() }
}
