// What a node's bytes mean. The claims in node.stet are stated in these terms.

part of node

// There's a key for each child.
pub spec data Shape {
  path: List<u8>,
  location: u32?,
  total: u32,
  keys: List<u8>,
  children: List<Link>,
}

// The slot of the last key that isn't above a byte, or else the first slot.
pub spec fn Shape.slot_of(self, byte: u8) -> Int {
  claim 0 <= result, result == 0 or (result < @keys.size and @keys[result] <= byte)
  claim every later in result + 1..@keys.size { @keys[later] > byte }

  @keys.find_last_where(key => key <= byte) else 0
}

pub spec fn Shape.is_empty(self) -> Bool { @location is none and @children.size == 0 }

// Whether a mark has a byte at `at`, and this slot's branch covers it.
pub spec fn Shape.covers(self, slot: Int, mark: [u8], at: Int) -> Bool {
  0 <= at < mark.size and slot < @children.size and @slot_of(mark[at]) == slot
}

// The child that a mark goes on to, if it follows the path from `depth` on and is longer.
pub spec fn Shape.child_for(self, mark: [u8], depth: Int) -> Link? {
  end = depth + @path.size
  if has_at(mark, depth, @path) and end < mark.size {
    @children.get(@slot_of(mark[end]))
  } else {
    none
  }
}

// Whether a mark has all of `path` from `depth` on.
pub spec fn has_at(mark: [u8], depth: Int, path: [u8]) -> Bool {
  0 <= depth <= mark.size - path.size
    and (every at in depth..depth + path.size { mark[at] == path[at - depth] })
}

pub spec fn Node.shape(self, arena: Arena) -> Shape {
  opaque

  claim result.keys.size == result.children.size

  slots = range_list(0, @count_in(arena))
  keys = keys_offset + @kind_in(arena).table_size
  Shape {
    path: @path_in(arena),
    location: if @is_located_in(arena) { @number_in(arena, @links_end_in(arena)) } else { none },
    total: @number_in(arena, total_field),
    keys: slots.map(slot => @byte_in(arena, keys + slot)),
    children: slots.map(
      slot => @number_in(arena, (@byte_in(arena, links_field) + slot) * link_size)
    ),
  }
}

// Whether the header agrees with the kind, the keys rise, and any table agrees with the keys.
pub spec fn Node.is_sound(self, arena: Arena) -> Bool {
  opaque

  (kind, shape) = (@kind_in(arena), @shape(arena))
  size = @byte_in(arena, path_size_field)
  @byte_in(arena, links_field) * link_size == keys_offset + kind.table_size + kind.capacity
    and Int(@byte_in(arena, last_slot_field)) < max(kind.capacity, 1)
    and (size == long_path or (size <= word_size and kind != :tip))
    and (every high in 0..shape.keys.size {
      every low in 0..high { shape.keys[low] < shape.keys[high] }
    })
    and (every byte in 0..kind.table_size {
      @byte_in(arena, keys_offset + byte) == shape.slot_of(u8(byte))
    })
}

pub spec fn are_in_order(branches: [Branch]) -> Bool {
  every high in 0..branches.size {
    every low in 0..high { branches[low].key < branches[high].key }
  }
}

// Whether the node is sound, and has exactly these parts.
pub spec fn Node.has(
  self,
  arena: Arena,
  path: [u8],
  location: u32?,
  total: Int,
  branches: [Branch],
) -> Bool {
  shape = @shape(arena)
  @is_sound(arena)
    and shape.path == path
    and shape.location == location
    and shape.total == total
    and shape.keys.size == branches.size
    and (every slot, branch in branches {
      shape.keys[slot] == branch.key and shape.children[slot] == branch.child
    })
}

pub spec fn Node.branches(self, arena: Arena) -> List<Branch> {
  shape = @shape(arena)
  range_list(0, shape.keys.size)
    .map(slot => Branch { key: shape.keys[slot], child: shape.children[slot] })
}

// If the node was sound and these branches are in order, it now has them. Nothing else has changed,
// in the node or outside it.
pub spec fn Node.was_given(self, before: Arena, after: Arena, branches: [Branch]) -> Bool {
  shape = @shape(before)
  not (@is_sound(before) and are_in_order(branches))
    or (@has(after, shape.path, shape.location, shape.total, branches)
      and after.only_changed(before, @block(before)))
}

// The bytes that the node's header says are its own.
pub spec fn Node.block(self, arena: Arena) -> Block {
  size = @links_end_in(arena) + Int(@is_located_in(arena)) * location_size
  is_long = @byte_in(arena, path_size_field) == long_path
  Block { start: @at, end: @at + size + if is_long { @path_in(arena).size } else { 0 } }
}

spec fn Node.byte_in(self, arena: Arena, offset: Int) -> u8 { arena.bytes.get(@at + offset) else 0 }

spec fn Node.number_in(self, arena: Arena, offset: Int) -> u32 {
  if 0 <= @at + offset <= arena.bytes.size - 4 { arena.bytes.load_le32(@at + offset) } else { 0 }
}

spec fn Node.kind_in(self, arena: Arena) -> Kind {
  Kind.all.get(@byte_in(arena, kind_field) % location_flag) else :tip
}

spec fn Node.is_located_in(self, arena: Arena) -> Bool {
  @byte_in(arena, kind_field) >= location_flag
}

spec fn Node.count_in(self, arena: Arena) -> Int {
  if @byte_in(arena, links_field) == tip_links { 0 } else { @byte_in(arena, last_slot_field) + 1 }
}

spec fn Node.links_end_in(self, arena: Arena) -> Int {
  (@byte_in(arena, links_field) + @kind_in(arena).capacity) * link_size
}

spec fn Node.path_in(self, arena: Arena) -> List<u8> {
  var start = path_field, size: Int = @byte_in(arena, path_size_field)
  if size == long_path and @at + keys_offset <= arena.bytes.size {
    start = @links_end_in(arena) + Int(@is_located_in(arena)) * location_size
    size = arena.bytes.load_le64(@at + path_field)
  }

  if @at + start + size > arena.bytes.size { return [] }
  arena.bytes[@at + start..@at + start + size]
}
