// What writing a node's branches does to its bytes.

part of node

// Only the table, the keys and the links have changed.
spec fn only_edits_branches(before: [u8], after: [u8], kind: Kind) -> Bool {
  after.size == before.size
    and (every at in 0..after.size {
      keys_offset <= at < kind.links_offset() + kind.capacity * link_size or after[at] == before[at]
    })
}

spec fn has_branch(bytes: [u8], kind: Kind, slot: Int, branch: Branch) -> Bool {
  site = kind.links_offset() + slot * link_size
  0 <= slot
    and site + link_size <= bytes.size
    and bytes[keys_offset + kind.table_size + slot] == branch.key
    and bytes.load_le32(site) == branch.child
}

// The lowest byte that a slot covers.
spec fn first_byte(branches: [Branch], slot: Int) -> Int {
  if slot <= 0 { 0 } else if slot < branches.size { branches[slot].key } else { 256 }
}

// The table has the right slot for each byte below `end`.
spec fn has_table(bytes: [u8], branches: [Branch], end: Int) -> Bool {
  every byte in 0..end {
    slot = bytes.get(keys_offset + byte) else 0
    keys_offset + byte < bytes.size
      and slot < branches.size
      and first_byte(branches, slot) <= byte < first_byte(branches, slot + 1)
  }
}

// The node's count, keys, links and table are those of these branches.
spec fn Node.spells(self, arena: Arena, kind: Kind, branches: [Branch]) -> Bool {
  1 <= branches.size <= kind.capacity
    and @byte_in(arena, last_slot_field) == branches.size - 1
    and (every slot in 0..branches.size {
      @byte_in(arena, keys_offset + kind.table_size + slot) == branches[slot].key
    })
    and (every slot in 0..branches.size {
      @number_in(arena, kind.links_offset() + slot * link_size) == branches[slot].child
    })
    and (every byte in 0..kind.table_size {
      slot = @byte_in(arena, keys_offset + byte)
      slot < branches.size and first_byte(branches, slot) <= byte < first_byte(branches, slot + 1)
    })
}

proof fn read_back(node: Node, arena: Arena) {
  spec kind = node.kind_in(arena)

  require node.is_sound(arena)

  claim are_in_order(node.branches(arena)),
    node.byte_in(arena, links_field) * link_size == kind.links_offset()
  claim if kind == :tip {
    node.branches(arena).size == 0
  } else {
    node.spells(arena, kind, node.branches(arena))
  }
}

proof fn edited(node: Node, before: Arena, after: Arena, branches: [Branch]) {
  spec shape = node.shape(before)

  require node.is_sound(before),
    are_in_order(branches),
    node.spells(after, node.kind_in(before), branches)
  require after.bytes.size == before.bytes.size
  require every at in 0..before.bytes.size {
    at == node.at + last_slot_field
      or node.at + keys_offset <= at < node.at + node.links_end_in(before)
      or after.bytes[at] == before.bytes[at]
  }

  claim node.has(after, shape.path, shape.location, shape.total, branches),
    after.only_changed(before, node.block(before))

  prove every slot, branch in branches {
    node.shape(after).keys[slot] == branch.key and node.shape(after).children[slot] == branch.child
  }
}

proof fn relinked(node: Node, before: Arena, after: Arena, slot: Int, child: Link) {
  spec branches = node.branches(before)
  spec site = node.at + (node.byte_in(before, links_field) + slot) * link_size

  require 0 <= slot < branches.size, after.bytes.size == before.bytes.size
  require node.number_in(after, site - node.at) == child
  require every at in 0..before.bytes.size {
    site <= at < site + link_size or after.bytes[at] == before.bytes[at]
  }

  claim node.was_given(before, after, branches.with_item_at(slot, Branch {
    ..branches[slot],
    child,
  }))

  if node.is_sound(before) {
    read_back(node, before)
    edited(node, before, after, branches.with_item_at(slot, Branch { ..branches[slot], child }))
  }
}

proof fn relocated(node: Node, before: Arena, after: Arena, location: u32) {
  spec shape = node.shape(before)
  spec end = node.links_end_in(before)

  require node.is_sound(before), node.is_located_in(before), node.number_in(after, end) == location
  require after.bytes.size == before.bytes.size
  require every at in 0..before.bytes.size {
    node.at + end <= at < node.at + end + location_size or after.bytes[at] == before.bytes[at]
  }

  claim node.has(after, shape.path, location, shape.total, node.branches(before))

  read_back(node, before)
  prove node.links_end_in(after) == end, node.count_in(after) == node.count_in(before)
  prove node.path_in(after) == node.path_in(before)
  prove every slot in 0..node.count_in(before) {
    site = (node.byte_in(before, links_field) + slot) * link_size
    node.number_in(after, site) == node.number_in(before, site)
  }

  prove node.shape(after).keys == node.shape(before).keys
  prove node.shape(after).children == node.shape(before).children
}
