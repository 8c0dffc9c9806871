// What writing a node's branches does to its bytes.

part of node

// Only the table, the keys and the links have changed.
spec fn only_edits_branches(before: [u8], after: [u8], kind: Kind) -> Bool {
  after.size == before.size
    and (every at in 0..after.size {
      keys_offset <= at < kind.links_offset() + kind.capacity * link_size or after[at] == before[at]
    })
}

spec fn has_branch(bytes: [u8], kind: Kind, slot: Int, branch: Branch) -> Bool {
  link = kind.links_offset() + slot * link_size
  0 <= slot
    and link + link_size <= bytes.size
    and bytes[keys_offset + kind.table_size + slot] == branch.key
    and bytes.load_le32(link) == branch.child
}

// The lowest byte that a slot covers.
spec fn first_byte(branches: [Branch], slot: Int) -> Int {
  if slot <= 0 { 0 } else if slot < branches.size { branches[slot].key } else { 256 }
}

// The table has the right slot for each byte below `end`.
spec fn has_table(bytes: [u8], branches: [Branch], end: Int) -> Bool {
  every byte in 0..end {
    slot = bytes.get(keys_offset + byte) else 0
    keys_offset + byte < bytes.size
      and slot < branches.size
      and first_byte(branches, slot) <= byte < first_byte(branches, slot + 1)
  }
}
