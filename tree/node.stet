// How a node is laid out in the arena, and how to search and edit its branches in place.
//
//   header     4 bytes: where the links start, the last slot, the path's size, and the kind
//   path       8 bytes: a short path itself, or a long one's size
//   total      4 bytes: how many books are at or below the node
//   table      only in the kinds that have one: for each byte, the slot that covers it
//   keys       1 byte for each slot, rising
//   links      4 bytes for each slot
//   location   4 bytes, only if a mark ends here
//   long path  only if it didn't fit above, or the node has no branches
//
// A node's path is the bytes that every mark below it shares, starting with its key in its parent.
// No mark is stored whole: it's the paths from the root down, and then the rest of it in a leaf,
// unless it ends at a node. All that a descent needs is at a fixed place, or one that's named in
// the header.
//
// A branch covers the bytes from its key up to the next one's, and the first covers all lower ones
// too. So every byte leads to a child. A leaf can have marks for any of the bytes that its branch
// covers, and a node only has those for its key.

part shape, proofs/branching

import masks
import ./arena { Arena, Block, Link, Site, link_size, link_to, reach, target_of }
import ./leaf { is_leaf }
import ./words { common_with, word_size }

// A tip has no branches. A node shrinks when it would have fewer than min_count. That's below what
// the smaller kind holds, so that one book coming and going doesn't resize it each time.
pub table Kind | capacity: Size | min_count: Size | table_size: Size {
  tip          | 0              | 0               | 0
  node4        | 4              | 1               | 0
  node16       | 16             | 4               | 0
  node48       | 48             | 13              | 256
  node256      | 256            | 41              | 256
}

fn Kind.links_offset(self) -> Size { keys_offset + @table_size + @capacity }

fn Kind.long_path_offset(self, has_location: Bool) -> Size {
  @links_offset() + @capacity * link_size + Int(has_location) * location_size
}

fn Kind.is_long(self, path_size: Size) -> Bool { path_size > word_size or self == :tip }

pub inline fn Kind.node_size(self, path_size: Size, has_location: Bool) -> Size {
  @long_path_offset(has_location) + (if @is_long(path_size) { path_size } else { 0 })
}

// Whether a node that's left with `count` branches can stay in its block. If not, it's written
// again, as the smallest kind. That's also where a chain is noticed, so any that may be one can't.
pub inline fn Kind.can_stay(self, count: Size, has_location: Bool) -> Bool {
  count >= @min_count and not is_chain(count, has_location, has_leaf: false)
}

// Whether a node only leads to one other node, and so has to be merged with it.
pub inline fn is_chain(count: Size, has_location: Bool, has_leaf: Bool) -> Bool {
  count == 1 and not has_location and not has_leaf
}

// Each field's offset in the node. The first is counted in links.
const links_field = 0
const last_slot_field = 1
const path_size_field = 2
const kind_field = 3
const path_field = 4
const total_field = path_field + word_size
const keys_offset = total_field + total_size

const location_flag: u8 = 0x80
const long_path: u8 = 0xff
const location_size = 4

// A book takes at least 8 bytes, so even a full index has fewer than 2^30.
const total_size = 4

// The largest kind whose keys are searched as one vector has its links here.
const vector_links = Kind.node16.links_offset() / link_size
const tip_links = Kind.tip.links_offset() / link_size

// The node that starts here in the arena.
pub data Node { at: Size }

pub data Branch { key: u8, child: Link }

pub inline fn Node.of(link: Link) -> Node { Node { at: target_of(link) } }

pub fn Node.link(self) -> Link { link_to(@at) }

// A loader writes a node just after those below it. So when the lowest nodes have to come from
// memory, this fetches them all at once, along with the rest of this one.
pub inline fn Node.prefetch(self, arena: Arena) {
  for offset in [-192, -128, -64, 64] { arena.bytes.prefetch(@at + offset) }
}

// The size of the smallest node with these parts.
pub inline fn node_size(path_size: Size, has_location: Bool, count: Size) -> Size {
  smallest_kind(count).node_size(path_size, has_location)
}

// Stores the smallest node that holds `branches`, which are in order.
pub fn Node.store(
  edit arena: Arena,
  path: [u8],
  location: u32?,
  total: Size,
  branches: [Branch],
) -> Node {
  claim if are_in_order(branches) { result.has(arena, path, location, total, branches) }
  claim arena.only_changed(old arena, result.block(arena))

  kind = smallest_kind(branches.size)
  is_long = kind.is_long(path.size)
  links = kind.links_offset()
  path_at = kind.long_path_offset(location is not none)
  node = Node { at: arena.allocate(node_size(path.size, location is not none, branches.size)) }

  edit bytes = arena.bytes[node.at..]
  bytes[links_field] = u8(links / link_size)
  bytes[last_slot_field] = u8(max(branches.size - 1, 0))
  bytes[path_size_field] = if is_long { long_path } else { u8(path.size) }
  bytes[kind_field] = u8(Int(kind)) | (if location is none { 0 } else { location_flag })
  bytes.store_le64(path_field, if is_long { u64(path.size) } else { path.load_le64_padded() })
  bytes.store_le32(total_field, u32(total))
  if is_long { bytes[path_at..path_at + path.size].copy_from(path) }
  if location is some(number) { bytes.store_le32(path_at - location_size, number) }
  write_branches(edit bytes, kind, branches)
  node
}

inline fn write_branches(edit bytes: [u8], kind: Kind, branches: [Branch]) {
  require branches.size <= kind.capacity
  claim only_edits_branches(old bytes, bytes, kind)
  claim every slot in 0..branches.size { has_branch(bytes, kind, slot, branches[slot]) }
  claim if are_in_order(branches) and branches.size > 0 {
    has_table(bytes, branches, kind.table_size)
  }

  for slot, branch in branches {
    invariant if are_in_order(branches) and slot > 0 {
      has_table(bytes, branches, min(first_byte(branches, slot), kind.table_size))
    }

    bytes[keys_offset + kind.table_size + slot] = branch.key
    bytes.store_le32(kind.links_offset() + slot * link_size, branch.child)
    if kind.table_size > 0 {
      first = if slot == 0 { 0 } else { Int(branch.key) }
      next = branches.get(slot + 1).map(later => Int(later.key)) else 256
      bytes[keys_offset + first..keys_offset + next].fill(u8(slot))
    }
  }
}

pub fn smallest_kind(count: Size) -> Kind {
  require count <= 256
  claim count <= result.capacity
  claim every other: Kind {
    if count <= other.capacity { result.capacity <= other.capacity }
  }

  match count {
    0 => :tip
    1..=4 => :node4
    5..=16 => :node16
    17..=48 => :node48
    else => :node256
  }
}

pub fn Node.kind(self, arena: Arena) -> Kind {
  Kind.all[arena.bytes[@at + kind_field] & ~location_flag]
}

pub inline fn Node.is_tip(self, arena: Arena) -> Bool {
  claim result == (@shape(arena).children.size == 0)

  @bytes(arena)[links_field] == tip_links
}

pub inline fn Node.count(self, arena: Arena) -> Size {
  claim if @is_sound(arena) { result == @shape(arena).children.size }

  Int(@bytes(arena)[last_slot_field]) + Int(not @is_tip(arena))
}

pub fn Node.size(self, arena: Arena) -> Size {
  is_long = arena.bytes[@at + path_size_field] == long_path
  @long_path_at(arena) + (if is_long { @path(arena).size } else { 0 }) - @at
}

pub fn Node.free(self, edit arena: Arena) { arena.free(@at, @size(arena)) }

// Copies the node to another arena. Its links have to be set again.
pub fn Node.copy_to(self, arena: Arena, edit other: Arena) -> Node {
  Node { at: other.store(arena.bytes[@at..][..@size(arena)]) }
}

pub fn Node.path(self, arena: Arena) -> [u8] {
  from arena

  claim if @is_sound(arena) { result == @shape(arena).path }

  size = arena.bytes[@at + path_size_field]
  if size != long_path { return arena.bytes[@at + path_field..][..size] }
  arena.bytes[@long_path_at(arena)..][..Int(arena.bytes.load_le64(@at + path_field))]
}

// This is quicker than `path(arena).size`, since it needn't find where a long path is.
pub inline fn Node.path_size(self, arena: Arena) -> Size {
  size = @bytes(arena)[path_size_field]
  if size == long_path { Int(@bytes(arena).load_le64(path_field)) } else { size }
}

// If the mark follows the whole path from `depth` on, returns the depth at which the path ends.
pub inline fn Node.follow_path(self, arena: Arena, mark: [u8], depth: Size) -> Size? {
  spec path = @shape(arena).path

  require depth <= mark.size
  claim if @is_sound(arena) {
    (result is not none) == has_at(mark, depth, path)
      and (result is none or result == depth + path.size)
  }

  bytes = @bytes(arena)
  size = bytes[path_size_field]
  if size == long_path { return @follow_long_path(arena, mark, depth) }
  end = depth + size
  if end > mark.size or common_with(bytes, path_field, mark, depth) < size { return none }
  end
}

// The size of a short path, or else 255. A tip's path always counts as long, so that one test
// tells a descent whether a node is of the usual sort.
pub inline fn Node.short_path_size(self, arena: Arena) -> u8 {
  spec shape = @shape(arena)

  claim if @is_sound(arena) and result != 255 {
    result == shape.path.size and result <= word_size and shape.children.size > 0
  }

  @bytes(arena)[path_size_field]
}

pub inline fn Node.short_path(self, arena: Arena) -> u64 {
  spec path = @shape(arena).path

  claim if @is_sound(arena) and @short_path_size(arena) != 255 {
    every k in 0..path.size { byte_of(result, k) == path[k] }
  }

  @bytes(arena).load_le64(path_field)
}

fn Node.follow_long_path(self, arena: Arena, mark: [u8], depth: Size) -> Size? {
  path = @path(arena)
  if mark[depth..].starts_with(path) { depth + path.size } else { none }
}

pub fn Node.has_location(self, arena: Arena) -> Bool {
  claim result == (@shape(arena).location is not none)

  (arena.bytes[@at + kind_field] & location_flag) != 0
}

pub fn Node.location(self, arena: Arena) -> u32? {
  claim if @is_sound(arena) { result == @shape(arena).location }

  if @has_location(arena) { arena.bytes.load_le32(@location_at(arena)) } else { none }
}

pub fn Node.set_location(self, edit arena: Arena, location: u32) {
  spec shape = @shape(old arena)

  require @has_location(arena)
  claim if @is_sound(old arena) {
    @has(arena, shape.path, location, shape.total, @branches(old arena))
      and arena.only_changed(old arena, @block(old arena))
  }

  arena.bytes.store_le32(@location_at(arena), location)
  proof if @is_sound(old arena) { relocated(self, old arena, arena, location) }
}

// How many books are at or below the node.
pub inline fn Node.total(self, arena: Arena) -> Size {
  claim result == @shape(arena).total

  arena.bytes.load_le32(@at + total_field)
}

pub inline fn Node.set_total(self, edit arena: Arena, total: Size) {
  spec shape = @shape(old arena)

  claim if @is_sound(old arena) {
    @has(arena, shape.path, shape.location, total, @branches(old arena))
      and arena.only_changed(old arena, @block(old arena))
  }

  arena.bytes.store_le32(@at + total_field, u32(total))
}

inline fn Node.bytes(self, arena: Arena) -> [u8] {
  from arena

  arena.bytes[@at..@at + reach]
}

fn Node.key_at(self, arena: Arena, slot: Size) -> Size {
  @at + keys_offset + @kind(arena).table_size + slot
}

// Returns where a slot's link is stored.
pub inline fn Node.site_of(self, arena: Arena, slot: Size) -> Site {
  @at + (@bytes(arena)[links_field] + slot) * link_size
}

fn Node.location_at(self, arena: Arena) -> Size { @site_of(arena, @kind(arena).capacity) }

fn Node.long_path_at(self, arena: Arena) -> Size {
  @location_at(arena) + Int(@has_location(arena)) * location_size
}

pub inline fn Node.child(self, arena: Arena, slot: Size) -> Link {
  spec children = @shape(arena).children

  claim if slot < children.size { result == children[slot] }

  bytes = @bytes(arena)
  bytes.load_le32((bytes[links_field] + slot) * link_size)
}

pub fn Node.branch(self, arena: Arena, slot: Size) -> Branch {
  Branch { key: arena.bytes[@key_at(arena, slot)], child: @child(arena, slot) }
}

// Whether the node has this slot, and a leaf in it.
pub fn Node.leads_to_leaf(self, arena: Arena, slot: Int) -> Bool {
  0 <= slot < @count(arena) and is_leaf(@child(arena, slot))
}

pub inline fn Node.set_child(self, edit arena: Arena, slot: Size, child: Link) {
  spec branches = @branches(old arena)

  claim if slot < branches.size {
    @was_given(old arena, arena, branches.with_item_at(slot, Branch { ..branches[slot], child }))
  } by {
    relinked(self, old arena, arena, slot, child)
  }

  arena.set_link(@site_of(arena, slot), child)
}

// Replaces the branch at a slot with one whose key is still in order.
pub fn Node.set_branch(self, edit arena: Arena, slot: Size, branch: Branch) {
  spec branches = @branches(old arena)

  claim if slot < branches.size {
    @was_given(old arena, arena, branches.with_item_at(slot, branch))
  } by {
    if @is_sound(old arena) and are_in_order(branches.with_item_at(slot, branch)) {
      read_back(self, old arena)
      edited(self, old arena, arena, branches.with_item_at(slot, branch))
    }
  }

  if slot > 0 { @renumber(edit arena, slot, -1) }
  arena.bytes[@key_at(arena, slot)] = branch.key
  @set_child(edit arena, slot, branch.child)
  if slot > 0 { @renumber(edit arena, slot, 1) }
}

// Returns the slot of the branch that covers a byte. The node mustn't be a tip.
pub inline fn Node.slot_for(self, arena: Arena, byte: u8) -> Size {
  spec shape = @shape(arena)

  claim if @is_sound(arena) and shape.children.size > 0 { result == shape.slot_of(byte) }

  bytes = @bytes(arena)
  if bytes[links_field] > vector_links { return bytes[keys_offset + Int(byte)] }

  // Lanes past the last key hold anything, so they mustn't count.
  reached = masks.bitmask_x16(lane => bytes[keys_offset + 1 + lane] <= byte)
  slot = run_of_ones(u32(reached), bytes[last_slot_field])
  prove if @is_sound(arena) and shape.children.size > 0 {
    bytes[last_slot_field] == shape.keys.size - 1
      and shape.keys.size <= 16
      and (every k in 1..shape.keys.size { has_bit(reached, k - 1) == (shape.keys[k] <= byte) })
  }

  slot
}

// How many of the lowest bits are set, up to a limit. That's under 16, and the mask saves a guard.
inline fn run_of_ones(bits: u32, limit: u8) -> Size {
  claim if limit < 16 {
    result <= limit
      and (result == 0 or has_bit(bits, result - 1))
      and (result == limit or not has_bit(bits, result))
  }

  (~bits | (u32(1) << (limit & 15))).trailing_zeros()
}

// Adds a branch at a slot, where its key is in order. Returns false, and does nothing, if the node
// is full.
pub fn Node.try_add(self, edit arena: Arena, slot: Size, branch: Branch) -> Bool {
  spec branches = @branches(old arena)

  claim if @is_sound(old arena) { result == (branches.size < @kind_in(old arena).capacity) }
  claim result or identical(arena, old arena)
  claim if result and slot <= branches.size {
    @was_given(old arena, arena, branches[..slot] + [branch] + branches[slot..])
  } by {
    if @is_sound(old arena) and are_in_order(branches[..slot] + [branch] + branches[slot..]) {
      read_back(self, old arena)
      edited(self, old arena, arena, branches[..slot] + [branch] + branches[slot..])
    }
  }

  count = @count(arena)
  if count == @kind(arena).capacity { return false }

  @move_slots(edit arena, slot, slot + 1, count - slot)
  arena.bytes[@key_at(arena, slot)] = branch.key
  @set_child(edit arena, slot, branch.child)
  arena.bytes[@at + last_slot_field] += 1
  @renumber(edit arena, max(slot, 1), 1)
  true
}

// Removes the branch at a slot. Returns false, and does nothing, if the node would then have to
// shrink, or to merge with its only child.
pub fn Node.try_remove(self, edit arena: Arena, slot: Size) -> Bool {
  spec branches = @branches(old arena)

  claim if @is_sound(old arena) {
    result
      == (branches.size > @kind_in(old arena).min_count
        and (branches.size != 2 or @shape(old arena).location is not none))
  }

  claim result or identical(arena, old arena)
  claim if result and slot < branches.size {
    @was_given(old arena, arena, branches.without(slot))
  } by {
    if @is_sound(old arena) {
      read_back(self, old arena)
      edited(self, old arena, arena, branches.without(slot))
    }
  }

  left = @count(arena) - 1
  if not @kind(arena).can_stay(left, @has_location(arena)) { return false }

  @renumber(edit arena, max(slot, 1), -1)
  @move_slots(edit arena, slot + 1, slot, left - slot)
  arena.bytes[@at + last_slot_field] -= 1
  true
}

fn Node.move_slots(self, edit arena: Arena, source: Size, target: Size, count: Size) {
  arena.bytes.copy_items(@key_at(arena, source), @key_at(arena, target), count)
  arena.bytes.copy_items(@site_of(arena, source), @site_of(arena, target), count * link_size)
}

// Adds `change` to the table's slots, for the bytes from this slot's key on.
fn Node.renumber(self, edit arena: Arena, slot: Size, change: Int) {
  spec table = @at + keys_offset
  spec size = @kind_in(old arena).table_size
  spec key = @byte_in(old arena, keys_offset + size + slot)

  claim arena.bytes.size == old arena.bytes.size
  claim every at in 0..arena.bytes.size {
    arena.bytes[at]
      == if table + key <= at < table + size {
        (old arena.bytes)[at] +% u8.wrap(change)
      } else {
        (old arena.bytes)[at]
      }
  }

  if @kind(arena).table_size == 0 { return }

  first = arena.bytes[@key_at(arena, slot)]
  edit slots = arena.bytes[@at + keys_offset..][..256]
  for byte in 0..256 {
    slots[byte] = slots[byte] +% (if u8(byte) >= first { u8.wrap(change) } else { 0 })
  }
}
