// How a node is laid out in the arena, and how to search and edit its branches in place.
//
//   header     1 byte: the kind (3 bits), whether there's a location (1), and the path's size (4)
//   path size  LEB128, only if it didn't fit in the header
//   path       the bytes that every mark below shares, after the parent's branch byte
//   location   4 bytes, only if a mark ends here
//   count      1 byte: the number of branches, less one
//   keys       see Kind
//   links      4 bytes each
//
// A leaf stops after its location. No mark is stored whole: it's the paths and branch bytes from
// the root down. A mark that's a prefix of others is a location on an inner node.

import leb128
import masks
import ./arena { Arena, link_size, link_to, no_block }

// node4 and node16 keep sorted keys, with a link for each. node48's keys are a table from a byte to
// the number of its link, counting from 1. node256 has a link for every byte.
//
// A node shrinks when it would have fewer than min_count branches. That's below what the smaller
// kind holds, so that one book coming and going doesn't resize it each time.
pub table Kind | capacity: Size | min_count: Size | keys_size: Size {
  leaf         | 0              | 0               | 0
  node4        | 4              | 1               | 4
  node16       | 16             | 4               | 16
  node48       | 48             | 13              | 256
  node256      | 256            | 41              | 0
}

const kind_shift = 5
const location_flag: u8 = 0x10
const long_path: u8 = 0x0f
const location_size = 4

// A node's header, decoded. It holds offsets into the arena, and is good until the node is freed.
pub data Node { at: Size, kind: Kind, path_at: Size, path_size: Size, has_location: Bool }

pub data Branch { byte: u8, child: Size }

pub inline fn Node.at_block(arena: Arena, at: Size) -> Node {
  header = arena.bytes[at]
  var path_at = at + 1, path_size = Int(header & long_path)
  if path_size == long_path {
    path_size = Int(leb128.read(arena.bytes, edit path_at) else panic("a node's header is whole"))
  }

  kind = Kind.all[header >> kind_shift]
  Node { at, kind, path_at, path_size, has_location: (header & location_flag) != 0 }
}

// Replaces `out` with the bytes of the smallest node that holds `branches`, which are in order.
pub fn encode(edit out: List<u8>, path: [u8], location: u32?, branches: [Branch]) {
  kind = smallest_kind(branches.size)
  flag = if location is none { 0 } else { location_flag }
  out.clear()
  out.push((u8(Int(kind)) << kind_shift) | flag | u8(min(path.size, long_path)))
  if path.size >= long_path { leb128.put(edit out, u64(path.size)) }
  out.extend(path)
  if location is some(number) { out.put_le32(number) }
  if kind == :leaf { return }

  out.push(u8(branches.size - 1))
  keys_at = out.size
  links_at = keys_at + kind.keys_size
  out.grow_by(kind.keys_size + kind.capacity * link_size, 0)
  for i, branch in branches {
    match kind {
      :node4 | :node16 => out[keys_at + i] = branch.byte
      :node48 => out[keys_at + branch.byte] = u8(i + 1)
      :leaf | :node256 => {}
    }

    slot = if kind == :node256 { Int(branch.byte) } else { i }
    out.store_le32(links_at + slot * link_size, link_to(branch.child))
  }
}

fn smallest_kind(count: Size) -> Kind {
  require count <= 256
  claim count <= result.capacity
  claim every other: Kind {
    if count <= other.capacity { result.capacity <= other.capacity }
  }

  match count {
    0 => :leaf
    1..=4 => :node4
    5..=16 => :node16
    17..=48 => :node48
    else => :node256
  }
}

pub fn Node.path(self, arena: Arena) -> [u8] {
  from arena

  arena.bytes[@path_at..@location_at()]
}

pub fn Node.location(self, arena: Arena) -> u32? {
  if @has_location { arena.bytes.load_le32(@location_at()) } else { none }
}

pub fn Node.set_location(self, edit arena: Arena, location: u32) {
  require @has_location

  arena.bytes.store_le32(@location_at(), location)
}

pub fn Node.count(self, arena: Arena) -> Size {
  if @kind == :leaf { 0 } else { Int(arena.bytes[@count_at()]) + 1 }
}

pub fn Node.size(self) -> Size {
  (if @kind == :leaf { @count_at() } else { @link_at(@kind.capacity) }) - @at
}

fn Node.location_at(self) -> Size { @path_at + @path_size }
fn Node.count_at(self) -> Size { @location_at() + Int(@has_location) * location_size }
fn Node.keys_at(self) -> Size { @count_at() + 1 }
fn Node.link_at(self, slot: Size) -> Size { @keys_at() + @kind.keys_size + slot * link_size }

// Returns where the link to the child for `byte` is stored, if there is such a child.
pub inline fn Node.link_for(self, arena: Arena, byte: u8) -> Size? {
  match @kind {
    :leaf => none
    :node4 | :node16 => {
      slot = @first_key_where(arena, key => key == byte)
      if slot < @count(arena) { @link_at(slot) } else { none }
    }
    :node48 => {
      number = arena.bytes[@keys_at() + byte]
      if number != 0 { @link_at(number - 1) } else { none }
    }
    :node256 => if arena.follow(@link_at(byte)) != no_block { @link_at(byte) } else { none }
  }
}

// Tests 16 keys at once, and returns the slot of the first that passes, or else the count. A
// node4's links fill out the 16 bytes, and the bit at the count keeps them from being chosen.
inline fn Node.first_key_where(self, arena: Arena, passes: fn(u8) -> Bool) -> Size {
  keys = arena.bytes[@keys_at()..@keys_at() + 16]
  passed = masks.bitmask_x16(lane => passes(keys[lane]))
  (u32(passed) | (u32(1) << @count(arena))).trailing_zeros()
}

// Adds a branch for a byte that has none. Returns false, and does nothing, if the node is full.
pub fn Node.try_add(self, edit arena: Arena, branch: Branch) -> Bool {
  count = @count(arena)
  if count == @kind.capacity { return false }

  var slot = Int(branch.byte)
  match @kind {
    :node4 | :node16 => {
      slot = @first_key_where(arena, key => key > branch.byte)
      @move_slots(edit arena, slot, slot + 1, count - slot)
      arena.bytes[@keys_at() + slot] = branch.byte
    }
    :node48 => {
      slot = 0
      while arena.follow(@link_at(slot)) != no_block { slot += 1 }
      arena.bytes[@keys_at() + branch.byte] = u8(slot + 1)
    }
    :leaf | :node256 => {}
  }

  arena.point(@link_at(slot), branch.child)
  arena.bytes[@count_at()] += 1
  true
}

// Removes the branch for a byte that has one. Returns false, and does nothing, if the node would
// then have to shrink, or to merge with its only child.
pub fn Node.try_remove(self, edit arena: Arena, byte: u8) -> Bool {
  left = @count(arena) - 1
  if left < @kind.min_count or (left == 1 and not @has_location) { return false }

  link = @link_for(arena, byte) else panic("the caller found this branch")
  arena.point(link, no_block)
  match @kind {
    :node4 | :node16 => {
      slot = (link - @link_at(0)) / link_size
      @move_slots(edit arena, slot + 1, slot, left - slot)
    }
    :node48 => arena.bytes[@keys_at() + byte] = 0
    :leaf | :node256 => {}
  }

  arena.bytes[@count_at()] -= 1
  true
}

fn Node.move_slots(self, edit arena: Arena, source: Size, target: Size, count: Size) {
  arena.bytes.copy_items(@keys_at() + source, @keys_at() + target, count)
  arena.bytes.copy_items(@link_at(source), @link_at(target), count * link_size)
}

// A node's branches have positions that rise with their bytes. A position is a slot where the keys
// are sorted, and otherwise the byte itself, so some positions are empty.
pub fn Node.position_count(self, arena: Arena) -> Size {
  if @kind is :node48 | :node256 { 256 } else { @count(arena) }
}

// Returns the position that divides the branches below `byte` from the others.
pub fn Node.position_of(self, arena: Arena, byte: u8) -> Size {
  match @kind {
    :leaf => 0
    :node4 | :node16 => @first_key_where(arena, key => key >= byte)
    :node48 | :node256 => byte
  }
}

// Returns the byte of the branch at a position, and where its link is stored.
pub inline fn Node.branch_at(self, arena: Arena, position: Size) -> (u8, Size)? {
  if @kind is :node48 | :node256 {
    (u8(position), try @link_for(arena, u8(position)))
  } else {
    (arena.bytes[@keys_at() + position], @link_at(position))
  }
}

// Calls `visit` with each branch's byte and where its link is stored, in order.
pub fn Node.each_branch(self, arena: Arena, visit: fn(u8, Size)) {
  for position in 0..@position_count(arena) {
    if @branch_at(arena, position) is some((byte, link)) { visit(byte, link) }
  }
}
