// One list of bytes that holds blocks of varying size. A tree has one for its nodes, and another
// for its leaves.
//
// Blocks refer to each other by links of four bytes, and carry no allocator header. A freed block
// goes on the free list of its size class, and the next block of that class takes its place.

// Blocks come in whole units. The first is never given out, so that 0 can stand for none.
pub const unit_size = 16
const no_block = 0

// This many bytes can be read from the start of any block, even the last. So a search can load
// whole vectors, and needs just one bounds check for each block.
pub const reach = 2048

// A link counts half units, so it reaches 32 GiB and leaves its lowest bit free for a tag.
pub type Link = u32
pub const link_size = 4
const link_scale = unit_size / 2

// Where a link is stored, as an offset into the arena. Whoever moves a block sets the link there.
pub type Site = Size

const max_units = 1 << 32

// The class of `max_units`. The first 32 classes reach 2^5 units, and each doubling adds 16.
const max_class = 32 + 16 * (32 - 5)

type Units = Int where 1 <= it <= max_units
type SizeClass = Int where 1 <= it <= max_class

pub type Arena {
  pub bytes: List<u8> = List.filled(unit_size + reach, u8(0)),
  // The first free block of each class. A free block starts with a link to the next.
  free_lists: List<Link> = [],
  pub readonly free_size: Size = 0,
}

pub spec data Block { start: Int, end: Int }

pub spec fn Block.has(self, at: Int) -> Bool { @start <= at < @end }

pub spec fn Block.is_apart(self, other: Block) -> Bool {
  @end <= other.start or other.end <= @start
}

// Whether a block is in the arena, and clear of the first free block of every class.
pub spec fn Arena.is_taken(self, block: Block) -> Bool {
  block.end <= @bytes.size - reach
    and (every class in 1..min(@free_lists.size, max_class + 1) {
      start = Int(@free_lists[class]) * link_scale
      start == no_block or block.is_apart(Block { start, end: start + units_in(class) * unit_size })
    })
}

// The arena may have grown, but none of its bytes have changed outside the block.
pub spec fn Arena.only_changed(self, before: Arena, block: Block) -> Bool {
  @only_changed_two(before, block, block)
}

pub spec fn Arena.only_changed_two(self, before: Arena, first: Block, second: Block) -> Bool {
  @bytes.size >= before.bytes.size
    and (every at in 0..before.bytes.size {
      first.has(at) or second.has(at) or @bytes[at] == before.bytes[at]
    })
}

pub fn Arena.new() -> Arena { Arena {} }

// All the blocks, whether they're free or not.
pub fn Arena.blocks(self) -> [u8] { @bytes[..@bytes.size - reach] }

pub fn Arena.used_size(self) -> Int { @bytes.size - reach - @free_size }

// The size of the block that's given out for `size` bytes.
pub inline fn block_size(size: Size) -> Size {
  claim size <= result, result % unit_size == 0

  units_in(class_for(size)) * unit_size
}

// Returns where a block for `size` bytes starts. It may hold anything.
pub fn Arena.allocate(edit self, size: Size) -> Size {
  claim (old @bytes).is_prefix_of(@bytes)
  claim every taken: Block {
    if (old self).is_taken(taken) {
      taken.is_apart(Block { start: result, end: result + block_size(size) })
    }
  }

  class = class_for(size)
  if @free_lists.get(class) is some(first) and first != no_block {
    at = target_of(first)
    @free_lists[class] = @bytes.load_le32(at)
    @free_size -= block_size(size)
    return at
  }

  at = @bytes.size - reach
  @bytes.grow_by(block_size(size), 0)
  at
}

// Copies `contents` into a block, and returns where that starts.
pub fn Arena.store(edit self, contents: [u8]) -> Size {
  require not contents.is_empty()

  at = @allocate(contents.size)
  @bytes[at..at + contents.size].copy_from(contents)
  at
}

// Frees the block at `at`. `size` is the size that it was made for.
pub fn Arena.free(edit self, at: Size, size: Size) {
  class = class_for(size)
  @free_lists.grow_to(class + 1, no_block)
  @bytes.store_le32(at, @free_lists[class])
  @free_lists[class] = link_to(at)
  @free_size += block_size(size)
}

// A block's owner can leave the end of it unused, to grow into later. It has to take those bytes
// back, by a negative change, before it frees the block.
pub inline fn Arena.count_as_free(edit self, change: Int) { @free_size += change }

pub inline fn Arena.link_at(self, site: Site) -> Link { @bytes.load_le32(site) }

pub fn Arena.set_link(edit self, site: Site, link: Link) { @bytes.store_le32(site, link) }

pub fn link_to(block: Size) -> Link { u32(block / link_scale) }

pub inline fn target_of(link: Link) -> Size { Int(link) * link_scale }

inline fn class_for(size: Size) -> SizeClass { class_of((size + unit_size - 1) / unit_size) }

// Each size up to 32 units has its own class. After that there are 16 classes for each doubling.
fn class_of(units: Units) -> SizeClass {
  // A block never overlaps the next, and wastes less than a sixteenth.
  claim units <= units_in(result)
  claim (units_in(result) - units) * 16 < units

  if units <= 32 { return units }
  shift = u64(units - 1).bit_width() - 5
  ((units - 1) >> shift) + 1 + 16 * shift
}

fn units_in(class: SizeClass) -> Units {
  if class <= 32 { return class }
  shift = (class - 17) / 16
  (class - 16 * shift) << shift
}
