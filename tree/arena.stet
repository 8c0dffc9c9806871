// One list of bytes that holds all of a tree's nodes, as blocks of varying size.
//
// Blocks refer to each other by links of four bytes, and carry no allocator header. A freed block
// goes on the free list of its size class, and the next block of that class takes its place.

// Blocks start on word boundaries, so a 32-bit link that counts words can reach 16 GiB.
const word_size = 4
pub const link_size = 4

// The arena's first word is the link to the root. So no block starts at 0, which stands for none.
pub const root_link = 0
pub const no_block = 0

const max_words = 1 << 32
const max_class = 464

type Words = Int where 1 <= it <= max_words
type SizeClass = Int where 1 <= it <= max_class

pub type Arena {
  pub bytes: List<u8> = [0, 0, 0, 0],
  // The first free block of each class, as a link. A free block starts with a link to the next.
  free_lists: [u32; max_class + 1] = [0; max_class + 1],
  pub readonly free_size: Size = 0,
}

pub fn Arena.new() -> Arena { Arena {} }

pub fn Arena.used_size(self) -> Int { @bytes.size - @free_size }

// Copies `contents` into a block, and returns where that starts.
pub fn Arena.store(edit self, contents: [u8]) -> Size {
  require not contents.is_empty()

  class = class_of(contents.size.ceil_div(word_size))
  block_size = words_in(class) * word_size
  var at = Int(@free_lists[class]) * word_size
  if at == no_block {
    at = @bytes.size
    @bytes.grow_by(block_size, 0)
  } else {
    @free_lists[class] = @bytes.load_le32(at)
    @free_size -= block_size
  }

  @bytes[at..at + contents.size].copy_from(contents)
  at
}

// Frees the block at `at`. `size` is the size of the contents that it was made for.
pub fn Arena.free(edit self, at: Size, size: Size) {
  require size > 0

  class = class_of(size.ceil_div(word_size))
  @bytes.store_le32(at, @free_lists[class])
  @free_lists[class] = link_to(at)
  @free_size += words_in(class) * word_size
}

// Returns the block that the link stored at `link` points to.
pub fn Arena.follow(self, link: Size) -> Size { Int(@bytes.load_le32(link)) * word_size }

pub fn Arena.point(edit self, link: Size, block: Size) { @bytes.store_le32(link, link_to(block)) }

pub fn link_to(block: Size) -> u32 { u32(block / word_size) }

// Each size up to 32 words has its own class. After that there are 16 classes for each doubling.
fn class_of(words: Words) -> SizeClass {
  // A block never overlaps the next, and wastes less than a sixteenth.
  claim words <= words_in(result)
  claim (words_in(result) - words) * 16 < words

  if words <= 32 { return words }
  shift = u64(words - 1).bit_width() - 5
  ((words - 1) >> shift) + 1 + 16 * shift
}

fn words_in(class: SizeClass) -> Words {
  if class <= 32 { return class }
  shift = (class - 17) / 16
  (class - 16 * shift) << shift
}
