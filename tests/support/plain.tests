// The plain sorted list that the index has to agree with. It calls nothing of the package's.

pub data Book { mark: List<u8>, location: u32 }
pub data Shelf { books: List<Book> = [] }

pub fn Shelf.get(self, mark: [u8]) -> u32? {
  @books.first_where(book => book.mark == mark)?.location
}

pub fn Shelf.position(self, mark: [u8]) -> Size { @books.count(book => book.mark[..] < mark) }

pub fn Shelf.remove(edit self, mark: [u8]) -> u32? {
  @books.remove(try @books.find_where(book => book.mark == mark)).location
}

pub fn Shelf.put(edit self, mark: [u8], location: u32) -> u32? {
  previous = @remove(mark)
  @books.insert(@position(mark), Book { mark, location })
  previous
}

// `location` is the other book's.
pub data Clash { location: u32 }

pub fn Shelf.relabel(edit self, old_mark: [u8], new_mark: [u8]) -> u32? {
  location = try @get(old_mark)
  if new_mark != old_mark and @get(new_mark) is some(other) { fail Clash { location: other } }
  _ = @remove(old_mark)
  _ = @put(new_mark, location)
  location
}
