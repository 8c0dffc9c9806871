// Generated ranges, and the books that each should have.

import shelfmark { Range }
import ./marks { Mark }
import ./plain { Book }

pub type Span = all | starting_at(Mark) | half_open(Mark, Mark) | between(Mark, Mark) | prefix(Mark)

pub fn Span.range(self) -> Range {
  match self {
    :all => Range.all()
    :starting_at(first) => Range.starting_at(first.bytes())
    :half_open(first, end) => Range.half_open(first.bytes(), end.bytes())
    :between(first, last) => Range.between(first.bytes(), last.bytes())
    :prefix(prefix) => Range.prefix(prefix.bytes())
  }
}

pub fn Span.select(self, books: [Book]) -> List<Book> {
  books.filter(book => match self {
    :all => true
    :starting_at(first) => first.bytes() <= book.mark
    :half_open(first, end) => first.bytes() <= book.mark and book.mark < end.bytes()
    :between(first, last) => first.bytes() <= book.mark and book.mark <= last.bytes()
    :prefix(prefix) => book.mark.starts_with(prefix.bytes())
  })
}
