// A made-up cataloguing scheme, after the Library of Congress's: "AKD 0076.73 K53 1998 c2" is a
// class, a subject, an author, a year and a copy. Some marks have a volume. Numbers are padded, so
// byte order is shelf order.
//
// Each number has a mark, and the marks rise with the numbers. So a plain list that's indexed by
// number is a sorted list of books, which needn't store any marks.

import splitmix

const books_per_author = 4
const authors_per_subject = 40
const subjects_per_class = 200

pub const books_per_subject = books_per_author * authors_per_subject
pub const mark_count = books_per_subject * subjects_per_class * 26 * 26 * 26

// A subject's marks, and no others, share this many bytes.
pub const subject_size = 8

pub fn spell(edit mark: List<u8>, number: Size) {
  require number < mark_count

  author = number / books_per_author
  subject = author / authors_per_subject
  class = subject / subjects_per_class
  mark.clear()
  mark.extend([letter(class / 676), letter(class / 26 % 26), letter(class % 26), ' '])

  // Each subject and author has a band of codes, and takes one of them by its hash.
  subject_hash = scramble(subject, 0)
  add_digits(edit mark, subject % subjects_per_class * 50 + subject_hash % 50, 4)
  if subject_hash / 50 % 2 == 0 {
    mark.push('.')
    add_digits(edit mark, subject_hash / 100 % 100, 2)
  }

  author_hash = scramble(author, 1)
  code = author % authors_per_subject * 65 + author_hash % 65
  mark.extend([' ', letter(code / 100)])
  add_digits(edit mark, code % 100, 2)
  mark.push(' ')

  // For half the authors, the second book is a copy of the first, whose mark is a prefix of its
  // own. For a quarter of them, the last two are volumes of one work.
  book = number % books_per_author
  is_copy = book == 1 and author_hash / 65 % 2 == 0
  is_volume = book >= 2 and author_hash / 140_400 % 4 == 0
  first_year = 1900 + author_hash / 130 % 90
  gap = 1 + author_hash / 11_700 % 12
  work = if is_copy { 0 } else if is_volume { 2 } else { book }
  add_digits(edit mark, first_year + work * gap, 4)
  if is_copy { mark.extend(" c2") }
  if is_volume {
    mark.extend(if book == 2 { " v1" } else { " v2 c2" })
  }
}

fn scramble(n: Size, salt: u64) -> u32 { u32.wrap(splitmix.mix(u64(n) * 2 + salt)) }

fn letter(n: Int) -> u8 { 'A' + u8(n) }

inline fn add_digits(edit mark: List<u8>, n: Int, width: Int) {
  start = mark.size
  mark.grow_by(width, '0')
  var rest = n
  for i in reverse 0..width {
    mark[start + i] += u8(rest % 10)
    rest /= 10
  }
}
