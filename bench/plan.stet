// Makes up a library's requests, and works out their answers from a plain list.

import random
import shelfmark { Location }
import ./catalog
import ./tally { Tally }

pub const scan_length = 10

pub type Action =
  | look_up
  | put
  | remove
  | scan_from
  | scan_between
  | scan_prefix
  | count
  | position
  | jump
  | remove_range

// Its mark is the batch's bytes from `start` to `middle`. A range's last mark follows, up to `end`.
pub data Request {
  action: Action,
  forward: Bool,
  argument: u32,  // The location for a put, or the number for a jump.
  start: u32,
  middle: u32,
  end: u32,
}

// What each call returned, and the marks that cursors stopped at, end to end.
pub data Answers { locations: List<Location?> = [], counts: List<Int> = [], marks: List<u8> = [] }

pub fn Answers.clear(edit self) {
  @locations.clear()
  @counts.clear()
  @marks.clear()
}

pub data Batch {
  requests: List<Request> = [],
  bytes: List<u8> = [],
  expected: Answers = Answers {},
}

// `plain` has a place for every number in use, and about half of them hold a book.
pub type Planner {
  pub readonly batch: Batch = Batch {},
  plain: List<Location?> = [],
  rng: random.Rng = random.new(1),
  mark: List<u8> = [],
}

pub fn Planner.new() -> Planner { Planner {} }

pub fn Planner.book_count(self) -> Size { @plain.count(place => place is not none) }

// Plans the next `count` books of the bulk load.
pub fn Planner.plan_load(edit self, count: Size) {
  @start_batch()
  while @batch.requests.size < count {
    location = if @rng.below(2) == 0 { some(u32.wrap(@rng.next())) } else { none }
    if location is some(bin) { @request(:put, @plain.size, argument: bin) }
    @plain.push(location)
  }
}

// Plans 60% lookups, 15% arrivals or moves, 15% withdrawals and 10% scans.
pub fn Planner.plan_mixed(edit self, count: Size) {
  @start_batch()
  for _ in 0..count {
    number = @rng.below(@plain.size)
    match @rng.below(20) {
      0..=11 => {
        @request(:look_up, number)
        @batch.expected.locations.push(@plain[number])
      }
      12..=14 => {
        location = u32.wrap(@rng.next())
        @request(:put, number, argument: location)
        @batch.expected.locations.push(replace(edit @plain[number], location))
      }
      15..=17 => {
        @request(:remove, number)
        @batch.expected.locations.push(@plain[number].take())
      }
      else => @plan_scan(number, @rng.below(2) == 0)
    }
  }
}

fn Planner.plan_scan(edit self, number: Size, forward: Bool) {
  var first = number, end = number + 1
  match @rng.below(3) {
    0 => {
      @request(:scan_from, number, forward)
      if forward { end = @plain.size } else { first = 0 }
    }
    1 => {
      end = number + 2 * scan_length
      @request(:scan_between, number, forward, last: end - 1)
    }
    else => {
      @request(:scan_prefix, number, forward)
      first = number - number % catalog.books_per_subject
      end = first + catalog.books_per_subject
    }
  }

  var left = scan_length
  end = min(end, @plain.size)
  for i in 0..end - first {
    if left == 0 { break }
    left -= Int(@expect_book(if forward { first + i } else { end - 1 - i }))
  }

  if left > 0 { @batch.expected.locations.push(none) }
}

// Plans a stocktake's next `count` books, from the number `next`. Each tenth one is withdrawn.
pub fn Planner.plan_stocktake(edit self, edit next: Size, count: Size) {
  @start_batch()
  var seen = 0
  while seen < count {
    if @expect_book(next) {
      seen += 1
      if seen % 10 == 0 { @batch.expected.locations.push(@plain[next].take()) }
    }

    next += 1
  }
}

pub fn Planner.tally(self) -> Tally {
  var counted = Tally.new(@plain.size)
  for number, place in @plain {
    if place is not none { counted.add(number, 1) }
  }

  counted
}

// Plans `count` counts, positions and jumps, each after an arrival or a withdrawal.
pub fn Planner.plan_questions(edit self, edit counted: Tally, count: Size) {
  @start_batch()
  for _ in 0..count {
    number = @rng.below(@plain.size)
    location = if @plain[number] is none { some(u32.wrap(@rng.next())) } else { none }
    if location is some(bin) {
      @request(:put, number, argument: bin)
    } else {
      @request(:remove, number)
    }

    @batch.expected.locations.push(replace(edit @plain[number], location))
    counted.add(number, if location is none { -1 } else { 1 })
    @plan_question(counted)
  }
}

fn Planner.plan_question(edit self, counted: Tally) {
  first = @rng.below(@plain.size)
  last = @rng.between(first, @plain.size - 1)
  match @rng.below(3) {
    0 => {
      @request(:count, first, last: last)
      @batch.expected.counts.push(counted.before(last + 1) - counted.before(first))
    }
    1 => {
      @request(:position, first)
      @batch.expected.counts.push(counted.before(first))
    }
    else => {
      target = @rng.between(first, last)
      @request(
        :jump,
        first,
        argument: u32(counted.before(target) - counted.before(first)),
        last: last,
      )
      for number in target..=last {
        if @expect_book(number) { return }
      }

      @batch.expected.locations.push(none)
    }
  }
}

// Plans withdrawing `count` ranges of about five books each.
pub fn Planner.plan_small_ranges(edit self, count: Size) {
  @start_batch()
  for _ in 0..count {
    first = @rng.below(@plain.size)
    @plan_remove_range(first, min(first + 9, @plain.size - 1))
  }
}

// Plans withdrawing the middle fifth of the books, in one call or in order.
pub fn Planner.plan_clearance(edit self, is_one_call: Bool) {
  @start_batch()
  (first, last) = (@plain.size * 2 / 5, @plain.size * 3 / 5)
  if is_one_call { return @plan_remove_range(first, last) }

  for number in first..=last {
    if @plain[number] is none { continue }
    @request(:remove, number)
    @batch.expected.locations.push(@plain[number].take())
  }
}

fn Planner.plan_remove_range(edit self, first: Size, last: Size) {
  @request(:remove_range, first, last: last)
  @batch.expected.counts.push(@plain[first..last + 1].count(place => place is not none))
  @plain[first..last + 1].fill(none)
}

// Expects a cursor to stop at this number, if it has a book.
fn Planner.expect_book(edit self, number: Size) -> Bool {
  location = @plain[number] else return false
  catalog.spell(edit @mark, number)
  @batch.expected.locations.push(location)
  @batch.expected.marks.extend(@mark)
  true
}

fn Planner.start_batch(edit self) {
  @batch.requests.clear()
  @batch.bytes.clear()
  @batch.expected.clear()
}

fn Planner.request(
  edit self,
  action: Action,
  number: Size,
  forward: Bool = true,
  argument: u32 = 0,
  last: Size? = none,
) {
  start = u32(@batch.bytes.size)
  catalog.spell(edit @mark, number)
  if action == :scan_prefix { @mark.truncate(catalog.subject_size) }
  @batch.bytes.extend(@mark)
  middle = u32(@batch.bytes.size)
  if last is some(last_number) {
    catalog.spell(edit @mark, last_number)
    @batch.bytes.extend(@mark)
  }

  @batch.requests.push(Request {
    action,
    forward,
    argument,
    start,
    middle,
    end: u32(@batch.bytes.size),
  })
}
