// A large library's busy day: a bulk load, mixed operations at random places, and a stocktake.
// Then come a planner's questions and withdrawals, each kind of which starts from the loaded index.
//
// The work comes in batches. Only the calls on the index are timed, and not making up a batch or
// checking its answers, each of which is compared with a plain list's.
import shelfmark { Cursor, Index, Loader, Range }
import ./catalog
import ./plan { Answers, Batch, Planner, scan_length }

const batch_size = 200_000

data WrongAnswer { work: Text }

fn load(edit planner: Planner, book_count: Size) -> Index {
  var loader = Loader.new(), spent = 0s
  for done in 0..book_count by batch_size {
    planner.plan_load(min(batch_size, book_count - done))
    start = Clock.monotonic()
    for request in planner.batch.requests {
      loader.add(planner.batch.bytes[request.start..request.middle], request.argument)
    }

    spent += Clock.monotonic() - start
  }

  start = Clock.monotonic()
  index = loader.finish()
  report("load", spent + (Clock.monotonic() - start), index)
  index
}

fn run_mixed(edit index: Index, edit planner: Planner, operation_count: Size) {
  var answers = Answers {}, spent = 0s
  for done in 0..operation_count by batch_size {
    planner.plan_mixed(min(batch_size, operation_count - done))
    spent += time_batch("mixed operations", edit index, planner.batch, edit answers)
  }

  report("{operation_count} mixed operations", spent, index)
}

fn run_questions(take index: Index, take planner: Planner, question_count: Size) {
  var tally = planner.tally(), answers = Answers {}, spent = 0s
  for done in 0..question_count by batch_size {
    planner.plan_questions(edit tally, min(batch_size, question_count - done))
    spent += time_batch("questions", edit index, planner.batch, edit answers)
  }

  report("{question_count} counts, positions and jumps, each after a change", spent, index)
}

fn run_clearance(take index: Index, take planner: Planner, is_one_call: Bool) {
  planner.plan_clearance(is_one_call)
  way = if is_one_call { "as one range" } else { "one by one" }
  run_withdrawals("withdrawing {index.size() - planner.book_count()} {way}", index, planner)
}

fn run_small_ranges(take index: Index, take planner: Planner, range_count: Size) {
  planner.plan_small_ranges(range_count)
  run_withdrawals("withdrawing {range_count} small ranges", index, planner)
}

fn run_withdrawals(work: Str, take index: Index, planner: Planner) {
  var answers = Answers {}
  answers.locations.reserve(planner.batch.expected.locations.size)
  spent = time_batch(work, edit index, planner.batch, edit answers)
  if index.size() != planner.book_count() { fail WrongAnswer { work } }
  report(work, spent, index)
}

// Serves a batch, and checks its answers. `answers` is only room for them.
fn time_batch(work: Str, edit index: Index, batch: Batch, edit answers: Answers) -> Duration {
  answers.clear()
  start = Clock.monotonic()
  serve(edit index, batch, edit answers)
  spent = Clock.monotonic() - start
  if answers != batch.expected { fail WrongAnswer { work } }
  spent
}

fn serve(edit index: Index, batch: Batch, edit answers: Answers) {
  var seeker = Cursor.new()
  for request in batch.requests {
    mark = batch.bytes[request.start..request.middle]
    last = batch.bytes[request.middle..request.end]
    match request.action {
      :look_up => answers.locations.push(index.get(mark))
      :put => answers.locations.push(index.put(mark, request.argument))
      :remove => answers.locations.push(index.remove(mark))
      :scan_from => {
        seeker.seek(mark)
        scan(edit seeker, index, request.forward, edit answers)
      }
      :scan_between => {
        var cursor = Cursor.new(Range.between(mark, last))
        scan(edit cursor, index, request.forward, edit answers)
      }
      :scan_prefix => {
        var cursor = Cursor.new(Range.prefix(mark))
        scan(edit cursor, index, request.forward, edit answers)
      }
      :count => answers.counts.push(index.count(Range.between(mark, last)))
      :position => answers.counts.push(index.position(mark))
      :jump => {
        var cursor = Cursor.new(Range.between(mark, last))
        answers.locations.push(cursor.jump(index, request.argument))
        answers.marks.extend(cursor.mark)
      }
      :remove_range => answers.counts.push(index.remove_range(Range.between(mark, last)))
    }
  }
}

fn scan(edit cursor: Cursor, index: Index, forward: Bool, edit answers: Answers) {
  for _ in 0..scan_length {
    location = if forward { cursor.next(index) } else { cursor.previous(index) }
    answers.locations.push(location)
    if location is none { return }
    answers.marks.extend(cursor.mark)
  }
}

fn take_stock(edit index: Index, edit planner: Planner) {
  book_count = planner.book_count()
  var cursor = Cursor.new(), answers = Answers {}, next: Size = 0, spent = 0s
  for done in 0..book_count by batch_size {
    count = min(batch_size, book_count - done)
    planner.plan_stocktake(edit next, count)
    answers.clear()
    start = Clock.monotonic()
    for seen in 1..=count {
      answers.locations.push(cursor.next(index))
      answers.marks.extend(cursor.mark)
      if seen % 10 == 0 { answers.locations.push(index.remove(cursor.mark)) }
    }

    spent += Clock.monotonic() - start
    if answers != planner.batch.expected { fail WrongAnswer { work: "stocktake" } }
  }

  if cursor.next(index) is not none or index.size() != planner.book_count() {
    fail WrongAnswer { work: "stocktake" }
  }

  report("stocktake", spent, index)
}

fn report(work: Str, spent: Duration, index: Index) {
  memory = index.memory()
  per_mark = F64(memory.used + memory.free) / F64(max(index.size(), 1))
  Console.print("{work}: {spent.ms()} ms, {index.size()} marks, {per_mark.to_fixed(1)} bytes each")
}

fn run(book_count: Size, operation_count: Size) {
  var planner = Planner.new()
  var index = load(edit planner, book_count)
  (loaded, first_plan) = (copy index, copy planner)
  run_mixed(edit index, edit planner, operation_count)
  take_stock(edit index, edit planner)

  start = Clock.monotonic()
  index.compact()
  report("compact", Clock.monotonic() - start, index)

  run_questions(loaded, first_plan, operation_count / 10)
  for is_one_call in [false, true] { run_clearance(copy loaded, copy first_plan, is_one_call) }
  run_small_ranges(loaded, first_plan, operation_count / 100)
}

fn main() -> u8 {
  counts = Env.args().map(argument => argument.to_int())
  match counts {
    [] => run(5_000_000, 10_000_000)
    [some(books), some(operations)] if 1 <= books <= catalog.mark_count / 4 and operations >= 0 => {
      run(books, operations)
    }
    else => {
      Log.line("usage: bench [MARKS OPERATIONS], with 1 to {catalog.mark_count / 4} marks")
      return 2
    }
  }

  0
}
