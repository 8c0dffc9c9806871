// What the scripts check answers and times with.

pub data WrongAnswer { question: Text }
pub data TooSlow { work: Text }

pub fn check(question: Str, is_right: Bool) {
  if not is_right { fail WrongAnswer { question } }
}

// Fails if `tried` takes over `factor` times as long as `usual`. Other scripts run at the same
// time, so the two take turns, and only the best turn of each counts. Each is given the turn's
// number.
pub fn compare<E>(
  work: Str,
  factor: Int,
  turn_count: Size,
  tried: fn(Size) fails E,
  usual: fn(Size) fails E,
) {
  var best_tried = forever, best_usual = forever
  for turn in 0..turn_count {
    start = Clock.monotonic()
    tried(turn)
    middle = Clock.monotonic()
    usual(turn)
    best_usual = min(best_usual, Clock.monotonic() - middle)
    best_tried = min(best_tried, middle - start)
  }

  Console.print("{work}: {best_tried.micros()} µs against {best_usual.micros()} µs")
  if best_tried > best_usual * factor { fail TooSlow { work } }
}
