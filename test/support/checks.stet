// What the scripts check answers and times with.

pub data WrongAnswer { question: Text }
pub data TooSlow { work: Text }

pub fn check(question: Str, is_right: Bool) {
  if not is_right { fail WrongAnswer { question } }
}

// Fails if `tried` takes over `factor` times as long as `usual`. Each is given the turn's number.
// Other scripts run at the same time, so the two take turns, and it's the median ratio that counts.
// Keep a turn well under a millisecond, so that the scheduler seldom interrupts one.
pub fn compare<E>(
  work: Str,
  factor: Int,
  turn_count: Size,
  tried: fn(Size) fails E,
  usual: fn(Size) fails E,
) {
  var ratios = List<F64>()
  for turn in 0..turn_count {
    start = Clock.monotonic()
    tried(turn)
    middle = Clock.monotonic()
    usual(turn)
    ratios.push((middle - start).float_seconds() / (Clock.monotonic() - middle).float_seconds())
  }

  ratio = ratios.sorted_by(each => each)[turn_count / 2]
  Console.print("{work}: {ratio.to_fixed(2)} times as long")
  if ratio > F64(factor) { fail TooSlow { work } }
}
