// Tells which side of a range's edge a node's marks are on, one path at a time.
//
// Paths can be of any length, so a step (stopping.stet) or a jump (jumps.stet) asks this before it
// copies one. It reads no more of a path than that has in common with the edge.

pub type Side =
  | before           // All the marks come before the edge.
  | at_or_after      // None of them does.
  | undecided([u8])  // The edge goes on past the path, with these bytes.

// `rest` is what the edge has after the paths above this one.
pub inline fn side_of(path: [u8], rest: [u8]) -> Side {
  from rest

  if rest <= path { return :at_or_after }
  :undecided(rest.strip_prefix(path) else return :before)
}
