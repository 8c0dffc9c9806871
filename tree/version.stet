// Tells a cursor whether the places that it holds in a tree are still good.

import siphash { siphash13 }

// Within one tree, the count of changes settles that. But a tree is a value, so a cursor can also
// be handed a copy that has gone its own way, or a tree that was loaded afresh, with the same
// count. The digest of its first layout and its changes tells those apart, since equal changes give
// equal layouts.
//
// The digest has to read the marks themselves. Their quick `hash_of` is the same for whole families
// of marks, which only slows a lookup, but would make a cursor skip books.
pub type Version { pub readonly changes: Int, digest: Digest }

// Nothing here is secret, so only its width stops a search for two histories with one digest.
type Digest = [u8; 16]

pub type Change = inserted | removed | compacted | removed_stretch

// The version of a new tree, whose arenas have these bytes.
pub fn Version.of(nodes: [u8], leaves: [u8]) -> Version {
  Version { changes: 0, digest: extended(extended([0; 16], 0, nodes), 0, leaves) }
}

// `subject` says which books changed: it's a book's mark, or a stretch's position and size.
pub fn Version.record(edit self, change: Change, subject: [u8]) {
  // No earlier version of this tree can come back, whatever the digest is.
  claim @changes == old @changes + 1

  @changes += 1
  @digest = extended(@digest, u8(Int(change)), subject)
}

// Each half is keyed by all of the earlier digest, so the halves can't be matched one at a time.
fn extended(earlier: Digest, label: u8, bytes: [u8]) -> Digest {
  var digest: Digest = [0; 16]
  for half in 0..2 {
    digest.store_le64(8 * half, siphash13(earlier, u64(2 * Int(label) + half), bytes))
  }

  digest
}
