// Tells a cursor whether the places that it holds in a tree are still good.

import siphash { siphash13 }

// Within one tree, the count of changes settles that. But a tree is a value, so a cursor can also
// be handed a copy that has gone its own way, or a tree that was loaded afresh, with the same
// count. The digest of its first layout and its changes tells those apart, since equal changes give
// equal layouts.
//
// The digest has to read the marks themselves. Their quick `hash_of` is the same for whole families
// of marks, which only slows a lookup, but would make a cursor skip books.
pub type Version { pub readonly changes: Int, digest: u64 }

pub type Change = inserted | removed | compacted

// The version of a new tree, whose arenas have these bytes.
pub fn Version.of(nodes: [u8], leaves: [u8]) -> Version {
  Version { changes: 0, digest: siphash13(key, siphash13(key, 0, nodes), leaves) }
}

pub fn Version.record(edit self, change: Change, mark: [u8]) {
  // No earlier version of this tree can come back, whatever the digest is.
  claim @changes == old @changes + 1

  @changes += 1
  @digest = siphash13(key, @digest +% u64(Int(change)), mark)
}

// It needn't be secret, since the digest is only meant to rule out accidents.
const key: [u8; 16] = [0; 16]
