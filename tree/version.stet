// Tells a cursor whether the places that it holds in a tree are still good.

import splitmix

// Within one tree, the count of changes settles that. But a tree is a value, so a cursor can also
// be handed a copy that has gone its own way, or a tree that was loaded afresh, with the same
// count. The digest of the changes tells those apart. Equal changes give equal layouts.
pub type Version { changes: Int, digest: u64 }

pub type Change = loaded | inserted | removed | compacted

pub fn Version.initial() -> Version { Version { changes: 0, digest: 0 } }

// `hash` is that of the mark that the change was about.
pub fn Version.record(edit self, change: Change, hash: u64) {
  @changes += 1
  @digest = splitmix.mix(@digest +% splitmix.increment +% u64(Int(change))) ^ hash
}
