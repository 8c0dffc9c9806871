// How many of the digest's bits vary among these versions, each in a way of its own.
fn distinct_bits(versions: [Version]) -> Size {
  digests = versions.map(version => version.digest)
  patterns = List.filled_by(8 * digests[0].size, bit => {
    digests.map(digest => ((digest[bit / 8] ^ digests[0][bit / 8]) >> (bit % 8)) & 1)
  })

  Set.of(patterns.filter(pattern => pattern.has(1))).size
}

// Finding two histories with one digest takes about the square root of the number of digests.
test "every part of a tree's history reaches 128 bits of its digest" (stem: List<u8>) {
  varied = each(0..4)
  versions = List.filled_by(64, n => {
    parts = List.filled_by(4, i => concat([stem, [u8(if i == varied { n } else { 0 })]]))
    var version = Version.of(parts[0], parts[1])
    version.record(:inserted, parts[2])
    version.record(:removed, parts[3])
    version
  })

  expect distinct_bits(versions) >= 128
}

test "each byte of a digest reaches all of the next one" {
  at = each(0..16)
  versions = List.filled_by(64, n => {
    var version = Version.of([], [])
    version.digest[at] = u8(n)
    version.record(:compacted, [])
    version
  })

  expect distinct_bits(versions) == 128
}

test "each kind of change gives another digest" (mark: List<u8>) {
  digests = Change.all.map(change => {
    var version = Version.of([], [])
    version.record(change, mark)
    version.digest
  })

  expect Set.of(digests).size == Change.all.size
}
