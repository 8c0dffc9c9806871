import /tests/support/marks { Mark, near, sorted_unique }

// Each mark here starts with this, which the nodes above a leaf would hold.
const lead = "QA7"

// Sorted marks that fit in one leaf.
fn fitting(generated: [Mark]) -> List<List<u8>> {
  var marks = sorted_unique(generated.map(mark => concat([lead, mark.bytes()])))
  marks.retain(mark => lead.size < mark.size <= lead.size + max_tails)
  if marks.is_empty() { marks.push(concat([lead, "6"])) }
  while not fits(marks) { _ = marks.pop() }
  marks
}

fn shared_by(marks: [List<u8>], slot: Size) -> Size {
  if slot == 0 { lead.size } else { marks[slot - 1].common_prefix(marks[slot]).size }
}

fn fits(marks: [List<u8>]) -> Bool {
  tails = List.filled_by(marks.size, slot => marks[slot].size - shared_by(marks, slot))
  marks.size <= max_count and tails.sum() <= max_tails
}

// Tests give marks few tags, so that they often collide.
fn weak_tag(mark: [u8]) -> u8 { tag_of(mark) % 3 }

fn location_of(mark: [u8]) -> u32 { u32.wrap(hash_of(mark)) }

fn stored(edit arena: Arena, marks: [List<u8>]) -> Leaf {
  var entries = List<Entry>(), records = List<u8>()
  for slot, mark in marks {
    shared = shared_by(marks, slot)
    entries.push(Entry { shared, tail_size: mark.size - shared, tag: weak_tag(mark) })
    records.extend(mark[shared..])
    records.put_le32(location_of(mark))
  }

  Leaf.store(edit arena, entries, records)
}

fn expect_answers(marks: [List<u8>]) {
  var arena = Arena.new()
  view = stored(edit arena, marks).view(arena)
  for slot, mark in marks {
    var spelled = copy lead.bytes
    view.spell(slot, edit spelled, lead.size, known: 0)
    expect spelled == mark and view.location(slot) == location_of(mark)
    for probe in near(mark).filter(other => other.size > lead.size) {
      expect view.find(probe, lead.size, weak_tag(probe)) == marks.find(probe)
      spot = view.search(probe, lead.size)
      expect spot.slot == marks.count(other => other < probe) and spot.is_exact == marks.has(probe)
    }
  }
}

test "a leaf finds, places and spells its marks" (generated: List<Mark>) {
  expect_answers(fitting(generated))
}

test "a leaf can be full of marks, or of one mark's tail" {
  expect_answers(List.filled_by(max_count, n => concat([lead, [u8(n * 4)]])))
  expect_answers(List.filled_by(max_count, n => concat([lead, List.filled(n + 1, u8(0))])))
  expect_answers([concat([lead, List.filled(max_tails, u8(255))])])
}

// A leaf's bytes, apart from the size of its block.
fn contents(arena: Arena, leaf: Leaf) -> List<u8> {
  view = leaf.view(arena)
  concat([[u8(view.count)], view.bytes[tags_offset..view.size()]])
}

// Adds each mark that's absent, if there's room, and removes each that's there.
fn expect_edits(take marks: List<List<u8>>, toggles: [List<u8>]) {
  var arena = Arena.new(), leaf = stored(edit arena, marks)
  for mark in toggles.filter(toggle => toggle.size > lead.size) {
    spot = leaf.view(arena).search(mark, lead.size)
    if spot.is_exact {
      if marks.size == 1 { continue }
      marks.remove(spot.slot)
      leaf.remove(edit arena, spot.slot)
    } else {
      marks.insert(spot.slot, mark)
      expect leaf.view(arena).has_room(spot, mark.size - lead.size) == fits(marks)
      if fits(marks) {
        leaf = leaf.insert(edit arena, spot, mark[lead.size..], weak_tag(mark), location_of(mark))
      } else {
        marks.remove(spot.slot)
      }
    }

    var fresh = Arena.new()
    expected = stored(edit fresh, marks)
    expect contents(arena, leaf) == contents(fresh, expected)
    expect arena.used_size() == fresh.used_size()
  }

  leaf.free(edit arena)
  expect arena.used_size() == unit_size
}

test "an edited leaf is the same as a new one" (first: List<Mark>, others: List<Mark>) {
  marks = fitting(first)
  toggles = others.map(mark => concat([lead, mark.bytes()]))
  expect_edits(marks, toggles + marks + toggles)
}

test "a leaf fills up and empties" {
  tail = List.filled(each(0, 3, 40), u8('x'))
  toggles = List.filled_by(70, n => concat([lead, [u8.wrap(n * 37)], tail]))
  expect_edits([concat([lead, "6"])], toggles + toggles)
}

test "a link says whether it leads to a leaf" {
  leaf = Leaf { at: each(16, (32 << 30) - 16) }
  expect is_leaf(leaf.link()) and Leaf.of(leaf.link()) == leaf and not is_leaf(link_to(leaf.at))
}
